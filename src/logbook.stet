// Everyone's readings, and the curve that they make. Nothing here is saved, so no figure can fall
// behind a correction or a question.
import fields
import ../share/grid { Angle, Knots }
import ../share/measurement { BoatSpeed, Side }
import ../share/minutes { Minute }
import ./access { Sailor }
import ./account
import ./polar { Curve, MedianSpeed, Pool, Sample, Velocity }
import ./sails { Sails }
import ./state { Reading, State }

// A reading as it's listed, with its true wind. `percent` compares its speed with the curve's, and
// is none if it's questioned or the curve has no point there. A typed reading has no `minute`.
pub data Entry {
  key id: Text,
  outing_id: Text,
  author: Text,
  minute: Minute?,
  sails: Sails,
  wind: Knots,
  angle: Angle,
  side: Side,
  speed: BoatSpeed,
  pool: Pool,
  is_questioned: Bool,
  curve_speed: MedianSpeed? = none,
  percent: Int? = none,
}

pub Entry is fields.Fields

// This has a small sample of every reading. An Entry is many times larger, so those are made only
// for the readings that a page shows.
pub data Logbook { sails: List<Sails>, samples: List<Sample>, curve: Curve }

// Whether each saved reading has one sample, and there are no others.
spec fn are_as_saved(samples: [Sample], db: State) -> Bool {
  saved = db.readings.entries()
  samples.size == saved.size
    and every i, sample in samples { is_sample_of(sample, db, saved[i].0, saved[i].1) }
}

spec fn is_sample_of(sample: Sample, db: State, id: Str, saved: Reading) -> Bool {
  sample.pool == polar.pool_of(saved.measurement)
    and sample.velocity.angle == saved.measurement.true_wind().angle
    and sample.velocity.speed == saved.measurement.speed
    and sample.is_questioned == access.has_open_question(db, id)
}

pub fn read(db: State, sailor: Sailor) -> Logbook {
  claim succeeds
  claim if succeeds { sails.are_as_saved(result.sails, db) }
  claim if succeeds { are_as_saved(result.samples, db) }
  claim if succeeds { polar.is_curve_of(result.curve, result.samples) }

  var samples = List<Sample>()
  for id in access.reading_ids(db, sailor) {
    logged = access.reading(db, sailor, id).measurement
    samples.push(Sample {
      pool: polar.pool_of(logged),
      velocity: Velocity { speed: logged.speed, angle: logged.true_wind().angle },
      is_questioned: not access.askers(db, sailor, id).is_empty(),
    })
  }

  Logbook { sails: sails.all(db, sailor), curve: polar.curve(samples), samples }
}

pub spec fn stands_for(listed: Entry, db: State, id: Str, saved: Reading) -> Bool {
  listed.id == id
    and listed.outing_id == saved.outing_id
    and listed.sails.id == saved.measurement.sails_id
    and listed.angle == saved.measurement.true_wind().angle
    and listed.speed == saved.measurement.speed
    and listed.pool == polar.pool_of(saved.measurement)
    and listed.is_questioned == access.has_open_question(db, id)
}

pub spec fn is_compared_with(listed: Entry, curve: Curve) -> Bool {
  opaque

  listed.curve_speed == curve.get(listed.pool)?.speed
    and if listed.curve_speed is some(expected) and not listed.is_questioned {
      listed.percent is some(percent)
        and is_nearest_percent(percent, listed.speed.units * 10, expected.units)
    } else {
      listed.percent is none
    }
}

// An outing's readings, in the order that they were logged.
pub fn Logbook.outing_entries(self, db: State, sailor: Sailor, outing_id: Str) -> List<Entry> {
  spec saved = db.readings.entries().filter(it => it.1.outing_id == outing_id)
  claim if succeeds {
    result.size == saved.size and every i, listed in result {
      stands_for(listed, db, saved[i].0, saved[i].1) and is_compared_with(listed, @curve)
    }
  }

  // The store's invariants see to this condition.
  claim if every (_, reading) in saved { @sails.any(it => it.id == reading.measurement.sails_id) } {
    succeeds
  }

  access.outing_readings(db, sailor, outing_id)
    .map(((id, reading)) => @entry(db, sailor, id, reading))
}

fn Entry.compare_with(edit self, curve: Curve) {
  claim is_compared_with(self, curve)
  claim identical(self, Entry { ..old self, curve_speed: @curve_speed, percent: @percent })

  @curve_speed = curve.get(@pool)?.speed
  @percent = if @is_questioned { none } else { @curve_speed.map(it => percent_of(@speed, it)) }
}

pub fn Logbook.entry(self, db: State, sailor: Sailor, id: Str, saved: Reading) -> Entry {
  claim if succeeds {
    stands_for(result, db, id, saved) and is_compared_with(result, @curve)
  }

  logged = saved.measurement
  wind = logged.true_wind()
  var listed = Entry {
    id,
    outing_id: saved.outing_id,
    author: account.name_of(db, saved.author_id),
    minute: saved.origin?.minute,
    sails: sails.find(@sails, logged.sails_id),
    wind: wind.speed,
    angle: wind.angle,
    side: logged.side,
    speed: logged.speed,
    pool: polar.pool_of(logged),
    is_questioned: not access.askers(db, sailor, id).is_empty(),
  }

  listed.compare_with(@curve)
  listed
}

// How some readings compare with the curve. `percent` is none if none of them could be compared.
pub data Score { percent: Int?, compared_count: Int, reading_count: Int }

// The sum of the speeds over the sum of the curve's, for the unquestioned readings that have a
// point.
pub spec fn is_score_of(percent: Int?, entries: [Entry]) -> Bool {
  counted = comparable(entries)
  sailed = counted.sum(it => it.speed.units) * 10
  expected = counted.sum(it => it.curve_speed?.units else 0)
  if percent is some(figure) {
    is_nearest_percent(figure, sailed, expected)
  } else {
    counted.is_empty()
  }
}

pub spec fn sums_up(shown: Score, entries: [Entry]) -> Bool {
  is_score_of(shown.percent, entries)
    and shown.compared_count == comparable(entries).size
    and shown.reading_count == entries.size
}

spec fn comparable(entries: [Entry]) -> [Entry] {
  entries.filter(it => not it.is_questioned and it.curve_speed is not none)
}

// A half goes up.
spec fn is_nearest_percent(percent: Int, part: Int, whole: Int) -> Bool {
  (2 * percent - 1) * whole <= 200 * part < (2 * percent + 1) * whole
}

pub fn score(entries: [Entry]) -> Score {
  claim sums_up(result, entries)

  compared = entries.filter(it => not it.is_questioned and it.curve_speed is not none)
  (sailed, expected) =
    (compared.sum(it => it.speed), compared.filter_map(it => it.curve_speed).sum())
  Score {
    percent: if compared.is_empty() { none } else { percent_of(sailed, expected) },
    compared_count: compared.size,
    reading_count: entries.size,
  }
}

// Rounds to the nearest percent. `speed` counts in tenths of a knot, and `expected` in hundredths.
fn percent_of(speed: Knots, expected: polar.FineKnots) -> Int {
  require speed >= 0 and expected > 0

  claim is_nearest_percent(result, speed.units * 10, expected.units)

  // Nobody who kept up with the curve is told that they fell short of it, or the other way round.
  claim if speed.units * 10 >= expected.units { result >= 100 } else { result <= 100 }

  (speed.units * 1_000 + expected.units / 2) / expected.units
}

expect percent_of(5.0, 5.0) == 100 and percent_of(2.0, 3.0) == 67 and percent_of(4.0, 3.0) == 133
