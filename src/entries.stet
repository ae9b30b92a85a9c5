// Readings as they're listed, each beside the shared curve's speed at its point.
import fields
import ../share/grid { Angle, Knots }
import ../share/measurement { BoatSpeed, Side }
import ../share/minutes { Minute }
import ./access { Sailor }
import ./account
import ./logbook { Logbook }
import ./polar { Curve, MedianSpeed, Pool }
import ./sails { Sails }
import ./state { Reading, State }

// A reading as it's listed, with its true wind and angle. `percent` compares its speed with the
// curve's, and is none if it's questioned or has no point. A typed reading has no `minute`.
pub data Entry {
  key id: Text,
  outing_id: Text,
  author: Text,
  minute: Minute?,
  sails: Sails,
  wind: Knots,
  angle: Angle,
  side: Side,
  speed: BoatSpeed,
  pool: Pool,
  is_questioned: Bool,
  curve_speed: MedianSpeed?,
  percent: Int?,
}

pub Entry is fields.Fields

pub spec fn stands_for(listed: Entry, db: State, id: Str, saved: Reading) -> Bool {
  listed.id == id
    and listed.outing_id == saved.outing_id
    and listed.sails.id == saved.measurement.sails_id
    and listed.angle == saved.measurement.true_wind().angle
    and listed.speed == saved.measurement.speed
    and listed.pool == polar.pool_of(saved.measurement)
    and listed.is_questioned == access.has_open_question(db, id)
}

pub spec fn is_compared_with(listed: Entry, curve: Curve) -> Bool {
  opaque

  listed.curve_speed == curve.get(listed.pool)?.speed
    and if listed.curve_speed is some(expected) and not listed.is_questioned {
      listed.percent is some(percent)
        and is_nearest_percent(percent, listed.speed.units * 10, expected.units)
    } else {
      listed.percent is none
    }
}

pub fn Entry.new(db: State, sailor: Sailor, book: Logbook, id: Str, saved: Reading) -> Entry {
  claim if succeeds {
    stands_for(result, db, id, saved) and is_compared_with(result, book.curve)
  }

  logged = saved.measurement
  (wind, pool) = (logged.true_wind(), polar.pool_of(logged))
  is_questioned = access.is_questioned(db, sailor, id)
  curve_speed = book.curve.get(pool)?.speed
  Entry {
    id,
    outing_id: saved.outing_id,
    author: account.name_of(db, saved.author_id),
    minute: saved.origin?.minute,
    sails: sails.find(book.sails, logged.sails_id),
    wind: wind.speed,
    angle: wind.angle,
    side: logged.side,
    speed: logged.speed,
    pool,
    is_questioned,
    curve_speed,
    percent: percent_of_curve(logged.speed, curve_speed, is_questioned),
  }
}

// An outing's readings, in the order that they were logged.
pub fn outing_entries(db: State, sailor: Sailor, book: Logbook, outing_id: Str) -> List<Entry> {
  spec saved = db.readings.entries().filter(it => it.1.outing_id == outing_id)
  claim if succeeds {
    result.size == saved.size and every i, listed in result {
      stands_for(listed, db, saved[i].0, saved[i].1) and is_compared_with(listed, book.curve)
    }
  }

  // The store's invariants see to this condition.
  claim if every (_, reading) in saved {
    book.sails.any(it => it.id == reading.measurement.sails_id)
  } {
    succeeds
  }

  access.outing_readings(db, sailor, outing_id)
    .map(((id, reading)) => Entry(db, sailor, book, id, reading))
}

// ## Percents

pub fn percent_of_curve(speed: BoatSpeed, curve_speed: MedianSpeed?, is_questioned: Bool) -> Int? {
  if is_questioned { none } else { percent_of(speed, try curve_speed) }
}

// A half goes up.
pub spec fn is_nearest_percent(percent: Int, part: Int, whole: Int) -> Bool {
  (2 * percent - 1) * whole <= 200 * part < (2 * percent + 1) * whole
}

// Rounds to the nearest percent. `speed` counts in tenths of a knot, and `expected` in hundredths.
pub fn percent_of(speed: Knots, expected: polar.FineKnots) -> Int {
  require speed >= 0 and expected > 0

  claim is_nearest_percent(result, speed.units * 10, expected.units)

  // Nobody who kept up with the curve is told that they fell short of it, or the other way round.
  claim if speed.units * 10 >= expected.units { result >= 100 } else { result <= 100 }

  (speed.units * 1_000 + expected.units / 2) / expected.units
}

expect percent_of(5.0, 5.0) == 100 and percent_of(2.0, 3.0) == 67 and percent_of(4.0, 3.0) == 133
