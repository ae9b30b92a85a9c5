// A slow, plain model of the rules in NOTES.md, worked out in floats. It calls none of the code
// that it checks. A scene tells it what has happened, and `expect_shown_to` compares the server's
// replies.
import server/scenarios { TestClient }
import ../share/measurement { Measurement }
import ./diagram { Diagram, Plotted }
import ./logs
import ./outings
import ./scores { Score }

pub data Doubt { asker: Text, about: Measurement, has_reply: Bool = false }

// `log` numbers the log that the reading was made from, and `minute` is its minute.
pub data Logged {
  id: Text,
  outing_id: Text,
  author: Text,
  measurement: Measurement,
  doubts: List<Doubt> = [],
  log: Int? = none,
  minute: Int? = none,
}

pub data Model {
  outing_ids: List<Text> = [],
  retired_ids: List<Text> = [],
  readings: List<Logged> = [],
}

data Pool { sails_id: Text, band: Int, round_angle: Int }

// Speeds count in hundredths of a knot.
data Dot { pool: Pool, sailed_angle: Int, speed: Int, reading_count: Int }

const band_edges = [60, 100, 140, 180, 220]

const widest_first = [
  180, 170, 160, 150, 140, 130, 120, 110, 100, 90, 80, 70, 60, 55, 50, 45, 40, 35, 30, 25, 20, 15,
  10, 5, 0,
]

// Floats that differ by less than this are the same figure.
const noise = 1e-9

// A half goes away from zero, even if a float falls just short of it.
fn rounded(figure: F64) -> Int {
  (figure + if figure < 0.0 { -noise } else { noise }).round().to_int_clamped()
}

// The true wind in tenths of a knot and in degrees, by the law of cosines.
fn true_wind(logged: Measurement) -> (Int, Int) {
  if not logged.is_apparent { return (logged.wind.units, logged.angle) }
  (felt, boat) = (F64(logged.wind.units), F64(logged.speed.units))
  wind =
    (felt * felt + boat * boat - 2.0 * felt * boat * F64(logged.angle).to_radians().cos()).sqrt()
  cosine = (felt * felt - wind * wind - boat * boat) / (2.0 * wind * boat)
  (rounded(wind), rounded(cosine.clamp(-1.0, 1.0).acos().to_degrees()))
}

fn Logged.pool(self) -> Pool {
  (wind, angle) = true_wind(@measurement)
  Pool {
    sails_id: @measurement.sails_id,
    band: band_edges.count(edge => edge <= wind),
    round_angle: widest_first.min_by(it => (it - angle).abs()) else never,
  }
}

fn Logged.speed(self) -> Int { @measurement.speed.units * 10 }

fn Model.dots(self) -> List<Dot> {
  counted = @readings
    .filter(it => it.doubts.is_empty())
    .map(it => (it.pool(), it.speed(), true_wind(it.measurement).1))
  Set.of(counted.map(it => it.0)).into_list().filter_map(pool => {
    speeds = counted.filter(it => it.0 == pool).map(it => it.1).sorted()
    angles = counted.filter(it => it.0 == pool).map(it => it.2).sorted()
    if speeds.size < 3 { return none }
    middle = speeds.size / 2
    some(Dot {
      pool,
      sailed_angle: rounded(F64(angles[middle] + angles.reversed()[middle]) / 2.0),
      speed: (speeds[middle] + speeds.reversed()[middle]) / 2,
      reading_count: speeds.size,
    })
  })
}

fn Dot.progress(self) -> F64 { F64(@speed) * F64(@sailed_angle).to_radians().cos() }

fn Dot.new(shown: Plotted) -> Dot {
  Dot {
    pool: Pool { sails_id: shown.sails.id, band: Int(shown.band), round_angle: shown.round_angle },
    sailed_angle: shown.sailed_angle,
    speed: shown.speed.units,
    reading_count: shown.reading_count,
  }
}

pub fn Model.expect_shown_to(self, sailor: TestClient) {
  (dots, diagrams) = (@dots(), sailor.send(Server.diagram.all()))
  expect diagrams.size == band_edges.size + 1
  for band, shown in diagrams {
    expect_diagram(
      shown,
      dots.filter(it => it.pool.band == band and not @retired_ids.has(it.pool.sails_id)),
    )
    @expect_gaps(shown, band)
  }

  rows = sailor.send(Server.outings.list())
  expect rows.map(it => it.id).sorted() == @outing_ids.sorted()
  for row in rows {
    logged = @readings.filter(it => it.outing_id == row.id)
    expect (row.percent, row.reading_count) == (score(logged, dots).percent, logged.size)
    expect_report(sailor.send(Server.outings.report(row.id)), logged, dots)
    expect_logs(sailor.send(Server.logs.list(row.id)), logged, @logs_in(row.id))
  }
}

// The numbers of an outing's logs that still have readings, in the order that they were brought.
pub fn Model.logs_in(self, outing_id: Str) -> List<Int> {
  Set.of(@readings.filter(it => it.outing_id == outing_id).filter_map(it => it.log)).into_list()
}

fn expect_logs(shown: [logs.ListedLog], logged: [Logged], numbers: [Int]) {
  expect shown.size == numbers.size
  for i, listed in shown {
    remaining = logged.filter(it => it.log == numbers[i])
    expect (listed.brought_by, listed.log.reading_count) == (remaining[0].author, remaining.size)
    expect remaining.first()?.minute == Int(listed.log.first)
    expect remaining.last()?.minute == Int(listed.log.last)
  }
}

fn expect_diagram(shown: Diagram, dots: [Dot]) {
  expect_points(shown.points, dots)
  beats = dots.filter(it => 30 <= it.sailed_angle <= 80)
  expect_best(shown.upwind, beats)
  expect_best(shown.downwind, dots.filter(it => it.sailed_angle >= 120))

  other_ids = beats.map(it => it.pool.sails_id).filter(id => id != shown.upwind?.sails.id)
  expect shown.runners_up.map(it => it.sails.id).sorted() == Set.of(other_ids).into_list().sorted()
  for other in shown.runners_up {
    expect_best(other, beats.filter(it => it.pool.sails_id == other.sails.id))
  }
}

// The four most urgent of the pools that can be sailed and are short of readings.
fn Model.expect_gaps(self, shown: Diagram, band: Int) {
  counted = @readings.filter(it => it.doubts.is_empty()).map(it => it.pool())
  var beside_best = List<Pool>()
  if shown.upwind is some(best) {
    position = widest_first.find(best.round_angle) else never
    for round_angle in [widest_first[position - 1], widest_first[position + 1]] {
      if 30 <= round_angle < 90 {
        beside_best.push(Pool { sails_id: best.sails.id, band, round_angle })
      }
    }
  }

  wanted = Set.of(counted + beside_best)
    .into_list()
    .filter(it => it.band == band and it.round_angle >= 30 and not @retired_ids.has(it.sails_id))
    .map(it => ((not beside_best.has(it), 3 - counted.count(other => other == it)), it))
    .filter(((urgency, _)) => urgency.1 > 0)
  given = shown.gaps.map(
    it => (
      (not it.is_beside_best, it.readings_needed),
      Pool { sails_id: it.sails.id, band, round_angle: it.round_angle },
    )
  )

  expect given.all(it => wanted.has(it)) and Set.of(given).size == given.size
  expect given.map(it => it.0) == wanted.map(it => it.0).sorted()[..min(4, wanted.size)]
}

fn expect_points(shown: [Plotted], dots: [Dot]) {
  expect shown.size == dots.size and Set.of(shown.map(it => Dot(it))) == Set.of(dots)
  for point in shown {
    expect point.progress.units == rounded(Dot(point).progress())
  }
}

fn expect_best(advice: Plotted?, choices: [Dot]) {
  most = choices.map(it => it.progress().abs()).max() else 0.0
  tied = choices.filter(it => it.progress().abs() > most - noise)
  expect advice?.reading_count == tied.map(it => it.reading_count).max()
  if advice is some(chosen) { expect tied.has(Dot(chosen)) }
}

fn expect_report(shown: outings.OutingReport, logged: [Logged], dots: [Dot]) {
  expect shown.entries.reversed().map(it => (it.id, it.is_questioned, it.percent))
    == logged.map(it => (it.id, not it.doubts.is_empty(), score([it], dots).percent))
  expect shown.entries.reversed().map(it => it.minute.map(minute => Int(minute)))
    == logged.map(it => it.minute)
  expect shown.entries.reversed().map(it => it.sails.id)
    == logged.map(it => it.measurement.sails_id)
  expect shown.scores == outings.OutingScores {
    overall: score(logged, dots),
    beating: score(logged.filter(it => it.pool().round_angle is 0..=60), dots),
    reaching: score(logged.filter(it => it.pool().round_angle is 70..=130), dots),
    running: score(logged.filter(it => it.pool().round_angle is 140..=180), dots),
  }

  sailed = logged.map(it => it.pool()).map(it => (it.sails_id, it.band))
  expect_points(shown.curve, dots.filter(it => sailed.has((it.pool.sails_id, it.pool.band))))
}

fn score(logged: [Logged], dots: [Dot]) -> Score {
  var sailed = 0, expected = 0, compared_count = 0
  for reading in logged {
    if not reading.doubts.is_empty() { continue }
    pool = reading.pool()
    dot = dots.first_where(it => it.pool == pool) else continue
    sailed += reading.speed()
    expected += dot.speed
    compared_count += 1
  }

  Score {
    percent: if compared_count > 0 { rounded(100.0 * F64(sailed) / F64(expected)) } else { none },
    compared_count,
    reading_count: logged.size,
  }
}
