// A made-up season of realistic readings. It's compared with a plain model of the brief, and is
// also what to load before taking screenshots.
import random
import server/scenarios
import ../share/grid { Angle, Knots }
import ./diagram
import ./main { play }
import ./measurement { Measurement, Side }
import ./outings { start_outing }
import ./people { crew }
import ./account { signed_in }
import ./questions { ask_as }
import ./readings
import ./sails

// Each outing's title, date and usual wind.
const days: List<(Text, Text, Int)> = [
  ("Shakedown after the refit", "2026-08-15", 12),
  ("Lazy Sunday to the lighthouse", "2026-08-23", 8),
  ("Wednesday evening race", "2026-09-02", 12),
  ("Blustery beat home", "2026-09-19", 16),
  ("Round Gull Island", "2027-02-27", 12),
]

const usual_angles = [35, 40, 45, 50, 55, 60, 70, 80, 90, 100, 110, 120, 140, 150, 160, 170]

// Returns the readings that nobody questioned.
pub fn sail_season() -> List<Measurement> {
  owner = signed_in("owner")
  friends = [crew("Marta"), crew("Tom"), crew("Priya")]
  all_sails =
    ["Full main + genoa", "Full main + jib"].map(name => owner.send(Server.sails.add(name)))
  var rng = random.new(7), counted = List<Measurement>()
  for (title, day, wind) in days {
    outing = start_outing(friends[0], title, day: day)
    for _ in 0..50 {
      logged = invent_reading(edit rng, all_sails, wind)
      id = friends[rng.below(2)].send(Server.readings.log(outing, logged))
      if rng.below(60) == 0 {
        ask_as(friends[2], id, reason: "Wasn't the engine still ticking over?")
      } else {
        counted.push(logged)
      }
    }
  }

  counted
}

fn invent_reading(edit rng: random.Rng, all_sails: [Text], usual_wind: Int) -> Measurement {
  which = rng.below(all_sails.size)
  angle = usual_angles[rng.below(usual_angles.size - 6 * which)] + rng.below(5) - 2
  wind_tenths = usual_wind * 10 + rng.below(45) - 22
  drive = 1.0 - (F64(20 - angle) / 16.0).exp() - F64(max(0, angle - 105)) / 260.0
  speed_tenths = (drive * (6.3 - 0.6 * F64(which)) * F64(wind_tenths).sqrt()).to_int_clamped()
  Measurement {
    sails_id: all_sails[which],
    wind: Knots.units(wind_tenths),
    angle,
    side: Side.all[rng.below(2)],
    speed: Knots.units(speed_tenths),
  }
}

// A point as the brief describes it, worked out slowly in floats.
fn plain_point(counted: [Measurement], band: Int, sails_id: Str, angle: Int) -> (F64, F64)? {
  speeds = counted
    .filter(it => it.sails_id == sails_id and (it.angle - angle).abs() <= 2)
    .filter(it => [60, 100, 140, 180, 220].count(edge => edge <= it.wind.units) == band)
    .map(it => it.speed.units)
    .sorted()
  if speeds.size < 3 { return none }
  middle = speeds.size / 2
  speed = F64(speeds[middle] + speeds.reversed()[middle]) / 20.0
  (speed, speed * F64(angle).to_radians().cos())
}

test "a whole season's diagrams match a plain model" with scenarios {
  set_time_limit(2m)
  play(() => {
    counted = sail_season()
    for band, shown in signed_in("Tom").send(Server.diagram.all()) {
      var progresses = List<F64>()
      for sails_id in Set.of(counted.map(it => it.sails_id)) {
        for angle in usual_angles {
          (speed, progress) = plain_point(counted, band, sails_id, angle) else continue
          point = shown.points.first_where(it => it.sails.id == sails_id and it.angle == angle)
          expect point?.speed.text() == speed.to_fixed(2)
          progresses.push(progress)
        }
      }

      expect shown.points.size == progresses.size
      best = progresses.filter(it => it > 0.01).max()
      expect shown.upwind?.progress.text() == best?.to_fixed(2)
    }
  })
}
