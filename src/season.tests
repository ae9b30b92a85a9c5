// A made-up season of realistic readings. It's compared with a plain model of the brief, and is
// also what to load before taking screenshots.
import calls { Seen }
import random
import server/scenarios
import ../share/grid { Angle, Knots }
import ../share/measurement { Measurement, Side }
import ./account { signed_in }
import ./diagram
import ./helpers/boat { ask_as, correct_as, first_question, start_outing }
import ./main { play }
import ./model { Doubt, Logged, Model }
import ./people { crew }
import ./questions
import ./readings
import ./sails

// Each outing's title, date and usual wind.
const days: List<(Text, Text, Int)> = [
  ("Shakedown after the refit", "2026-08-15", 12),
  ("Lazy Sunday to the lighthouse", "2026-08-23", 8),
  ("Wednesday evening race", "2026-09-02", 12),
  ("Blustery beat home", "2026-09-19", 16),
  ("Round Gull Island", "2027-02-27", 12),
]

const usual_angles = [35, 40, 45, 50, 55, 60, 70, 80, 90, 100, 110, 120, 140, 150, 160, 170]

// Returns the model of what was logged.
pub fn sail_season() -> Model {
  (owner, priya) = (signed_in("owner"), crew("Priya"))
  authors = Map.of(["Marta", "Tom"], name => (Text(name), crew(name)))
  all_sails =
    ["Full main + genoa", "Full main + jib"].map(name => owner.send(Server.sails.add(name)))
  var rng = random.new(7), model = Model {}
  for (title, day, wind) in days {
    outing_id = start_outing(authors["Marta"], title, day: day)
    model.outing_ids.push(outing_id)
    for _ in 0..50 {
      (measurement, author) =
        (invent_reading(edit rng, all_sails, wind), copy authors.keys()[rng.below(2)])
      id = authors[author].send(Server.readings.log(outing_id, measurement))
      var logged = Logged { id, outing_id, author, measurement }
      if rng.below(15) == 0 {
        ask_as(priya, id, reason: "Wasn't the engine still ticking over?")
        logged.doubts.push(Doubt { asker: "Priya", about: measurement })
      }

      model.readings.push(logged)
    }
  }

  model
}

fn invent_reading(edit rng: random.Rng, all_sails: [Text], usual_wind: Int) -> Measurement {
  which = rng.below(all_sails.size)
  angle = usual_angles[rng.below(usual_angles.size - 6 * which)] + rng.below(11) - 5
  wind_tenths = usual_wind * 10 + rng.below(45) - 22
  drive = 1.0 - (F64(20 - angle) / 16.0).exp() - F64(max(0, angle - 105)) / 260.0
  speed_tenths = (drive * (6.3 - 0.6 * F64(which)) * F64(wind_tenths).sqrt()).to_int_clamped()
  logged = Measurement {
    sails_id: all_sails[which],
    wind: Knots.units(wind_tenths),
    angle,
    side: Side.all[rng.below(2)],
    speed: Knots.units(speed_tenths),
  }

  if rng.below(4) == 0 { as_apparent(logged) } else { logged }
}

// The same reading, as a masthead instrument would show it.
fn as_apparent(logged: Measurement) -> Measurement {
  (wind, radians) = (F64(logged.wind.units), F64(logged.angle).to_radians())
  (ahead, abeam) = (wind * radians.cos() + F64(logged.speed.units), wind * radians.sin())
  Measurement {
    ..logged,
    wind: Knots.units(ahead.hypot(abeam).round().to_int_clamped()),
    angle: abeam.atan2(ahead).to_degrees().round().to_int_clamped(),
    is_apparent: true,
  }
}

// Over the winter, some questions are closed, and some readings are corrected or deleted.
fn go_over_the_log(edit model: Model) {
  people = Map.of(["owner", "Priya", "Marta", "Tom"], name => (Text(name), signed_in(name)))
  all_sails = people["owner"].send(Server.sails.list()).sails.map(it => it.id)
  var rng = random.new(11), deleted_ids = List<Text>()
  for edit logged in model.readings {
    if not logged.doubts.is_empty() and rng.below(2) == 0 {
      closer = people[if rng.below(2) == 0 { "Priya" } else { "owner" }]
      closer.send(Server.questions.close(first_question(closer, logged.id)))
      logged.doubts.clear()
    }

    author = people[logged.author]
    if rng.below(8) == 0 {
      logged.measurement = invent_reading(edit rng, all_sails, 12)
      correct_as(author, logged.id, logged.measurement)
    } else if rng.below(8) == 0 {
      seen = Seen.of(author.send(Server.readings.report(logged.id)).reading)
      author.send(Server.readings.delete(seen))
      deleted_ids.push(logged.id)
    }
  }

  model.readings.retain(it => not deleted_ids.has(it.id))
}

test "a whole season's diagrams and scores match a plain model" with scenarios {
  set_time_limit(2m)
  play(() => {
    var model = sail_season()
    (owner, tom) = (signed_in("owner"), signed_in("Tom"))
    model.expect_shown_to(tom)

    go_over_the_log(edit model)
    model.expect_shown_to(tom)

    // The seeds have to leave plenty to compare, and each awkward kind of reading in the log.
    diagrams = tom.send(Server.diagram.all())
    expect diagrams.sum(it => it.points.size) >= 20
    expect diagrams.any(it => it.downwind is not none and not it.runners_up.is_empty())
    expect model.readings.any(it => not it.doubts.is_empty())
    left = model.readings.map(it => it.measurement)
    expect left.any(it => it.is_apparent)
    expect left.any(it => not it.is_apparent and it.angle > 60 and it.angle % 10 == 5)

    for listed in owner.send(Server.sails.list()).sails {
      owner.send(Server.sails.set_retired(listed.id, true))
      model.retired_ids.push(listed.id)
      model.expect_shown_to(tom)
    }
  })
}
