// The boat that most scenes start from, and what its crew do there without the page.
import calls { Edit, Seen }
import time { Date }
import server/scenarios { TestClient }
import ../../share/grid { Angle, Band }
import ../../share/measurement { BoatSpeed, Measurement, Side, WindSpeed }
import ../account { signed_in }
import ../diagram { Diagram, Plotted }
import ../outings { Details }
import ../people { crew }
import ../questions { Question, Remark }
import ../readings { Reading }
import ../sails

// A boat with two friends and two sail plans, on an outing that Ann has started.
pub data Boat {
  owner: TestClient,
  ann: TestClient,
  bo: TestClient,
  jib: Text,
  genoa: Text,
  outing: Text,
}

pub fn launch(day: Str = "2027-03-01") -> Boat {
  (owner, ann, bo) = (signed_in("owner"), crew("ann"), crew("bo"))
  (jib, genoa) = (owner.send(Server.sails.add("Jib")), owner.send(Server.sails.add("Genoa")))
  outing = start_outing(ann, "Shakedown", day: day)
  Boat { owner, ann, bo, jib, genoa, outing }
}

pub fn launch_in_june() -> Boat { launch(day: "2026-06-01") }

// ## Outings

// A scene begins on 2027-03-01.
pub fn start_outing(sailor: TestClient, title: Str, day: Str = "2027-03-01") -> Text {
  date = Date.parse(day) else panic("that isn't a date")
  sailor.send(Server.outings.start(Details { title, date }))
}

// Has the sailor change the date of the boat's outing.
pub fn move_outing(boat: Boat, sailor: TestClient, date: Date) {
  was = sailor.send(Server.outings.report(boat.outing)).outing.details
  _ = sailor.send(Server.outings.update(boat.outing, Edit.of(was, Details { ..was, date })))
}

// ## Readings

pub fn measured(
  sails_id: Str,
  angle: Angle,
  speed: BoatSpeed,
  wind: WindSpeed = 12,
  side: Side = :port,
) -> Measurement {
  Measurement { sails_id, wind, angle, side, speed }
}

// Has Ann log a reading at each speed, on port and starboard by turns, and returns their ids.
pub fn Boat.log(
  self,
  sails_id: Str,
  angle: Angle,
  speeds: [BoatSpeed],
  wind: WindSpeed = 12,
) -> List<Text> {
  var ids = List<Text>()
  for i, speed in speeds {
    logged = measured(sails_id, angle, speed, wind: wind, side: Side.all[i % 2])
    ids.push(@ann.send(Server.readings.log(@outing, logged)))
  }

  ids
}

pub fn Boat.seen(self, id: Str) -> Seen<Reading> {
  Seen.of(@ann.send(Server.readings.report(id)).reading)
}

pub fn correct_as(sailor: TestClient, id: Str, corrected: Measurement) {
  saved = sailor.send(Server.readings.report(id)).reading.measurement
  _ = sailor.send(Server.readings.correct(id, Edit.of(saved, corrected)))
}

// The ids of an outing's readings, in the order that they were made.
pub fn reading_ids(boat: Boat) -> List<Text> {
  boat.ann.send(Server.outings.report(boat.outing)).entries.reversed().map(it => it.id)
}

// The initial of each reading's sails, in the order that the readings were made.
pub fn initials(boat: Boat) -> Text {
  entries = boat.ann.send(Server.outings.report(boat.outing)).entries.reversed()
  entries.map(it => it.sails.name.first_bytes(1)).join("")
}

// ## Questions

pub fn ask_as(sailor: TestClient, reading_id: Str, reason: Remark = "Surfing?") {
  seen = Seen.of(sailor.send(Server.readings.report(reading_id)).reading)
  sailor.send(Server.questions.ask(seen, reason))
}

pub fn first_question(sailor: TestClient, reading_id: Str) -> Seen<Question> {
  Seen.of(sailor.send(Server.questions.about(reading_id))[0].question)
}

// ## The diagram

pub fn diagram_for(boat: Boat, band: Band = :moderate) -> Diagram {
  copy boat.bo.send(Server.diagram.all())[Int(band)]
}

// Progress is negative downwind.
pub fn course(point: Plotted) -> Text {
  "{point.sails.name} at {point.sailed_angle}°, {point.speed} kn, progress {point.progress}"
}

// What's recommended upwind.
pub fn advice(boat: Boat, band: Band = :moderate) -> Text {
  diagram_for(boat, band: band).upwind.map(course) else "nothing"
}

// ## Days of sailing

// In 10–14 knots, the jib makes 3.47 knots upwind at 41°, 3.74 at 44° and 3.44 at 55°. The genoa
// makes 3.60 at 50°, and 5.20 downwind. Its two readings at 40° would beat them all.
// Returns the ids of the jib's readings at 44°.
pub fn log_trials(boat: Boat) -> List<Text> {
  _ = boat.log(boat.genoa, 150, [6.0, 6.0, 6.1])
  _ = boat.log(boat.genoa, 50, [5.6, 5.5, 5.7])
  _ = boat.log(boat.genoa, 40, [7.0, 7.0])
  _ = boat.log(boat.jib, 41, [4.5, 4.7, 4.0, 4.8])
  _ = boat.log(boat.jib, 55, [6.0, 6.0, 6.0])
  boat.log(boat.jib, 44, [5.0, 5.2, 6.9])
}

// Bo's race has a slow beat, a fast reach, a questioned reading and one that has no point.
pub fn sail_race(boat: Boat) -> Text {
  _ = boat.log(boat.jib, 45, [5.0, 5.2, 5.4])
  _ = boat.log(boat.genoa, 90, [4.0, 3.8], wind: 8)
  race = start_outing(boat.bo, "Race")
  ids = [
    measured(boat.jib, 46, 4.0),
    measured(boat.genoa, 88, 4.4, wind: 7),
    measured(boat.jib, 44, 9.0),
    measured(boat.jib, 150, 6.0),
  ].map(logged => boat.bo.send(Server.readings.log(race, logged)))
  ask_as(boat.ann, ids[2])
  race
}
