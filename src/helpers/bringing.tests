// Brings the instruments' logs to the boat without the page, and reads back what became of them.
// share/sample_logs.tests has the files.
import calls { ExportCall, Seen }
import time { Date }
import server/scenarios { TestClient }
import ../../share/log_plan { Step, Steps }
import ../../share/minutes { Minute }
import ../../share/sample_logs { june_first, ten_minutes_speeding_up, two_pm }
import ../logs { LogFile, SavedLog }
import ./boat { Boat, launch_in_june }

pub fn set_from(sails_id: Str, minute: Minute = two_pm) -> Steps {
  [Step { from: minute, sails_id }]
}

pub fn saving(outing_id: Str, text: Str, steps: Steps, day: Date = june_first) -> ExportCall<Int> {
  file = LogFile { client_file_name: "log.csv", client_content_type: "text/csv", bytes: text.bytes }
  Server.logs.save(outing_id, day, file, steps)
}

// Has the sailor save a log in the boat's outing, with the jib set from 14:00.
pub fn bring(boat: Boat, sailor: TestClient, text: Str) -> Int {
  sailor.send(saving(boat.outing, text, set_from(boat.jib)))
}

// Ann has brought ten minutes, all with the jib.
pub fn launch_with_a_log() -> Boat {
  boat = launch_in_june()
  expect bring(boat, boat.ann, ten_minutes_speeding_up()) == 10
  boat
}

pub fn minutes_of(boat: Boat) -> List<Text> {
  boat.ann.send(Server.logs.minutes_in(june_first)).map(it => minutes.label(it))
}

pub fn logs_of(boat: Boat) -> List<Text> {
  boat.bo.send(Server.logs.list(boat.outing)).map(listed => {
    SavedLog { first, last, reading_count, .. } = listed.log
    "{listed.brought_by}: {minutes.label(first)} to {minutes.label(last)}, {reading_count}"
  })
}

pub fn first_log(boat: Boat) -> Seen<SavedLog> {
  Seen.of(boat.bo.send(Server.logs.list(boat.outing))[0].log)
}
