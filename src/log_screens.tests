// What the page shows of the instruments' logs. logs.tests calls the server directly.
import test_tabs { BrowserTab, css }
import time { Date }
import server/scenarios { TestClient, becomes_true }
import ../share/sample_logs {
  columns_change, dated, four_of, joined, june_first, june_second, lines_for, minute_of,
  ten_minutes_and_one_next_day, the_hour, three_minutes, three_minutes_in_apparent_wind,
  usual_columns, whole_day, with_notes,
}
import ./helpers/boat { Boat, launch_in_june, move_outing, reading_ids }
import ./helpers/bringing { bring }
import ./helpers/screens { choose_log, open_outing, rows }
import ./main { play }
import ./sails

// Opens the boat's outing, and looks at a log with the jib set from its first minute.
fn look(boat: Boat, sailor: TestClient, text: Str) -> BrowserTab {
  tab = open_outing(boat, sailor)
  choose_log(tab, text)
  tab.type("Sails for step 1", "Jib")
  tab
}

fn add_step(tab: BrowserTab, from: Str, choice: Str) {
  tab.click("Add a step")
  number = tab.count(css(".step"))
  tab.type("Start of step {number}", from)
  tab.type("Sails for step {number}", choice)
}

fn counts(tab: BrowserTab) -> List<Text> {
  tab.texts(css(".log-review .stats :is(dt, dd)"))
    .chunks(2)
    .map(it => it.join(": "))
    .filter(it => not it.ends_with(": 0"))
}

fn planned(tab: BrowserTab) -> List<Text> { rows(tab, within: ".log-review") }

test "an outing's table and a reading's page show its minute" with scenarios, test_tabs {
  set_time_limit(2m)
  play(() => {
    boat = launch_in_june()
    _ = boat.log(boat.genoa, 90, [6.0])
    tab = open_outing(boat, boat.bo)
    expect not tab.is_visible("Minute")
    _ = bring(boat, boat.ann, three_minutes())
    expect becomes_true(15s, () => tab.is_visible("Minute"))
    expect rows(tab) == [
      "Jib | 14:02 | 12.0 kn | 43° P | 5.4 kn | 5.20 kn | 104% | ann",
      "Jib | 14:01 | 12.0 kn | 44° P | 5.0 kn | 5.20 kn | 96% | ann",
      "Jib | 14:00 | 12.5 kn | 46° S | 5.2 kn | 5.20 kn | 100% | ann",
      "Genoa | Typed | 12.0 kn | 90° P | 6.0 kn | No point yet | – | ann",
    ]

    tab.click(css("tbody tr:first-child a"))
    expect tab.is_visible("From the instruments' log, for 14:02 on Jun 1, 2026")
  })
}

test "a log's readings are shown first, and count once they're saved" with scenarios, test_tabs {
  set_time_limit(2m)
  play(() => {
    boat = launch_in_june()
    tab = look(boat, boat.ann, three_minutes())
    expect tab.is_visible("From 14:00:00 to 14:02:45 on Jun 1, 2026")
    expect counts(tab) == ["Readings to make: 3"] and reading_ids(boat) == []
    expect planned(tab) == [
      "14:00 | Jib | 12.5 kn | 46° S | 5.2 kn",
      "14:01 | Jib | 12.0 kn | 44° P | 5.0 kn",
      "14:02 | Jib | 12.0 kn | 43° P | 5.4 kn",
    ]

    tab.click("Save readings")
    expect tab.is_visible("Made 3 readings.") and tab.is_visible("Choose a log")
    expect rows(tab).size == 3 and tab.value("Wind (kn)") == ""
  })
}

test "unsteady minutes and ignored rows are counted" with scenarios, test_tabs {
  var text =
    usual_columns + minute_of("14:00", ["5.0,10,40", "5.0,10,40", "6.0,14,55", "6.0,14,55"])
  for i, odd in ["6.1,12,45", "5.0,16.1,45", "5.0,12,61", "5.0,12,-45", ",12,45"] {
    text += minute_of("14:0{i + 1}", ["5.0,12,45", "5.0,12,45", "5.0,12,45", odd])
  }

  text += minute_of("14:06", ["5.0,12,-176", "5.0,12,178", "5.0,12,175", "5.0,12,184"])
  play(() => {
    boat = launch_in_june()
    tab = look(boat, boat.ann, text)
    expect counts(tab) == ["Readings to make: 2", "Minutes unsteady: 5", "Rows ignored: 1"]
    expect planned(tab)
      == ["14:00 | Jib | 12.0 kn | 48° S | 5.5 kn", "14:06 | Jib | 12.0 kn | 176° P | 5.0 kn"]
  })
}

test "a file is refused with the reason, and an apparent wind is named" with scenarios, test_tabs {
  play(() => {
    boat = launch_in_june()
    tab = open_outing(boat, boat.ann)
    choose_log(tab, "time,speed,tws,awa\n{four_of("14:00")}", name: "mixed.csv")
    expect tab.has_text(css(".alert"), "missing either twa (for true wind) or aws")
    choose_log(tab, three_minutes_in_apparent_wind())
    tab.type("Sails for step 1", "Jib")
    expect tab.count(css(".alert")) == 0 and tab.is_visible("Apparent wind")
    expect planned(tab) == [0, 1, 2].map(it => "14:0{it} | Jib | 20.0 kn | 32° S | 6.0 kn")
  })
}

test "steps give the sails, and retiring some stops the save" with scenarios, test_tabs {
  set_time_limit(2m)
  play(() => {
    boat = launch_in_june()
    tab = look(boat, boat.ann, ten_minutes_and_one_next_day())
    tab.type("Start of step 1", "14:01")
    add_step(tab, "14:06", "Genoa")
    add_step(tab, "14:06", "Jib")
    expect tab.is_visible("Two steps can't start at the same minute.")
      and tab.is_disabled("Save readings")
    add_step(tab, "14:04", "Not sailing")
    tab.click("Remove step 3")
    expect counts(tab) == ["Readings to make: 7", "Minutes not sailing: 3", "Rows ignored: 4"]
    expect planned(tab).map(it => it.first_bytes(9))
      == ["14:01 | J", "14:02 | J", "14:03 | J", "14:06 | G", "14:07 | G", "14:08 | G", "14:09 | G"]

    boat.owner.send(Server.sails.set_retired(boat.genoa, true))
    expect becomes_true(15s, () => tab.count(css(".step option", text: "Genoa")) == 1)
    tab.click("Save readings")
    expect tab.is_visible("The owner has retired those sails.") and reading_ids(boat) == []
  })
}

test "whoever saves the same log second is told that none was made" with scenarios, test_tabs {
  set_time_limit(2m)
  play(() => {
    boat = launch_in_june()
    (ann, bo) = (look(boat, boat.ann, three_minutes()), look(boat, boat.bo, three_minutes()))
    expect counts(ann) == ["Readings to make: 3"] and counts(bo) == ["Readings to make: 3"]
    ann.click("Save readings")
    expect becomes_true(15s, () => counts(bo) == ["Minutes already in: 3"])
    bo.click("Save readings")
    expect bo.is_visible("No readings were made.") and rows(bo).size == 3
  })
}

test "a save whose reply is lost still says how many it made" with scenarios, test_tabs {
  set_time_limit(2m)
  play(() => {
    boat = launch_in_june()
    tab = look(boat, boat.ann, three_minutes())
    tab.set_network(:lost_reply(1))
    tab.click("Save readings")
    expect becomes_true(30s, () => tab.is_visible("Made 3 readings."))
    expect reading_ids(boat).size == 3
  })
}

test "a log isn't saved while a step is unfinished, or if it has no rows on the day"
    with scenarios, test_tabs {
  play(() => {
    boat = launch_in_june()
    tab = look(boat, boat.ann, three_minutes())
    tab.click("Add a step")
    tab.type("Sails for step 2", "Genoa")
    tab.click("Save readings")
    expect reading_ids(boat) == []

    tab.click("Cancel")
    choose_log(tab, dated(june_second, three_minutes()), name: "next.csv")
    expect tab.has_text(css(".log-review"), "It has no rows that can be used on Jun 1, 2026")
    expect counts(tab) == ["Rows ignored: 12"] and not tab.is_visible("Save readings")
  })
}

test "an outing lists its logs, and whoever brought one takes it back" with scenarios, test_tabs {
  set_time_limit(2m)
  play(() => {
    boat = launch_in_june()
    _ = bring(boat, boat.ann, three_minutes())
    _ = bring(boat, boat.bo, usual_columns + four_of("15:00"))
    tab = open_outing(boat, boat.ann)
    expect tab.texts(css(".logs small"))
      == ["3 readings · brought by ann", "1 reading · brought by bo"]
    expect tab.has_text(css(".logs li:first-child"), "14:00 to 14:02 on Jun 1, 2026")
    expect tab.count(css(".logs button")) == 1

    tab.click("Take back the log from 14:00 to 14:02")
    expect tab.has_text(css("dialog"), "That deletes its 3 readings")
    tab.click("Cancel")
    expect rows(tab).size == 4
    tab.click("Take back the log from 14:00 to 14:02")
    tab.click("Take back")
    expect tab.texts(css(".logs small")) == ["1 reading · brought by bo"] and rows(tab).size == 1
  })
}

// test/whole_day.py times the server, with a row for every second.
test "a whole day's readings are shown a page at a time" with scenarios, test_tabs {
  set_time_limit(5m)
  text = whole_day()
  play(() => {
    boat = launch_in_june()
    tab = look(boat, boat.ann, text)
    expect counts(tab) == ["Readings to make: 1,440"] and planned(tab).size == 10
    tab.click("Next page")
    expect planned(tab)[0].starts_with("00:10") and reading_ids(boat) == []

    tab.click("Save readings")
    expect tab.is_visible("Made 1,440 readings.") and rows(tab).size == 25
    tab.visit("/points/moderate/{boat.jib}/45")
    expect rows(tab).size == 25 and tab.is_visible("Next page")
  })
}

test "a file of over 10 MB is refused" with scenarios, test_tabs {
  set_time_limit(2m)
  play(() => {
    boat = launch_in_june()
    tab = open_outing(boat, boat.ann)
    choose_log(tab, three_minutes() + "\n".repeat(10_000_001 - three_minutes().size))
    expect tab.is_visible("That file is over 10 MB.")
  })
}

test "only the latest file's refusal is shown, and none comes back" with scenarios, test_tabs {
  set_time_limit(2m)
  play(() => {
    boat = launch_in_june()
    tab = open_outing(boat, boat.ann)
    choose_log(tab, "time,speed,tws", name: "short.csv")
    expect tab.texts(css(".alert")) == [
      "The file's first line is missing either twa (for true wind) or aws and awa (for apparent wind).",
    ]

    choose_log(tab, "\n".repeat(10_000_001), name: "large.csv")
    expect tab.texts(css(".alert")) == ["That file is over 10 MB."]
    choose_log(tab, three_minutes())
    expect tab.is_visible("Save readings") and tab.texts(css(".alert")) == []
    tab.click("Cancel")
    expect tab.is_visible("Choose a log") and tab.texts(css(".alert")) == []
  })
}

test "a file whose columns change is refused by the page, and by the server"
    with scenarios, test_tabs {
  play(() => {
    boat = launch_in_june()
    text = joined("time,speed,aws,awa,note", "5.0,16,32")
    tab = open_outing(boat, boat.ann)
    choose_log(tab, text)
    expect tab.is_visible(columns_change) and not tab.is_visible("Save readings")
    expect bring(boat, boat.ann, text) fails e and e.message == columns_change
    expect reading_ids(boat) == []
  })
}

test "a loose quote costs one row, in what's shown and in what's saved" with scenarios, test_tabs {
  set_time_limit(2m)
  text = the_hour(early_note: "\"Tacked", late_note: "waves 18\"").join("\r")
  play(() => {
    boat = launch_in_june()
    tab = look(boat, boat.ann, text)
    expect counts(tab) == ["Readings to make: 59", "Minutes unsteady: 1", "Rows ignored: 1"]
    tab.click("Save readings")
    expect tab.is_visible("Made 59 readings.")
  })
}

// ## The outing's date

test "an open log can be saved once the outing's date is corrected, whoever does that"
    with scenarios, test_tabs {
  set_time_limit(2m)
  is_by_owner = each(false, true)
  text = dated(june_second, "{with_notes}\n{lines_for(0, 10).join("\n")}")
  play(() => {
    boat = launch_in_june()
    tab = open_outing(boat, boat.ann)
    choose_log(tab, text)
    expect tab.has_text(css(".log-review"), "It has no rows that can be used on Jun 1, 2026")
    if is_by_owner {
      move_outing(boat, boat.owner, june_second)
    } else {
      tab.click("More for this outing")
      tab.click("Edit")
      tab.type("Date", "2026-06-02")
      tab.click("Save")
    }

    expect becomes_true(15s, () => tab.is_visible("From 14:00:00 to 14:09:45 on Jun 2, 2026"))
    tab.type("Sails for step 1", "Jib")
    expect counts(tab) == ["Readings to make: 10"]
    tab.click("Save readings")
    expect tab.is_visible("Made 10 readings.") and reading_ids(boat).size == 10
  })
}

test "a log that's being saved as the date changes is closed, and says what it made"
    with scenarios, test_tabs {
  set_time_limit(2m)
  play(() => {
    boat = launch_in_june()
    tab = look(boat, boat.ann, three_minutes())
    tab.set_network(:late_reply(10s))
    tab.click("Save readings")
    move_outing(boat, boat.owner, june_second)
    expect becomes_true(30s, () => tab.is_visible("Made 3 readings."))
    expect tab.is_visible("Choose a log") and reading_ids(boat).size == 3
  })
}

test "a save that arrives after the date has changed makes nothing, and says why"
    with scenarios, test_tabs {
  set_time_limit(2m)
  play(() => {
    boat = launch_in_june()
    tab = look(boat, boat.ann, three_minutes())
    tab.set_network(:late_request(10s))
    tab.click("Save readings")
    move_outing(boat, boat.owner, june_second)
    expect becomes_true(30s, () => tab.has_text(css("body"), "The outing's date has changed."))
    expect tab.has_text(css(".log-review"), "It has no rows that can be used on Jun 2, 2026")
    expect reading_ids(boat) == []
  })
}

table LogDay | number: Int {
  first      | 1
  second     | 2
  empty      | 3
}

type Happening = date_changes(LogDay) | sails_are_given | step_is_added
type Happenings = List<Happening> where it.size <= 4

// All that the form shows, and what's in its fields.
fn review(tab: BrowserTab) -> List<Text> {
  var shown = tab.texts(css(".log-review"))
  for number in 1..=tab.count(css(".step")) {
    shown += [tab.value("Start of step {number}"), tab.value("Sails for step {number}")]
  }

  shown
}

test "after any change of date, an open log is just as if it had been chosen again" (
  happenings: Happenings,
) with scenarios, test_tabs {
  set_time_limit(5m)
  text = three_minutes() + dated(june_second, four_of("09:30") + four_of("14:00"))
  play(() => {
    boat = launch_in_june()
    (open, again) = (open_outing(boat, boat.ann), open_outing(boat, boat.bo))
    choose_log(open, text)
    var day = LogDay.first
    for happening in happenings {
      match happening {
        :sails_are_given => if day is not :empty { open.type("Sails for step 1", "Jib") }
        :step_is_added => if day is not :empty { add_step(open, "14:01", "Genoa") }
        :date_changes(next) => if next != day {
          day = next
          move_outing(boat, boat.owner, Date { ..june_first, day: day.number })
          expect becomes_true(
            15s,
            () => [open, again].all(tab => tab.has_text(css("main > header"), "Jun {day.number}")),
          )
          choose_log(again, text)
          expect review(open) == review(again)
          again.click("Cancel")
        }
      }
    }
  })
}
