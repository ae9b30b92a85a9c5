// What the page shows of putting a stretch's sails right. stretches.tests calls the server
// directly.
import calls { Seen }
import test_tabs { BrowserTab, css }
import server/scenarios { becomes_true }
import ../share/sample_logs { four_of, usual_columns, whole_day }
import ./helpers/boat { initials, launch_in_june }
import ./helpers/bringing { bring, launch_with_a_log, saving, set_from }
import ./helpers/screens { give_stretch, open_outing, rows }
import ./main { play }
import ./sails { Listing }

const opener = "Put the sails right…"

fn preview(tab: BrowserTab) -> List<Text> { tab.texts(css("dialog [role=status] p")) }

test "the count is shown first, and the table follows once it's confirmed"
    with scenarios, test_tabs {
  set_time_limit(2m)
  play(() => {
    boat = launch_with_a_log()
    tab = open_outing(boat, boat.ann)
    give_stretch(tab, "14:05", "14:09", "Genoa")
    expect preview(tab) == ["5 readings would change."] and initials(boat) == "JJJJJJJJJJ"

    tab.click("Confirm")
    expect tab.is_visible("Changed 5 readings.") and tab.count(css("dialog")) == 0
    expect rows(tab)[4..6] == [
      "Genoa | 14:05 | 12.0 kn | 45° S | 6.0 kn | 6.00 kn | 100% | ann",
      "Jib | 14:04 | 12.0 kn | 45° S | 5.0 kn | 5.00 kn | 100% | ann",
    ]
    expect tab.texts(css(".logs small")) == ["10 readings · brought by ann"]
  })
}

test "one minute is a stretch, none is said so, and a backward one is refused"
    with scenarios, test_tabs {
  set_time_limit(2m)
  play(() => {
    boat = launch_with_a_log()
    tab = open_outing(boat, boat.ann)
    for (first, last, before, after) in [
      ("14:03", "14:03", "1 reading would change.", "Changed 1 reading."),
      ("14:00", "14:04", "4 readings would change.", "Changed 4 readings."),
      ("15:00", "16:00", "No readings would change.", "No readings were changed."),
    ] {
      give_stretch(tab, first, last, "Genoa")
      expect preview(tab) == [before]
      tab.click("Confirm")
      expect tab.is_visible(after)
    }

    give_stretch(tab, "14:05", "14:04", "Genoa")
    expect tab.is_visible("The last minute can't be before the first.")
    expect tab.is_disabled("Confirm") and preview(tab) == []
    tab.type("Last minute", "14:06")
    expect preview(tab) == ["2 readings would change."]
    tab.click("Cancel")
    expect tab.count(css("dialog")) == 0 and initials(boat) == "GGGGGJJJJJ"
  })
}

test "the choices are the sails in use, and losing the chosen ones stops the change"
    with scenarios, test_tabs {
  set_time_limit(2m)
  is_deleted = each(false, true)
  play(() => {
    boat = launch_with_a_log()
    boat.owner.send(Server.sails.set_retired(boat.owner.send(Server.sails.add("Old")), true))
    tab = open_outing(boat, boat.ann)
    give_stretch(tab, "14:05", "14:09", "Genoa")
    expect tab.texts(css("dialog option")) == ["Choose…", "Jib", "Genoa"]

    boat.owner.send(
      if is_deleted {
        Server.sails.delete(Seen.of(Listing { id: boat.genoa, name: "Genoa", is_retired: false }))
      } else {
        Server.sails.set_retired(boat.genoa, true)
      }
    )

    expect becomes_true(15s, () => tab.count(css("form.card option", text: "Genoa")) == 0)
    tab.click("Confirm")
    expect tab.is_visible(
      if is_deleted {
        "Those sails are no longer listed."
      } else {
        "The owner has retired those sails."
      }
    )
    expect initials(boat) == "JJJJJJJJJJ"
  })
}

test "only someone who brought a log is offered it, and is told of others' readings"
    with scenarios, test_tabs {
  set_time_limit(2m)
  play(() => {
    boat = launch_in_june()
    _ = boat.log(boat.jib, 45, [5.0])
    hint = "If a log has the wrong sails, whoever brought it can put them right."
    ann = open_outing(boat, boat.ann)
    expect not ann.is_visible(opener) and not ann.is_visible(hint)
    _ = bring(boat, boat.bo, usual_columns + four_of("14:00") + four_of("14:01"))
    expect becomes_true(15s, () => ann.is_visible(hint)) and not ann.is_visible(opener)

    _ = bring(boat, boat.ann, usual_columns + four_of("14:02"))
    expect becomes_true(15s, () => ann.is_visible(opener))
    give_stretch(ann, "14:00", "14:09", "Genoa")
    expect preview(ann) == [
      "1 reading would change.",
      "2 readings that someone else brought would be left, since only its author can change a reading.",
    ]

    ann.click("Confirm")
    expect ann.is_visible("Changed 1 reading.") and initials(boat) == "JJJG"
  })
}

test "nothing is confirmed before its count, and a lost reply still says how many changed"
    with scenarios, test_tabs {
  set_time_limit(2m)
  play(() => {
    boat = launch_with_a_log()
    tab = open_outing(boat, boat.ann)
    give_stretch(tab, "14:05", "14:05", "Genoa")
    tab.set_network(:offline)
    tab.type("Last minute", "14:09")
    expect preview(tab) == ["Counting…"] and tab.is_disabled("Confirm")
    tab.set_network(:ok)
    expect becomes_true(30s, () => preview(tab) == ["5 readings would change."])

    tab.set_network(:lost_reply(1))
    tab.click("Confirm")
    expect becomes_true(30s, () => tab.is_visible("Changed 5 readings."))
  })
}

// test/whole_day.py times the server.
test "a whole day's readings change at once" with scenarios, test_tabs {
  set_time_limit(5m)
  text = whole_day()
  play(() => {
    boat = launch_in_june()
    _ = boat.ann.send(saving(boat.outing, text, set_from(boat.jib, minute: 0)))
    tab = open_outing(boat, boat.ann)
    give_stretch(tab, "00:00", "23:59", "Genoa")
    expect preview(tab) == ["1,440 readings would change."]
    tab.click("Confirm")
    expect tab.is_visible("Changed 1,440 readings.") and initials(boat) == "G".repeat(1_440)
  })
}
