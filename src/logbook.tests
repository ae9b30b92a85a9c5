import test_tabs { BrowserTab, css }
import server/scenarios { becomes_true, wait }
import ./helpers/boat { launch, sail_race, start_outing }
import ./helpers/screens { open_outing, rows }
import ./main { play }
import ./outings

fn fill_in(tab: BrowserTab, wind: Str, angle: Str, speed: Str) {
  tab.type("Sails set", "Jib")
  tab.type("Wind (kn)", wind)
  tab.type("Angle (°)", angle)
  tab.type("Speed (kn)", speed)
  tab.click("Starboard")
}

test "a reading shows on a friend's screen, and the form keeps what seldom changes"
    with scenarios, test_tabs {
  set_time_limit(2m)
  play(() => {
    boat = launch()
    (ann, bo) = (open_outing(boat, boat.ann), open_outing(boat, boat.bo))
    fill_in(bo, "12.5", "44", "5.2")
    bo.click("Log reading")
    expect becomes_true(
      15s,
      () => rows(ann) == ["Jib | 12.5 kn | 44° S | 5.2 kn | No point yet | – | bo"],
    )
    expect bo.value("Wind (kn)") == "12.5"
      and bo.value("Angle (°)") == ""
      and bo.value("Speed (kn)") == ""
    expect ann.value("Wind (kn)") == ""

    bo.type("Angle (°)", "90")
    bo.type("Speed (kn)", "6")
    bo.click("Log reading")
    expect rows(bo)[0] == "Jib | 12.5 kn | 90° S | 6.0 kn | No point yet | – | bo"
  })
}

test "apparent wind is listed as true wind, and that choice lasts to the next outing"
    with scenarios, test_tabs {
  play(() => {
    boat = launch()
    tab = open_outing(boat, boat.bo)
    fill_in(tab, "16", "30", "5")
    tab.click("This is apparent wind")
    tab.click("Log reading")
    expect rows(tab) == ["Jib | 11.9 kn | 42° S | 5.0 kn | No point yet | – | bo"]
    tab.visit("/outings/{start_outing(boat.bo, "Next day")}")
    expect tab.is_checked("This is apparent wind") and tab.value("Wind (kn)") == ""
  })
}

test "mistakes in a reading are explained, and what was typed stays" with scenarios, test_tabs {
  play(() => {
    boat = launch()
    tab = open_outing(boat, boat.bo)
    fill_in(tab, "120", "315", "52")
    tab.click("Log reading")
    expect tab.texts(css(".field-error")) == [
      "Enter a wind of 0.1 to 70 knots.",
      "Enter an angle from 0 to 180, and choose the side.",
      "Enter a speed of 0.1 to 30 knots.",
    ]
    expect tab.value("Speed (kn)") == "52"
  })
}

test "if the sails are retired while a reading is on its way, its author is told"
    with scenarios, test_tabs {
  play(() => {
    boat = launch()
    tab = open_outing(boat, boat.bo)
    fill_in(tab, "12", "45", "5.5")
    tab.set_network(:late_request(2s))
    tab.click("Log reading")
    boat.owner.send(Server.sails.set_retired(boat.jib, true))
    expect becomes_true(15s, () => tab.has_text(css("body"), "The owner has retired those sails."))
    expect tab.value("Speed (kn)") == "5.5"
  })
}

test "a reading is logged once, whatever the signal at sea does" with scenarios, test_tabs {
  set_time_limit(2m)
  play(() => {
    boat = launch()
    tab = open_outing(boat, boat.bo)
    fill_in(tab, "12", "45", "5")
    tab.set_network(each(:lost_request(1), :lost_reply(1), :repeat(5s)))
    tab.click("Log reading")
    wait(45s)
    expect boat.ann.send(Server.outings.report(boat.outing)).entries.size == 1
    expect tab.value("Speed (kn)") == ""
  })
}

test "an outing is compared with the shared curve, reading by reading and overall"
    with scenarios, test_tabs {
  set_time_limit(2m)
  play(() => {
    boat = launch()
    tab = boat.ann.open_tab("/outings/{sail_race(boat)}")
    expect rows(tab) == [
      "Jib | 12.0 kn | 150° P | 6.0 kn | No point yet | – | bo",
      "Jib | 12.0 kn | 44° P | 9.0 kn | 5.10 kn | Questioned | bo",
      "Genoa | 7.0 kn | 88° P | 4.4 kn | 4.00 kn | 110% | bo",
      "Jib | 12.0 kn | 46° P | 4.0 kn | 5.10 kn | 78% | bo",
    ]

    // The race has 8.4 knots against 9.1, and the shakedown has 23.4 against 23.3.
    expect tab.texts(css(".stats dd")) == [
      "92%", "2 of 4 readings", "78%", "1 of 2 readings", "110%", "1 of 1 reading", "–",
      "0 of 1 reading",
    ]
    tab.click("Outings")
    expect rows(tab)
      == ["Race | Mar 1, 2027 | bo | 4 | 92%", "Shakedown | Mar 1, 2027 | ann | 5 | 100%"]
  })
}
