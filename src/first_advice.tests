// Follows the example in README.md, so change the two together.
import test_tabs { BrowserTab, css, open_tab }
import server/scenarios
import ./account { sign_in_by_form }
import ./helpers/screens { choose_log, rows }
import ./main { play }

const example_log = """
  time,speed,tws,twa
  2026-06-01 14:03:00,5.5,12.2,-43
  2026-06-01 14:03:15,5.6,12.4,-44
  2026-06-01 14:03:30,5.6,12.4,-44
  2026-06-01 14:03:45,5.7,12.8,-46
  """

fn open_advice(tab: BrowserTab) -> List<Text> {
  tab.click("Diagram")
  expect tab.has_text(css(".best-upwind small"), "10–14 kn")
  tab.texts(css(".best-upwind :is(h2, dd)"))
}

test "a new owner gets the advice that README.md shows" with scenarios, test_tabs {
  set_time_limit(2m)
  play(() => {
    tab = open_tab("/")
    sign_in_by_form(tab, "owner", "a-password")
    tab.click("Sails")
    tab.type("Sails set together", "Main + jib")
    tab.click("Add sails")
    tab.click("Outings")
    tab.click("Start an outing")
    tab.type("Title", "First trial")
    tab.type("Date", "2026-06-01")
    tab.click("Start")

    tab.type("Sails set", "Main + jib")
    tab.click("Starboard")
    for (angle, speed) in [("45", "5.0"), ("44", "5.2"), ("46", "5.4")] {
      tab.type("Wind (kn)", "12")
      tab.type("Angle (°)", angle)
      tab.type("Speed (kn)", speed)
      tab.click("Log reading")
    }

    expect open_advice(tab) == ["Main + jib at 45°", "5.20 kn", "3.68 kn"]

    tab.click("Outings")
    tab.click("First trial")
    choose_log(tab, example_log)
    tab.type("Sails for step 1", "Main + jib")
    expect tab.value("Start of step 1") == "14:03"
    expect rows(tab, within: ".log-review") == ["14:03 | Main + jib | 12.4 kn | 44° P | 5.6 kn"]
    tab.click("Save readings")
    expect open_advice(tab) == ["Main + jib at 45°", "5.30 kn", "3.75 kn"]
  })
}
