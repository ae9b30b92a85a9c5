// What several scenes do on the page, and read from it.
import test_tabs { BrowserTab, css }
import server/scenarios { TestClient }
import ./boat { Boat }

pub fn open_outing(boat: Boat, sailor: TestClient) -> BrowserTab {
  sailor.open_tab("/outings/{boat.outing}")
}

// Each row of the tables inside `within`, with a bar between its cells. Those tables have to be
// equally wide.
pub fn rows(tab: BrowserTab, within: Str = "body") -> List<Text> {
  width = tab.count(css("{within} thead th")) / tab.count(css("{within} thead"))
  tab.texts(css("{within} tbody tr > *")).chunks(width).map(cells => cells.join(" | "))
}

pub fn choose_log(tab: BrowserTab, text: Str, name: Str = "log.csv") {
  tab.add_file(name, "text/csv", text)
  tab.click("Choose a log")
  tab.type(css("input[type=file]"), name)
}

pub fn give_stretch(tab: BrowserTab, first: Str, last: Str, sails_name: Str) {
  tab.click("Put the sails right…")
  tab.type("First minute", first)
  tab.type("Last minute", last)
  tab.type("Sails really set", sails_name)
}
