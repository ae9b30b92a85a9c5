import test_tabs { BrowserTab, css }
import server/scenarios
import ../share/measurement { WindSpeed }
import ./diagram
import ./helpers/boat { Boat, ask_as, launch, measured }
import ./helpers/screens { open_outing, rows }
import ./main { play }
import ./readings

// Logs 28 readings at one point, with the slowest last, so that its table and the outing's start in
// the same order. Each other column has an order of its own.
fn crowd_a_point(boat: Boat) {
  sailors = [boat.bo, boat.owner, boat.ann]
  for i in reverse 0..28 {
    logged = measured(
      boat.jib,
      43 + i % 5,
      BoatSpeed.units(40 + i),
      wind: WindSpeed.units(100 + i % 4 * 10),
    )
    id = sailors[i % 3].send(Server.readings.log(boat.outing, logged))
    if i % 9 == 4 { ask_as(boat.bo, id) }
  }
}

fn both_pages(tab: BrowserTab) -> List<Text> {
  first = rows(tab)
  tab.click("Next page")
  first + rows(tab)
}

test "a point's table is sorted and paged by the server, just as an outing's is by the page"
    with scenarios, test_tabs {
  set_time_limit(5m)
  play(() => {
    boat = launch()
    crowd_a_point(boat)
    outing = open_outing(boat, boat.bo)
    point = boat.bo.open_tab("/points/moderate/{boat.jib}/45")
    listed = both_pages(point)
    expect listed.size == 28 and listed == both_pages(outing)
    expect listed[0] == "Jib | 10.0 kn | 43° P | 4.0 kn | 5.40 kn | 74% | bo"

    for heading in ["Sails", "True wind", "True angle", "Speed", "Curve", "Of curve", "Logged by"] {
      for _ascending_then_descending in 0..2 {
        for tab in [point, outing] { tab.click(css("th button", text: heading)) }
        expect (heading, both_pages(point)) == (heading, both_pages(outing))
      }
    }
  })
}

test "a point's readings can be sorted by several columns, and any page can be asked for"
    with scenarios {
  play(() => {
    boat = launch()
    crowd_a_point(boat)
    expect speeds_in(boat, Query { sort: "-author,-speed", page_size: 3 }) == [6.5, 6.2, 5.9]
    expect speeds_in(boat, Query { sort: "nonsense", page: 99 }) == [6.5, 6.6, 6.7]
    expect speeds_in(boat, Query { page: -1, page_size: 2 }) == [4.0, 4.1]
  })
}

fn speeds_in(boat: Boat, query: Query) -> List<BoatSpeed> {
  report = boat.bo.send(Server.diagram.point_report(:moderate, boat.jib, 45, query: query))
  expect report.readings.total == 28
  report.readings.rows.map(it => it.speed)
}
