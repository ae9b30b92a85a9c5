import calls { Edit }
import test_tabs { BrowserTab, css }
import server/scenarios { becomes_true }
import ../share/measurement { WindSpeed }
import ./diagram
import ./helpers/boat { Boat, ask_as, launch, launch_in_june, measured }
import ./helpers/screens { open_outing, rows }
import ./main { play }
import ./readings

// Logs 28 readings at one point, with the slowest last, so that its table and the outing's start in
// the same order. Each other column has an order of its own.
fn crowd_a_point(boat: Boat) {
  sailors = [boat.bo, boat.owner, boat.ann]
  for i in reverse 0..28 {
    logged = measured(
      boat.jib,
      43 + i % 5,
      BoatSpeed.units(40 + i),
      wind: WindSpeed.units(100 + i % 4 * 10),
    )
    id = sailors[i % 3].send(Server.readings.log(boat.outing, logged))
    if i % 9 == 4 { ask_as(boat.bo, id) }
  }
}

fn both_pages(tab: BrowserTab) -> List<Text> {
  first = rows(tab)
  tab.click("Next page")
  first + rows(tab)
}

test "a point's table is sorted and paged by the server, just as an outing's is by the page"
    with scenarios, test_tabs {
  set_time_limit(5m)
  play(() => {
    boat = launch()
    crowd_a_point(boat)
    outing = open_outing(boat, boat.bo)
    point = boat.bo.open_tab("/points/moderate/{boat.jib}/45")
    listed = both_pages(point)
    expect listed.size == 28 and listed == both_pages(outing)
    expect listed[0] == "Jib | 10.0 kn | 43° P | 4.0 kn | 5.40 kn | 74% | bo"

    for heading in ["Sails", "True wind", "True angle", "Speed", "Curve", "Of curve", "Logged by"] {
      for _ascending_then_descending in 0..2 {
        for tab in [point, outing] { tab.click(css("th button", text: heading)) }
        expect (heading, both_pages(point)) == (heading, both_pages(outing))
      }
    }
  })
}

test "a point's readings can be sorted by several columns, and any page can be asked for"
    with scenarios {
  play(() => {
    boat = launch()
    crowd_a_point(boat)
    expect speeds_in(boat, PageRequest { sort: "-author,-speed", page_size: 3 }) == [6.5, 6.2, 5.9]
    expect speeds_in(boat, PageRequest { sort: "nonsense", page: 99 }) == [6.5, 6.6, 6.7]
    expect speeds_in(boat, PageRequest { page: -1, page_size: 2 }) == [4.0, 4.1]
  })
}

test "two people with the same name are sorted as one" with scenarios {
  play(() => {
    boat = launch()
    crowd_a_point(boat)
    _ = boat.bo.send(Server.account.rename(Edit.of("bo", "ann")))
    expect speeds_in(boat, PageRequest { sort: "author", page_size: 4 }) == [4.0, 4.2, 4.3, 4.5]
  })
}

fn speeds_in(boat: Boat, request: PageRequest) -> List<BoatSpeed> {
  report = boat.bo.send(Server.diagram.point_report(:moderate, boat.jib, 45, request: request))
  expect report.readings.total == 28
  report.readings.rows.map(it => it.speed)
}

fn speeds_shown(tab: BrowserTab) -> List<Text> { tab.texts(css("tbody strong")) }

test "a point's order and page outlast a reload, and a page that's emptied gives way to the last"
    with scenarios, test_tabs {
  set_time_limit(2m)
  speeds = List.filled_by(30, i => BoatSpeed.units(40 + i))
  play(() => {
    boat = launch_in_june()
    ids = boat.log(boat.jib, 45, speeds)
    tab = boat.bo.open_tab("/points/moderate/{boat.jib}/45")
    for _ascending_then_descending in 0..2 { tab.click(css("th button", text: "Speed")) }
    tab.click("Next page")
    tab.reload()
    expect speeds_shown(tab) == ["4.4 kn", "4.3 kn", "4.2 kn", "4.1 kn", "4.0 kn"]

    for id in ids[..5] { boat.ann.send(Server.readings.delete(boat.seen(id))) }
    expect becomes_true(15s, () => speeds_shown(tab) == speeds[5..].reversed().map(it => "{it} kn"))
  })
}

test "a reading is marked as slow or fast only if it's over 3% from the curve"
    with scenarios, test_tabs {
  play(() => {
    boat = launch_in_june()
    _ = boat.log(boat.jib, 90, [9.6, 9.7, 10.0, 10.3, 10.4])
    tab = boat.bo.open_tab("/points/moderate/{boat.jib}/90")
    expect tab.texts(css("tbody .badge")) == ["96%", "97%", "100%", "103%", "104%"]
    expect tab.texts(css("tbody .danger")) == ["96%"]
    expect tab.texts(css("tbody .success")) == ["104%"]
  })
}
