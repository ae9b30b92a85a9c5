// Reads back the half circle. These tests need a real browser, which makes them slower.
import test_tabs { BrowserTab, css, role }
import server/scenarios { becomes_true, wait }
import ../share/measurement { BoatSpeed }
import ./diagram { Plotted }
import ./helpers/boat { ask_as, diagram_for, launch, log_trials, sail_race }
import ./helpers/screens { open_outing, rows }
import ./main { play }
import ./outings
import ./sails

// The values of some of an element's attributes.
fn drawn(tab: BrowserTab, selector: Str, names: Str = "cx cy") -> Text {
  names.words().list().map(name => tab.attribute(css(selector), name) else "none").join(" ")
}

test "the drawing puts each point at its angle and speed, and leaves gaps open"
    with scenarios, test_tabs {
  set_time_limit(2m)
  play(() => {
    boat = launch()
    _ = log_trials(boat)
    tab = boat.bo.open_tab("/")

    // The outer ring is 6 knots and 300 units from the center, so a knot is 50 units.
    expect tab.texts(css(".ring-label")).last() == "6 kn" and tab.count(css(".point")) == 5
    expect drawn(tab, `[aria-label="Jib at 44°: 5.20 kn"] circle`) == "180.6 -187"
    expect drawn(tab, `.series-2 [aria-label="Genoa at 150°: 6.00 kn"] circle`) == "150 259.8"
    expect drawn(tab, ".halo") == "180.6 -187" and drawn(tab, ".made-good", names: "y2") == "-187"
    expect tab.texts(css(".progress text")) == ["3.74 kn", "upwind"]

    // The jib's line doesn't go on to its own point at 55°, or to the genoa's at 50°.
    expect tab.count(css(".curve")) == 1
    expect drawn(tab, ".curve", names: "x1 y1 x2 y2") == "150.9 -173.6 180.6 -187"
  })
}

test "a line joins points in neighboring pools, however far apart they were sailed"
    with scenarios, test_tabs {
  set_time_limit(2m)
  play(() => {
    boat = launch()
    _ = boat.log(boat.jib, 47, [5.0, 5.0, 5.0])
    _ = boat.log(boat.jib, 53, [5.5, 5.5, 5.5])
    _ = boat.log(boat.jib, 43, [4.0, 4.0, 4.0], wind: 8)
    _ = boat.log(boat.jib, 52, [4.5, 4.5, 4.5], wind: 8)
    tab = boat.bo.open_tab("/?wind=moderate")
    expect tab.count(css(".point")) == 2 and tab.count(css(".curve")) == 0

    // The outer ring is 5 knots, so a knot is 60 units.
    tab.visit("/?wind=light")
    expect drawn(tab, ".curve", names: "x1 y1 x2 y2") == "163.7 -175.5 212.8 -166.2"
  })
}

test "a point leads to its readings, and goes when one of three is questioned"
    with scenarios, test_tabs {
  set_time_limit(2m)
  play(() => {
    boat = launch()
    ids = log_trials(boat)
    _ = boat.log(boat.genoa, 45, [4.0])
    _ = boat.log(boat.jib, 45, [4.0], wind: 8)
    tab = boat.bo.open_tab("/")
    tab.click("Jib at 44°: 5.20 kn")
    expect tab.texts(css(".stats dd")) == ["5.20 kn", "3.74 kn", "3"]
    expect rows(tab) == [
      "Jib | 12.0 kn | 44° P | 5.0 kn | 5.20 kn | 96% | ann",
      "Jib | 12.0 kn | 44° S | 5.2 kn | 5.20 kn | 100% | ann",
      "Jib | 12.0 kn | 44° P | 6.9 kn | 5.20 kn | 133% | ann",
    ]

    ask_as(boat.owner, ids[2])
    expect becomes_true(15s, () => tab.has_text(css("main"), "There's no point here"))
  })
}

test "an outing is drawn against the curve of each band that it met" with scenarios, test_tabs {
  set_time_limit(2m)
  play(() => {
    boat = launch()
    race = sail_race(boat)
    _ = boat.log(boat.genoa, 100, [5.0, 5.0, 5.0])
    boat.owner.send(Server.sails.set_retired(boat.jib, true))
    tab = boat.ann.open_tab("/outings/{race}")
    expect tab.texts(css("[role=tab]")) == ["6–10 kn", "10–14 kn"]
    expect tab.texts(css("option")) == ["Choose…", "Genoa"]

    // The race used only the jib in this band, and its questioned reading isn't drawn.
    expect tab.count(css(".point")) == 1 and tab.count(css(".reading")) == 2
    expect drawn(tab, ".point") == "180.3 -180.3"
    expect drawn(tab, `[aria-label="bo: 4.0 kn at 46°"] circle`) == "143.9 -138.9"

    // The outer ring is now 5 knots, so a knot is 60 units.
    tab.click("6–10 kn")
    expect drawn(tab, ".point", names: "cx") == "240" and drawn(tab, ".reading") == "263.8 -9.2"
    for mark in [".point", ".reading"] { expect tab.bounding_box(css(mark)).width > 5.0 }
  })
}

// ## Choosing a dot

const drawing = css(".chart svg")

// The tip that shows when the pointer rests at a place on the drawing. It comes from elsewhere on
// the drawing, since a scroll would hide the tip.
fn tip_at(tab: BrowserTab, x: F64, y: F64) -> Text {
  tab.point_at(drawing, -70.0, y)
  wait(1s)
  tab.point_at(drawing, x, y)
  wait(1s)
  tab.texts(role(:tooltip)).join("")
}

// Where a click at that place leads.
fn opened_at(tab: BrowserTab, x: F64, y: F64) -> Text {
  tab.point_at(drawing, x, y)
  tab.pointer_down()
  tab.pointer_up()
  address = tab.address()
  tab.back()
  address
}

test "the recommended dot opens its own point, and so does what shows of its rival's"
    with scenarios, test_tabs {
  set_time_limit(2m)
  (width, is_jib_best) = (each(390, 1_280), each(true, false))
  play(() => {
    boat = launch()
    (best_id, rival_id) = if is_jib_best { (boat.jib, boat.genoa) } else { (boat.genoa, boat.jib) }
    (best, rival) = if is_jib_best { ("Jib", "Genoa") } else { ("Genoa", "Jib") }
    _ = boat.log(best_id, 45, [5.2, 5.2, 5.2])
    _ = boat.log(rival_id, 45, [5.1, 5.1, 5.1])
    tab = boat.bo.open_tab("/")
    tab.resize(width, 900)

    // A knot is 50 units, so the two dots are 5 apart, and each has a radius of 4.
    expect drawn(tab, ".halo") == "183.8 -183.8"
    for (x, y) in [(183.8, -183.8), (182.0, -182.0)] {
      expect tip_at(tab, x, y) == "{best} at 45°: 5.20 kn"
      expect opened_at(tab, x, y) == "/points/moderate/{best_id}/45"
    }

    expect tip_at(tab, 179.2, -179.2) == "{rival} at 45°: 5.10 kn"
    expect opened_at(tab, 179.2, -179.2) == "/points/moderate/{rival_id}/45"
  })
}

test "a lone dot can be chosen from twice its radius" with scenarios, test_tabs {
  set_time_limit(2m)
  play(() => {
    boat = launch()
    _ = boat.log(boat.jib, 45, [5.2, 5.2, 5.2])
    tab = boat.bo.open_tab("/")
    expect tip_at(tab, 190.8, -183.8) == "Jib at 45°: 5.20 kn" and tip_at(tab, 194.8, -183.8) == ""
    expect opened_at(tab, 183.8, -190.8) == "/points/moderate/{boat.jib}/45"
  })
}

test "the dot that's recommended downwind is on top too" with scenarios, test_tabs {
  set_time_limit(2m)
  play(() => {
    boat = launch()
    _ = boat.log(boat.jib, 180, [5.2, 5.2, 5.2])
    _ = boat.log(boat.genoa, 180, [5.1, 5.1, 5.1])
    expect tip_at(boat.bo.open_tab("/"), 0.0, 257.5) == "Jib at 180°: 5.20 kn"
  })
}

test "a reading opens its own page, though it's beside a point or under a line"
    with scenarios, test_tabs {
  set_time_limit(2m)
  play(() => {
    boat = launch()
    _ = boat.log(boat.jib, 90, [5.0, 5.0, 5.0])
    _ = boat.log(boat.jib, 100, [5.0, 5.0, 5.0])
    (beside, under) = (boat.log(boat.genoa, 90, [4.9]), boat.log(boat.genoa, 95, [5.0]))
    tab = open_outing(boat, boat.bo)
    expect opened_at(tab, 294.0, 0.0) == "/readings/{beside[0]}"
    expect opened_at(tab, 297.7, 26.0) == "/readings/{under[0]}"
    expect opened_at(tab, 300.0, 0.0) == "/points/moderate/{boat.jib}/90"
  })
}

// Three readings make a point, and one is only drawn on its outing. These all fall close together.
data Trial { is_genoa: Bool, angle: CloseAngle, speed: CloseSpeed, makes_a_point: Bool }

type CloseAngle = Int where 41 <= it <= 44
type CloseSpeed = BoatSpeed where 5.1 <= it <= 5.4
type Trials = List<Trial> where 2 <= it.size <= 4

data Dot { tip: Text, x: F64, y: F64 }

fn dot_in(tab: BrowserTab, link: Str) -> Dot {
  [x, y] = drawn(tab, "{link} circle").words().list().filter_map(it => it.to_float())
    else panic("a dot has a center")
  Dot { tip: drawn(tab, link, names: "aria-label"), x, y }
}

fn dot_of(tab: BrowserTab, point: Plotted) -> Dot {
  dot_in(tab, "[aria-label='{point.sails.name} at {point.sailed_angle}°: {point.speed} kn']")
}

// Tries five places on each dot. Each layer is painted over the next, and the tip has to be that of
// a dot which is painted there. Near an edge, either side of it will do.
fn expect_tips_of(tab: BrowserTab, layers: [List<Dot>]) {
  for dot in layers.flat_map(it => it) {
    for (across, down) in [(0.0, 0.0), (2.0, 2.0), (2.0, -2.0), (-2.0, 2.0), (-2.0, -2.0)] {
      (x, y) = (dot.x + across, dot.y + down)
      var allowed = List<Text>()
      for layer in layers {
        allowed += layer.filter(it => (it.x - x).hypot(it.y - y) < 5.5).map(it => it.tip)
        if layer.any(it => (it.x - x).hypot(it.y - y) < 3.0) { break }
      }

      // This is several times quicker than waiting for the tip to show.
      tab.point_at(drawing, x, y)
      expect allowed.has(drawn(tab, ".chart a:hover", names: "data-tip"))
    }
  }
}

test "wherever a dot can be seen in a crowd, it gives its own tip" (trials: Trials)
    with scenarios, test_tabs {
  set_time_limit(5m)
  play(() => {
    boat = launch()
    for trial in trials {
      speeds = List.filled(if trial.makes_a_point { 3 } else { 1 }, BoatSpeed(trial.speed))
      _ = boat.log(if trial.is_genoa { boat.genoa } else { boat.jib }, trial.angle, speeds)
    }

    shown = diagram_for(boat)
    tab = boat.bo.open_tab("/?wind=moderate")
    best = shown.points.filter(it => it == shown.upwind)
    others = shown.points.filter(it => it != shown.upwind)
    expect_tips_of(tab, [best.map(it => dot_of(tab, it)), others.map(it => dot_of(tab, it))])

    tab.visit("/outings/{boat.outing}")
    report = boat.bo.send(Server.outings.report(boat.outing))
    distinct = Map.of(report.entries, it => ((it.angle, it.speed), it)).values()
    readings = distinct.map(it => dot_in(tab, ".chart [href='/readings/{it.id}']"))
    expect_tips_of(tab, [report.curve.map(it => dot_of(tab, it)), readings])
  })
}
