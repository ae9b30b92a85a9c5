import test_tabs { css }
import server/scenarios { becomes_true }
import ../share/measurement { Measurement }
import ./account { signed_in }
import ./helpers/boat {
  advice, ask_as, correct_as, course, diagram_for, first_question, launch, log_trials, measured,
}
import ./helpers/screens { rows }
import ./main { play }
import ./questions
import ./readings

test "the heading that really made more progress upwind is recommended" with scenarios {
  play(() => {
    boat = launch()
    _ = boat.log(boat.jib, 64, [6.0, 6.0, 6.0])
    _ = boat.log(boat.jib, 50, [4.5, 4.5, 4.5])
    expect advice(boat) == "Jib at 50°, 4.50 kn, progress 2.89"
    expect diagram_for(boat).points.map(course)
      == ["Jib at 50°, 4.50 kn, progress 2.89", "Jib at 64°, 6.00 kn, progress 2.63"]
  })
}

test "sails that are pooled at the same angle are ranked by how they were sailed" with scenarios {
  play(() => {
    boat = launch()
    _ = boat.log(boat.genoa, 47, [5.1, 5.1, 5.1], wind: 8)
    _ = boat.log(boat.jib, 43, [4.9, 4.9, 4.9], wind: 8)
    expect advice(boat, band: :light) == "Jib at 43°, 4.90 kn, progress 3.58"
    expect diagram_for(boat, band: :light).runners_up.map(course)
      == ["Genoa at 47°, 5.10 kn, progress 3.48"]
  })
}

test "the heading that really made more progress downwind is recommended" with scenarios {
  play(() => {
    boat = launch()
    _ = boat.log(boat.jib, 145, [6.6, 6.6, 6.6], wind: 20)
    _ = boat.log(boat.jib, 164, [5.9, 5.9, 5.9], wind: 20)
    shown = diagram_for(boat, band: :fresh)
    expect shown.downwind.map(course) == "Jib at 164°, 5.90 kn, progress -5.67"
    expect shown.points.map(course)
      == ["Jib at 145°, 6.60 kn, progress -5.41", "Jib at 164°, 5.90 kn, progress -5.67"]
  })
}

test "a point that was sailed closer than 30° is drawn, but not recommended" with scenarios {
  play(() => {
    boat = launch()
    _ = boat.log(boat.jib, 28, [5.0, 5.0, 5.0], wind: 16)
    _ = boat.log(boat.jib, 45, [5.5, 5.5, 5.5], wind: 16)
    expect advice(boat, band: :brisk) == "Jib at 45°, 5.50 kn, progress 3.89"
    expect diagram_for(boat, band: :brisk).points.map(it => it.sailed_angle) == [28, 45]
  })
}

test "advice reaches to 80° upwind and 120° downwind, as they were sailed" with scenarios {
  play(() => {
    boat = launch()
    for angle in [81, 119] { _ = boat.log(boat.jib, angle, [6.0, 6.0, 6.0]) }
    for angle in [80, 120] { _ = boat.log(boat.jib, angle, [6.0, 6.0, 6.0], wind: 16) }
    _ = boat.log(boat.genoa, 81, [7.0, 7.0, 7.0], wind: 16)

    (outside, inside) = (diagram_for(boat), diagram_for(boat, band: :brisk))
    expect outside.points.map(it => it.sailed_angle) == [81, 119]
    expect outside.upwind is none and outside.downwind is none
    expect inside.upwind.map(course) == "Jib at 80°, 6.00 kn, progress 1.04"
      and inside.runners_up.is_empty()
    expect inside.downwind.map(course) == "Jib at 120°, 6.00 kn, progress -3.00"
  })
}

test "a point's angle is the median from both sides, without what's questioned" with scenarios {
  play(() => {
    boat = launch()
    ids = [
      measured(boat.jib, 43, 5.0),
      measured(boat.jib, 44, 5.1, side: :starboard),
      measured(boat.jib, 47, 5.2),
      measured(boat.jib, 47, 5.3, side: :starboard),
    ].map(logged => boat.ann.send(Server.readings.log(boat.outing, logged)))
    before = diagram_for(boat)
    expect advice(boat) == "Jib at 46°, 5.15 kn, progress 3.58"

    ask_as(boat.bo, ids[3])
    expect advice(boat) == "Jib at 44°, 5.10 kn, progress 3.67"
    boat.bo.send(Server.questions.close(first_question(boat.bo, ids[3])))
    expect diagram_for(boat) == before
  })
}

test "readings in apparent wind give their true angle to a point" with scenarios {
  play(() => {
    boat = launch()
    logged = Measurement { ..measured(boat.jib, 32, 6.0, wind: 20), is_apparent: true }
    for _ in 0..3 { _ = boat.ann.send(Server.readings.log(boat.outing, logged)) }
    expect advice(boat, band: :brisk) == "Jib at 44°, 6.00 kn, progress 4.32"
  })
}

test "the advice follows questions, corrections and deletions" with scenarios {
  play(() => {
    boat = launch()
    expect advice(boat) == "nothing"
    ids = log_trials(boat)
    expect advice(boat) == "Jib at 44°, 5.20 kn, progress 3.74"

    for asker in [boat.bo, boat.owner] { ask_as(asker, ids[2]) }
    for _ in 0..2 {
      expect advice(boat) == "Genoa at 50°, 5.60 kn, progress 3.60"
      boat.owner.send(Server.questions.close(first_question(boat.owner, ids[2])))
    }

    expect advice(boat) == "Jib at 44°, 5.20 kn, progress 3.74"
    correct_as(boat.ann, ids[0], measured(boat.jib, 45, 5.4))
    expect advice(boat) == "Jib at 44°, 5.40 kn, progress 3.88"
    boat.ann.send(Server.readings.delete(boat.seen(ids[0])))
    expect advice(boat) == "Genoa at 50°, 5.60 kn, progress 3.60"
  })
}

test "retired sails are left off the diagram until they're brought back" with scenarios {
  play(() => {
    boat = launch()
    _ = log_trials(boat)
    _ = boat.log(boat.jib, 90, [6.0])
    boat.owner.send(Server.sails.set_retired(boat.jib, true))
    shown = diagram_for(boat)
    expect advice(boat) == "Genoa at 50°, 5.60 kn, progress 3.60" and shown.runners_up.is_empty()
    expect shown.points.map(it => it.sailed_angle) == [50, 150]
    expect shown.gaps.map(it => it.round_angle) == [45, 55, 40]
    boat.owner.send(Server.sails.set_retired(boat.jib, false))
    expect advice(boat) == "Jib at 44°, 5.20 kn, progress 3.74"
  })
}

test "runners-up are ranked before rounding, and then by their readings" with scenarios {
  play(() => {
    boat = launch()
    _ = boat.log(boat.jib, 50, [5.5, 5.5, 5.5])    // 3.5353 knots
    _ = boat.log(boat.genoa, 45, [5.0, 5.0, 5.0])  // 3.5355 knots
    _ = boat.log(boat.owner.send(Server.sails.add("Yankee")), 45, [5.0, 5.0, 5.0, 5.0])
    _ = boat.log(boat.owner.send(Server.sails.add("Code 0")), 45, [6.0, 6.0, 6.0])
    expect diagram_for(boat).runners_up.map(it => it.sails.name) == ["Yankee", "Genoa", "Jib"]
  })
}

test "a pool counts as beside the best only if it could be recommended" {
  pool = Pool { sails_id: "jib", band: :light, round_angle: 30 }
  expect upwind_neighbors(pool).map(it => it.round_angle) == [35]
  expect upwind_neighbors(Pool { ..pool, round_angle: 80 }).map(it => it.round_angle) == [70]
}

test "readings that were taken head to wind don't send anyone back there" with scenarios {
  play(() => {
    boat = launch()
    for angle in [0, 10, 20, 27, 28, 45, 100] { _ = boat.log(boat.jib, angle, [5.0, 5.0]) }
    expect diagram_for(boat).gaps.map(it => it.round_angle) == [30, 45, 100]
  })
}

// ## Through the page

test "a new boat's first screen tells the owner how to begin" with scenarios, test_tabs {
  play(() => {
    tab = signed_in("owner").open_tab("/")
    expect tab.is_visible("Nothing to recommend yet")
    tab.click("list the boat's sails")
    expect tab.address() == "/sails"
  })
}

test "the first screen opens on the fullest band, and gives each band's advice"
    with scenarios, test_tabs {
  set_time_limit(2m)
  play(() => {
    boat = launch()
    _ = log_trials(boat)
    _ = boat.log(boat.genoa, 60, [4.0, 4.2, 4.4], wind: 9.9)
    _ = boat.log(boat.jib, 90, [7.0, 7.0, 7.0], wind: 14)
    _ = boat.log(boat.owner.send(Server.sails.add("Code 0")), 60, [7.3, 7.3, 7.3])
    tab = boat.bo.open_tab("/")
    none_yet = "no advice yet"
    expect tab.texts(css(".bands small"))
      == [none_yet, "best at 60°", "best at 44°", none_yet, none_yet, none_yet]
    expect tab.texts(css(".best-upwind h2")) == ["Jib at 44°"]
    expect tab.texts(css(".best-upwind :is(dd, a)"))
      == ["5.20 kn", "3.74 kn", "The median of 3 readings"]
    expect tab.texts(css(".runners-up li div > span")) == ["Code 0 at 60°", "Genoa at 50°"]
    expect tab.texts(css(".runners-up strong")) == ["3.65 kn", "3.60 kn"]
    expect tab.texts(css(".downwind li div > *")) == ["Genoa at 150°", "Sailing at 6.00 kn"]
    expect tab.texts(css(".downwind strong")) == ["5.20 kn"]
    expect tab.texts(css(".gaps li div > span")) == ["Jib at 50°", "Genoa at 40°"]
    expect tab.texts(css(".gaps .badge")) == ["Needs 3 more", "Needs 1 more"]

    tab.click(css(".bands strong", text: "6–10 kn"))
    tab.reload()
    expect tab.texts(css(".best-upwind :is(dd, a)"))
      == ["4.20 kn", "2.10 kn", "The median of 3 readings"]
    tab.click(css(".bands strong", text: "14–18 kn"))
    expect tab.is_visible("Nothing to recommend yet")
  })
}

type Upset = logged | questioned | corrected | deleted | retired

test "the advice stays on the band that's open, whatever makes another the fullest"
    with scenarios, test_tabs {
  set_time_limit(2m)
  upset = each(Upset.all)
  play(() => {
    boat = launch()
    id = copy boat.log(boat.jib, 45, [5.0, 5.0, 5.0])[0]
    _ = boat.log(boat.genoa, 40, [6.0, 6.0, 6.0], wind: 20)
    tab = boat.bo.open_tab("/")
    expect tab.has_text(css(".best-upwind small"), "10–14 kn")

    summaries = tab.texts(css(".bands small"))
    match upset {
      :logged => _ = boat.log(boat.genoa, 45, [7.0, 7.0, 7.0], wind: 20)
      :questioned => ask_as(boat.owner, id)
      :corrected => correct_as(boat.ann, id, measured(boat.jib, 90, 5.0))
      :deleted => boat.ann.send(Server.readings.delete(boat.seen(id)))
      :retired => boat.owner.send(Server.sails.set_retired(boat.jib, true))
    }

    expect becomes_true(15s, () => tab.texts(css(".bands small")) != summaries)
    expect tab.has_text(css(".best-upwind small"), "10–14 kn")
  })
}

test "the cockpit card has a line for each band, upwind and then downwind"
    with scenarios, test_tabs {
  play(() => {
    boat = launch()
    _ = log_trials(boat)
    lines = rows(boat.bo.open_tab("/card"))
    expect lines.size == 12 and lines.count(it => it.contains("No advice yet")) == 10
    expect lines[2] == "10–14 kn | Jib | 44° | 5.20 kn | 3.74 kn"
    expect lines[8] == "10–14 kn | Genoa | 150° | 6.00 kn | 5.20 kn"
  })
}

test "the card and the advice name the sailed angle, and the suggestions name round ones"
    with scenarios, test_tabs {
  set_time_limit(2m)
  play(() => {
    boat = launch()
    _ = boat.log(boat.genoa, 47, [5.1, 5.1, 5.1], wind: 8)
    _ = boat.log(boat.jib, 43, [4.9, 4.9, 4.9], wind: 8)
    tab = boat.bo.open_tab("/card")
    expect rows(tab)[1] == "6–10 kn | Jib | 43° | 4.90 kn | 3.58 kn"

    tab.visit("/")
    expect tab.texts(css(".best-upwind :is(h2, dt, dd)"))
      == ["Jib at 43°", "Speed to aim for", "4.90 kn", "× cos 43° = progress", "3.58 kn"]
    expect tab.texts(css(".runners-up li :is(div > span, strong)")) == ["Genoa at 47°", "3.48 kn"]
    expect tab.texts(css(".gaps li div > span")) == ["Jib at 40°", "Jib at 50°"]
  })
}

test "the table of points has each one's figures, and leads to its readings"
    with scenarios, test_tabs {
  set_time_limit(2m)
  play(() => {
    boat = launch()
    _ = log_trials(boat)
    tab = boat.bo.open_tab("/")
    expect rows(tab) == [
      "Jib | 41° | 4.60 kn | 3.47 kn upwind | 4",
      "Jib | 44° | 5.20 kn | 3.74 kn upwind | 3",
      "Genoa | 50° | 5.60 kn | 3.60 kn upwind | 3",
      "Jib | 55° | 6.00 kn | 3.44 kn upwind | 3",
      "Genoa | 150° | 6.00 kn | 5.20 kn downwind | 3",
    ]

    tab.click(css("tbody tr:last-child a"))
    expect tab.is_visible("Progress downwind")
      and tab.texts(css(".stats dd")) == ["6.00 kn", "5.20 kn", "3"]
  })
}

test "a point's page has its sailed angle and its pool, at an address that stays the same"
    with scenarios, test_tabs {
  set_time_limit(2m)
  play(() => {
    boat = launch()
    ids = boat.log(boat.jib, 64, [6.0, 6.0, 6.0])
    _ = boat.log(boat.jib, 50, [4.5, 4.5, 4.5])
    tab = boat.bo.open_tab("/")
    expect rows(tab)
      == ["Jib | 50° | 4.50 kn | 2.89 kn upwind | 3", "Jib | 64° | 6.00 kn | 2.63 kn upwind | 3"]

    tab.click(css("tbody tr:last-child a"))
    expect tab.address() == "/points/moderate/{boat.jib}/60"
    expect tab.texts(css("h1")) == ["Jib at 64°"]
    expect tab.is_visible("Pools the readings from 58° to 64°")
    expect tab.texts(css(".stats dd")) == ["6.00 kn", "2.63 kn", "3"]

    // With no point, there's only the pool's angle to go by.
    ask_as(boat.owner, ids[0])
    expect becomes_true(15s, () => tab.texts(css("h1")) == ["Jib at 60°"])
    expect tab.is_visible("Pools the readings from 58° to 64°")
  })
}
