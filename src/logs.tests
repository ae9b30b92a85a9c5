// Saving the instruments' logs and taking them back. log_screens.tests does that through the page.
import tasks
import server/scenarios { kill, start }
import ../share/log_plan { Step }
import ../share/sample_logs {
  dated, four_of, june_first, june_second, ten_minutes_and_one_next_day, three_minutes,
  three_minutes_in_apparent_wind, two_pm, usual_columns,
}
import ./helpers/boat {
  advice, ask_as, correct_as, launch_in_june, measured, move_outing, reading_ids, start_outing,
}
import ./helpers/bringing { bring, first_log, logs_of, minutes_of, saving, set_from }
import ./main { play }
import ./outings
import ./people { invited }
import ./questions
import ./sails

test "a log's readings count like typed ones, in either order of its rows" with scenarios {
  lines = three_minutes().lines()
  text = each(three_minutes(), usual_columns + lines[1..].reversed().join("\n"))
  play(() => {
    boat = launch_in_june()
    expect bring(boat, boat.ann, text) == 3
    expect reading_ids(boat).map(id => boat.seen(id).value.measurement) == [
      measured(boat.jib, 46, 5.2, wind: 12.5, side: :starboard),
      measured(boat.jib, 44, 5.0),
      measured(boat.jib, 43, 5.4),
    ]
    expect advice(boat) == "Jib at 44°, 5.20 kn, progress 3.74"
  })
}

test "an apparent wind is converted, and half of each pair is refused" with scenarios {
  play(() => {
    boat = launch_in_june()
    expect bring(boat, boat.ann, three_minutes_in_apparent_wind()) == 3
    var expected = measured(boat.jib, 32, 6.0, wind: 20.0, side: :starboard)
    expected.is_apparent = true
    expect reading_ids(boat).all(id => boat.seen(id).value.measurement == expected)
    expect advice(boat, band: :brisk) == "Jib at 44°, 6.00 kn, progress 4.32"
    expect bring(boat, boat.ann, "time,speed,tws,awa\n{four_of("15:00")}") fails e
      and e.message.contains("missing either twa (for true wind) or aws")
  })
}

test "each minute has its step's sails, and none is saved if any are retired" with scenarios {
  play(() => {
    boat = launch_in_june()
    call = saving(boat.outing, ten_minutes_and_one_next_day(), [
      Step { from: two_pm + 1, sails_id: boat.jib },
      Step { from: two_pm + 4, sails_id: none },
      Step { from: two_pm + 6, sails_id: boat.genoa },
    ])

    boat.owner.send(Server.sails.set_retired(boat.genoa, true))
    expect boat.ann.send(call) fails e and e.message == "The owner has retired those sails."
    expect reading_ids(boat) == []

    boat.owner.send(Server.sails.set_retired(boat.genoa, false))
    expect boat.ann.send(call) == 7
    expect minutes_of(boat) == ["14:01", "14:02", "14:03", "14:06", "14:07", "14:08", "14:09"]
    expect reading_ids(boat).map(id => boat.seen(id).value.measurement.sails_id)
      == List.filled(3, boat.jib) + List.filled(4, boat.genoa)
  })
}

test "only deleting a reading frees its minute, for any outing" with scenarios {
  play(() => {
    boat = launch_in_june()
    _ = bring(boat, boat.ann, three_minutes())
    ids = reading_ids(boat)
    ask_as(boat.bo, ids[0])
    correct_as(boat.ann, ids[1], measured(boat.genoa, 50, 5.5))
    boat.ann.send(Server.readings.delete(boat.seen(ids[2])))
    expect minutes_of(boat) == ["14:00", "14:01"] and logs_of(boat) == ["ann: 14:00 to 14:01, 2"]

    other = start_outing(boat.bo, "The same day", day: "2026-06-01")
    expect boat.bo.send(saving(other, three_minutes(), set_from(boat.jib))) == 1
    expect boat.bo.send(Server.outings.report(other)).entries.map(it => (it.author, it.angle))
      == [("bo", 43)]
    expect minutes_of(boat) == ["14:00", "14:01", "14:02"]
  })
}

test "a log that's saved twice makes its readings once, even after a restart" with scenarios {
  play(() => {
    boat = launch_in_june()
    expect [boat.ann, boat.bo].map(sailor => bring(boat, sailor, three_minutes())) == [3, 0]
    expect logs_of(boat) == ["ann: 14:00 to 14:02, 3"]
    kill()
    start([])
    expect minutes_of(boat) == ["14:00", "14:01", "14:02"]
    expect bring(boat, boat.ann, three_minutes()) == 0 and reading_ids(boat).size == 3
  })
}

test "only whoever brought a log takes it back, and no other readings go" with scenarios {
  play(() => {
    boat = launch_in_june()
    _ = boat.log(boat.jib, 45, [5.0])
    _ = bring(boat, boat.ann, three_minutes())
    _ = bring(boat, boat.ann, usual_columns + four_of("15:00") + four_of("15:01"))
    ids = reading_ids(boat)
    ask_as(boat.bo, ids[1])
    ask_as(boat.bo, ids[4])
    expect logs_of(boat) == ["ann: 14:00 to 14:02, 3", "ann: 15:00 to 15:01, 2"]

    taking_back = Server.logs.take_back(first_log(boat))
    for other in [boat.bo, boat.owner] {
      expect other.send(taking_back) fails e and e.kind is :forbidden
    }

    boat.ann.send(taking_back)
    expect reading_ids(boat) == [ids[0], ids[4], ids[5]]
    expect boat.bo.send(Server.questions.all()).map(it => it.listed.question.reading.id) == [ids[4]]
    expect logs_of(boat) == ["ann: 15:00 to 15:01, 2"] and minutes_of(boat) == ["15:00", "15:01"]
    expect boat.ann.send(taking_back) fails e and e.message == "That log has no readings left."
  })
}

test "someone ashore can do nothing with a log, even their own" with scenarios {
  play(() => {
    (boat, (cy, cy_id)) = (launch_in_june(), invited("cy"))
    _ = bring(boat, cy, three_minutes())
    boat.owner.send(Server.people.set_role(cy_id, :ashore))
    replies = [
      cy.post_call(Server.logs.minutes_in(june_first)),
      cy.post_call(Server.logs.list(boat.outing)),
      cy.post_call(saving(boat.outing, ten_minutes_and_one_next_day(), set_from(boat.jib))),
      cy.post_call(Server.logs.take_back(first_log(boat))),
    ]

    expect replies.all(it => it.status() == 403) and logs_of(boat) == ["cy: 14:00 to 14:02, 3"]
  })
}

test "a log goes with its last reading, and isn't taken back from a screen that's behind"
    with scenarios {
  play(() => {
    boat = launch_in_june()
    _ = bring(boat, boat.ann, three_minutes())
    (stale, ids) = (first_log(boat), reading_ids(boat))
    boat.ann.send(Server.readings.delete(boat.seen(ids[0])))
    expect boat.ann.send(Server.logs.take_back(stale)) fails e and e.code == "changed_elsewhere"
    for id in ids[1..] { boat.ann.send(Server.readings.delete(boat.seen(id))) }
    expect logs_of(boat) == []
  })
}

test "three people who save overlapping logs at once make one reading for each minute"
    with scenarios {
  play(() => {
    boat = launch_in_june()
    sailors = [boat.ann, boat.bo, boat.owner]
    simulate(only: [], () => {
      counts =
        tasks.map_index(3, i => bring(boat, sailors[i], three_minutes() + four_of("15:0{i}")))
      expect counts.sorted() == [1, 1, 4] and reading_ids(boat).size == 6
    })
  })
}

test "a minute keeps its own day when its outing's date is changed" with scenarios {
  play(() => {
    boat = launch_in_june()
    two_days = three_minutes() + dated(june_second, four_of("14:00"))
    expect bring(boat, boat.ann, two_days) == 3
    move_outing(boat, boat.ann, june_second)
    expect bring(boat, boat.ann, two_days) fails e and e.message.contains("date has changed")

    other = start_outing(boat.bo, "The first day", day: "2026-06-01")
    expect boat.bo.send(saving(other, two_days, set_from(boat.jib))) == 0
    expect boat.bo.send(saving(boat.outing, two_days, set_from(boat.jib), day: june_second)) == 1
  })
}

test "the form for typing starts from the last typed reading" with scenarios {
  play(() => {
    boat = launch_in_june()
    typed = boat.log(boat.genoa, 90, [6.0])
    _ = bring(boat, boat.ann, three_minutes())
    expect boat.ann.send(Server.readings.my_latest())?.id == typed[0]
  })
}
