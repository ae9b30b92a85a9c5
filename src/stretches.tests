// Putting a stretch's sails right. stretch_screens.tests does that through the page.
import calls { ExportCall }
import tasks
import time { TimeOfDay }
import server/scenarios { TestClient, kill, power_loss, start }
import ../share/sample_logs { dated, four_of, june_second, ten_minutes_speeding_up, usual_columns }
import ./diagram
import ./helpers/boat {
  Boat, advice, ask_as, correct_as, initials, launch_in_june, measured, move_outing, reading_ids,
  start_outing,
}
import ./helpers/bringing {
  bring, first_log, launch_with_a_log, logs_of, minutes_of, saving, set_from,
}
import ./logs
import ./main { play }
import ./people { invited }
import ./questions
import ./sails

fn between(first: Str, last: Str) -> Stretch {
  minutes.Ends { first: minute_at(first), last: minute_at(last) }
}

fn minute_at(clock: Str) -> minutes.Minute {
  minutes.of(TimeOfDay.parse(clock) else panic("that isn't a time"))
}

fn Boat.to_genoa(self, first: Str, last: Str) -> ExportCall<Int> {
  Server.stretches.set_sails(@outing, between(first, last), @genoa)
}

fn Boat.preview_for(self, sailor: TestClient, first: Str, last: Str) -> Preview {
  sailor.send(Server.stretches.preview(@outing, between(first, last), @genoa))
}

fn Boat.point(self, sails_id: Str) -> Text? {
  point = try @bo.send(Server.diagram.point_report(:moderate, sails_id, 45)).point
  "{point.speed} kn, progress {point.progress}, from {point.reading_count}"
}

test "a stretch's readings get the sails, and the diagram follows" with scenarios {
  play(() => {
    boat = launch_with_a_log()
    expect boat.preview_for(boat.ann, "14:05", "14:09") == Preview { own_count: 5, others_count: 0 }
    expect advice(boat) == "Jib at 45°, 5.50 kn, progress 3.89"

    expect boat.ann.send(boat.to_genoa("14:05", "14:09")) == 5 and initials(boat) == "JJJJJGGGGG"
    expect advice(boat) == "Genoa at 45°, 6.00 kn, progress 4.24"
    expect boat.point(boat.jib) == "5.00 kn, progress 3.54, from 5"
    expect logs_of(boat) == ["ann: 14:00 to 14:09, 10"]
  })
}

test "both ends are included, and only readings that change are counted" with scenarios {
  play(() => {
    boat = launch_with_a_log()
    expect boat.ann.send(boat.to_genoa("14:03", "14:03")) == 1 and initials(boat) == "JJJGJJJJJJ"
    expect boat.preview_for(boat.ann, "14:00", "14:04").own_count == 4
    expect boat.ann.send(boat.to_genoa("14:00", "14:04")) == 4
    expect boat.ann.send(boat.to_genoa("15:00", "16:00")) == 0 and initials(boat) == "GGGGGJJJJJ"

    backward = """
      \{"outing_id": "{boat.outing}", "sails_id": "{boat.genoa}",
        "stretch": \{"first": 845, "last": 844}}
      """
    reply = boat.ann.post("/_calls/stretches/set_sails", backward)
    expect reply.status() == 400 and reply.body.contains("can't be before the first")
  })
}

test "a correction stays, and typed readings and other outings are left" with scenarios {
  play(() => {
    boat = launch_with_a_log()
    ids = reading_ids(boat)
    _ = boat.log(boat.jib, 45, [5.0])
    correct_as(boat.ann, ids[6], measured(boat.jib, 45, 5.8, side: :starboard))
    boat.ann.send(Server.readings.delete(boat.seen(ids[7])))
    other = Boat { ..boat, outing: start_outing(boat.ann, "Next day", day: "2026-06-02") }
    next_log = dated(june_second, ten_minutes_speeding_up())
    _ = boat.ann.send(saving(other.outing, next_log, set_from(boat.jib), day: june_second))

    expect boat.ann.send(boat.to_genoa("00:00", "23:59")) == 9
    expect boat.seen(ids[6]).value.measurement == measured(boat.genoa, 45, 5.8, side: :starboard)
    expect not minutes_of(boat).has("14:07")
    expect initials(boat) == "GGGGGGGGGJ" and initials(other) == "JJJJJJJJJJ"
  })
}

test "a question stays open, and becomes its asker's turn" with scenarios {
  play(() => {
    boat = launch_with_a_log()
    ask_as(boat.bo, reading_ids(boat)[5])
    expect boat.bo.send(Server.questions.all()).map(it => it.is_my_turn) == [false]
    expect boat.ann.send(boat.to_genoa("14:05", "14:09")) == 5
    expect boat.bo.send(Server.questions.all()).map(it => it.is_my_turn) == [true]
    expect boat.point(boat.genoa) == "6.00 kn, progress 4.24, from 4"
  })
}

test "the new sails have to be in use, but the old ones needn't be" with scenarios {
  play(() => {
    boat = launch_with_a_log()
    boat.owner.send(Server.sails.set_retired(boat.genoa, true))
    expect boat.ann.send(boat.to_genoa("14:05", "14:09")) fails e
      and e.message == "The owner has retired those sails."
    expect initials(boat) == "JJJJJJJJJJ"

    boat.owner.send(Server.sails.set_retired(boat.genoa, false))
    boat.owner.send(Server.sails.set_retired(boat.jib, true))
    expect boat.ann.send(boat.to_genoa("14:05", "14:09")) == 5 and initials(boat) == "JJJJJGGGGG"
  })
}

test "the change outlasts a restart, and the readings keep their log" with scenarios {
  play(() => {
    boat = launch_with_a_log()
    _ = boat.ann.send(boat.to_genoa("14:05", "14:09"))
    kill()
    start([])
    expect minutes_of(boat).size == 10 and bring(boat, boat.ann, ten_minutes_speeding_up()) == 0
    expect initials(boat) == "JJJJJGGGGG"
    boat.ann.send(Server.logs.take_back(first_log(boat)))
    expect reading_ids(boat) == []
  })
}

test "a stretch changes only your own readings, even if you're the owner" with scenarios {
  play(() => {
    boat = launch_with_a_log()
    _ = bring(boat, boat.bo, usual_columns + four_of("14:10") + four_of("14:11"))
    expect boat.preview_for(boat.owner, "14:07", "14:11")
      == Preview { own_count: 0, others_count: 5 }
    expect boat.owner.send(boat.to_genoa("14:07", "14:11")) == 0
    expect boat.preview_for(boat.bo, "14:07", "14:11") == Preview { own_count: 2, others_count: 3 }
    expect boat.bo.send(boat.to_genoa("14:07", "14:11")) == 2 and initials(boat) == "JJJJJJJJJJGG"
  })
}

test "someone ashore can't look at a stretch or change it, even their own" with scenarios {
  play(() => {
    (boat, (cy, cy_id)) = (launch_in_june(), invited("cy"))
    _ = bring(boat, cy, ten_minutes_speeding_up())
    boat.owner.send(Server.people.set_role(cy_id, :ashore))
    expect boat.preview_for(cy, "14:05", "14:09") fails e and e.kind is :forbidden
    expect cy.send(boat.to_genoa("14:05", "14:09")) fails e and e.kind is :forbidden
  })
}

test "a stretch covers its minutes on every date that the outing has had" with scenarios {
  play(() => {
    boat = launch_with_a_log()
    move_outing(boat, boat.ann, june_second)
    next_log = dated(june_second, ten_minutes_speeding_up())
    _ = boat.ann.send(saving(boat.outing, next_log, set_from(boat.jib), day: june_second))
    expect boat.ann.send(boat.to_genoa("14:01", "14:02")) == 4
    expect initials(boat) == "JGGJJJJJJJ".repeat(2)
  })
}

test "two overlapping stretches at once change each reading once" with scenarios {
  play(() => {
    boat = launch_with_a_log()
    changes = [boat.to_genoa("14:00", "14:05"), boat.to_genoa("14:03", "14:08")]
    simulate(only: [], () => {
      counts = tasks.map_index(2, i => boat.ann.send(changes[i]))
      expect counts.sorted() == [3, 6] and initials(boat) == "GGGGGGGGGJ"
    })
  })
}

test "a change is saved whole or not at all, whatever fails" with scenarios {
  set_time_limit(2m)
  play(() => {
    boat = launch_with_a_log()
    reported = simulate(() => {
      some(boat.ann.send(boat.to_genoa("14:05", "14:09"))) catch _ { none }
    })

    power_loss()
    start([])
    saved = initials(boat)
    expect saved == "JJJJJGGGGG" or (saved == "JJJJJJJJJJ" and reported is none)
  })
}
