import tasks
import test_tabs { css }
import server/scenarios { kill, start }
import ../share/sample_logs { three_minutes }
import ./helpers/boat { advice, ask_as, correct_as, launch, launch_in_june, measured }
import ./helpers/screens { choose_log, open_outing }
import ./main { play }
import ./outings
import ./people { id_of }

test "only its author can correct or delete a reading, and not the owner" with scenarios {
  play(() => {
    boat = launch()
    id = copy boat.log(boat.jib, 45, [5.0])[0]
    refusal = "Only the person who logged a reading can change it."
    for other in [boat.bo, boat.owner] {
      expect correct_as(other, id, measured(boat.jib, 45, 9.0)) fails e and e.message == refusal
      expect other.send(Server.readings.delete(boat.seen(id))) fails e and e.message == refusal
    }

    correct_as(boat.ann, id, measured(boat.genoa, 50, 5.5))
    expect boat.seen(id).value.measurement == measured(boat.genoa, 50, 5.5)
    boat.ann.send(Server.readings.delete(boat.seen(id)))
    expect boat.seen(id) fails e and e.message == "That reading has been deleted."
  })
}

test "a screen that's behind can't overwrite or delete a corrected reading" with scenarios {
  play(() => {
    boat = launch()
    id = copy boat.log(boat.jib, 45, [5.0])[0]
    stale = boat.seen(id)
    correct_as(boat.ann, id, measured(boat.jib, 45, 5.5))
    late_edit = Edit.of(stale.value.measurement, measured(boat.jib, 45, 4.0))
    expect boat.ann.send(Server.readings.correct(id, late_edit)) fails e
      and e.code == "changed_elsewhere"
    expect boat.ann.send(Server.readings.delete(stale)) fails e and e.code == "changed_elsewhere"
  })
}

test "retired sails take no new readings, but their old ones can be corrected" with scenarios {
  play(() => {
    boat = launch()
    ids = boat.log(boat.jib, 45, [5.0]) + boat.log(boat.genoa, 45, [5.0])
    boat.owner.send(Server.sails.set_retired(boat.jib, true))
    refusal = "The owner has retired those sails."
    expect boat.log(boat.jib, 45, [5.1]) fails e and e.message == refusal
    expect correct_as(boat.ann, ids[1], measured(boat.jib, 45, 5.0)) fails e
      and e.message == refusal
    correct_as(boat.ann, ids[0], measured(boat.jib, 45, 5.1))
  })
}

test "sails and outings can't be deleted while they have readings" with scenarios {
  play(() => {
    boat = launch()
    id = copy boat.log(boat.jib, 45, [5.0])[0]
    jib = Seen.of(sails.Listing { id: boat.jib, name: "Jib", is_retired: false })
    outing = Seen.of(boat.owner.send(Server.outings.report(boat.outing)).outing)
    expect boat.owner.send(Server.sails.delete(jib)) fails e
      and e.message.contains("Retire them instead")
    expect boat.owner.send(Server.outings.delete(outing)) fails e
      and e.message.contains("has readings")

    boat.ann.send(Server.readings.delete(boat.seen(id)))
    boat.owner.send(Server.sails.delete(jib))
    expect boat.log(boat.jib, 45, [5.0]) fails e
      and e.message == "Those sails are no longer listed."
    boat.owner.send(Server.outings.delete(outing))
    expect boat.log(boat.genoa, 45, [5.0]) fails e and e.message == "That outing has been deleted."
  })
}

test "if an outing is deleted just as a reading is logged in it, only one succeeds" with scenarios {
  play(() => {
    boat = launch()
    outing = Seen.of(boat.ann.send(Server.outings.report(boat.outing)).outing)
    simulate(only: [], () => {
      replies = tasks.map_index(2, i => if i == 0 {
        boat.ann.post_call(Server.outings.delete(outing))
      } else {
        boat.bo.post_call(Server.readings.log(boat.outing, measured(boat.jib, 45, 5.0)))
      })

      expect replies.count(reply => reply.status() == 200) == 1
    })
  })
}

test "a reading outlasts a crash, and sending it again doesn't add another" with scenarios {
  play(() => {
    boat = launch()
    same_call = boat.ann.with_header("idempotency-key", "first-reading")
    logging = Server.readings.log(boat.outing, measured(boat.jib, 45, 5.0))
    id = same_call.send(logging)
    kill()
    start([])
    expect same_call.send(logging) == id
    expect boat.ann.send(Server.readings.my_latest())?.id == id
  })
}

test "an author opens their reading, corrects it and deletes it" with scenarios, test_tabs {
  set_time_limit(2m)
  play(() => {
    boat = launch()
    _ = boat.log(boat.jib, 30, [9.0], wind: 16)
    tab = open_outing(boat, boat.ann)
    tab.click(css("tbody a"))
    expect tab.texts(css(".stats dd")) == ["9.0 kn", "Jib", "16.0 kn", "30°"]
    expect not boat.owner.open_tab(tab.address()).is_visible("Correct")

    tab.click("Correct")
    tab.type("Speed (kn)", "5")
    tab.type("Sails set", "Genoa")
    tab.click("This is apparent wind")
    tab.click("Save")
    expect tab.texts(css(".stats dd"))
      == ["5.0 kn", "Genoa", "11.9 kn", "16.0 kn apparent", "42°", "30° apparent"]

    tab.click("Delete…")
    tab.click("Delete")
    expect tab.is_visible("No readings have been logged here.")
  })
}

test "retired sails are offered only to the reading that has them" with scenarios, test_tabs {
  set_time_limit(2m)
  play(() => {
    boat = launch_in_june()
    id = copy boat.log(boat.jib, 45, [5.0])[0]
    storm_jib = boat.owner.send(Server.sails.add("Storm jib"))
    for retired in [storm_jib, boat.jib] {
      boat.owner.send(Server.sails.set_retired(retired, true))
    }

    tab = boat.ann.open_tab("/readings/{id}")
    tab.click("Correct")
    expect tab.texts(css("dialog option")) == ["Choose…", "Jib", "Genoa"]
    expect tab.value("Sails set") == boat.jib
    tab.type("Speed (kn)", "5.1")
    tab.click("Save")
    expect boat.seen(id).value.measurement == measured(boat.jib, 45, 5.1)

    tab.visit("/outings/{boat.outing}")
    choose_log(tab, three_minutes())
    expect tab.texts(css(".step option")) == ["Choose…", "Genoa", "Not sailing"]
  })
}

test "a reading stays its author's if their name is taken, and counts once they're disabled"
    with scenarios {
  play(() => {
    boat = launch_in_june()
    ids = boat.log(boat.jib, 45, [5.0, 5.2, 5.4])
    ann_id = id_of(boat.owner, "ann")
    expect boat.bo.send(Server.account.rename(Edit.of("bo", "ann"))) == "ann"
    for id in ids {
      expect correct_as(boat.bo, id, measured(boat.jib, 45, 9.0)) fails e and e.kind is :forbidden
      expect boat.bo.send(Server.readings.delete(boat.seen(id))) fails e and e.kind is :forbidden
    }

    boat.owner.send(Server.people.set_disabled(ann_id, true))
    expect advice(boat) == "Jib at 45°, 5.20 kn, progress 3.68"
    ask_as(boat.bo, ids[1])
    expect advice(boat) == "nothing"
  })
}
