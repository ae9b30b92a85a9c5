// What people type has to fit a phone. These tests need a real browser, which makes them slower.
import calls { Edit }
import test_tabs { css }
import server/scenarios
import ../share/sample_logs { june_first, ten_minutes_and_one_next_day, three_minutes }
import ./account
import ./helpers/boat { ask_as, first_question, launch, measured }
import ./helpers/bringing { saving, set_from }
import ./helpers/screens { choose_log, give_stretch }
import ./main { play }
import ./outings
import ./questions
import ./readings
import ./sails

test "a question fits a phone, though its asker has a long name" with scenarios, test_tabs {
  set_time_limit(2m)
  play(() => {
    boat = launch()
    _ = boat.bo.send(
      Server.account.rename(Edit.of("bo", "Maria de los Angeles Fernandez Gutierrez"))
    )
    ask_as(boat.bo, boat.log(boat.jib, 45, [9.0])[0])
    tab = boat.owner.open_tab("/questions")
    tab.resize(390, 800)
    expect not tab.overflows_horizontally(css("html"))
  })
}

test "every screen fits a phone, with the widest text that each field takes"
    with scenarios, test_tabs {
  set_time_limit(5m)
  play(() => {
    boat = launch()
    _ = boat.ann.send(Server.account.rename(Edit.of("ann", "W".repeat(100))))
    sails_id = boat.owner.send(Server.sails.add("W".repeat(40)))
    outing_id = boat.ann.send(Server.outings.start(outings.Details {
      title: "W".repeat(80),
      date: june_first,
      notes: "W".repeat(1_000),
    }))

    logging = Server.readings.log(outing_id, measured(sails_id, 45, 5.0))
    ids = List.filled_by(4, _ => boat.ann.send(logging))
    ask_as(boat.ann, ids[0], reason: "W".repeat(300))
    boat.ann.send(Server.questions.reply(first_question(boat.ann, ids[0]), "W".repeat(300)))

    _ = boat.ann.send(saving(outing_id, three_minutes(), set_from(sails_id)))

    tab = boat.owner.open_tab("/account")
    tab.resize(390, 800)
    addresses: List<Text> = [
      "/", "/card", "/crew", "/sails", "/questions", "/outings", "/outings/{outing_id}",
      "/readings/{ids[0]}", "/points/moderate/{sails_id}/45",
    ]

    too_wide = addresses.filter(address => {
      tab.visit(address)
      tab.overflows_horizontally(css("html"))
    })

    expect too_wide == []

    tab.visit("/outings/{outing_id}")
    choose_log(tab, ten_minutes_and_one_next_day(), name: "W".repeat(200))
    tab.type("Sails for step 1", "W".repeat(40))
    expect not tab.overflows_horizontally(css("html"))

    author = boat.ann.open_tab("/outings/{outing_id}")
    author.resize(390, 800)
    give_stretch(author, "14:00", "14:01", "W".repeat(40))
    expect not author.overflows_horizontally(css("dialog"))
  })
}
