import tasks
import test_tabs { css }
import server/scenarios { becomes_true }
import ./helpers/boat { Boat, ask_as, correct_as, first_question, launch, measured }
import ./main { play }
import ./outings
import ./people { id_of }

fn questions_about(boat: Boat, reading_id: Str) -> List<ListedQuestion> {
  boat.ann.send(Server.questions.about(reading_id))
}

test "everyone can question the same reading at once, but each only once" with scenarios {
  play(() => {
    boat = launch()
    id = copy boat.log(boat.jib, 45, [9.0])[0]
    (askers, asking) =
      ([boat.ann, boat.bo, boat.bo, boat.owner], Server.questions.ask(boat.seen(id), "Nine?"))
    replies = tasks.map_index(askers.size, i => askers[i].post_call(asking))
    expect replies.count(it => it.contains("already questioned this reading")) == 1
    expect questions_about(boat, id).map(it => it.asker).sorted() == ["Skipper", "ann", "bo"]
  })
}

test "a question is closed by its asker or the owner, and not by the author" with scenarios {
  play(() => {
    boat = launch()
    id = copy boat.log(boat.jib, 45, [9.0])[0]
    for closer in [boat.bo, boat.owner] {
      ask_as(boat.bo, id)
      closing = Server.questions.close(first_question(boat.ann, id))
      expect boat.ann.send(closing) fails e and e.kind is :forbidden
      closer.send(closing)
      expect questions_about(boat, id).is_empty()
      expect closer.send(closing) fails e and e.message == "That question has been closed."
    }
  })
}

test "the owner can't close a question about their own reading" with scenarios {
  play(() => {
    boat = launch()
    id = boat.owner.send(Server.readings.log(boat.outing, measured(boat.jib, 45, 9.0)))
    ask_as(boat.bo, id)
    closing = Server.questions.close(first_question(boat.ann, id))
    expect boat.owner.send(closing) fails e and e.message.contains("your own reading")
    expect boat.ann.send(closing) fails e and e.kind is :forbidden
  })
}

test "only the author can reply, and neither that nor a correction ends a question" with scenarios {
  play(() => {
    boat = launch()
    id = copy boat.log(boat.jib, 45, [9.0])[0]
    ask_as(boat.bo, id)
    replying = Server.questions.reply(first_question(boat.ann, id), "A typo.")
    for other in [boat.bo, boat.owner] {
      expect other.send(replying) fails e and e.kind is :forbidden
    }

    boat.ann.send(replying)
    correct_as(boat.ann, id, measured(boat.jib, 45, 5.0))
    expect questions_about(boat, id) is [open]
      and open.question.reply == "A typo."
      and open.was?.speed == 9.0
  })
}

test "nobody questions or clears a reading that has changed since they saw it" with scenarios {
  play(() => {
    boat = launch()
    id = copy boat.log(boat.jib, 45, [9.0])[0]
    ask_as(boat.bo, id)
    asking = Server.questions.ask(boat.seen(id), "Nine?")
    closing = Server.questions.close(first_question(boat.bo, id))
    correct_as(boat.ann, id, measured(boat.jib, 45, 19.0))
    expect boat.owner.send(asking) fails e and e.code == "changed_elsewhere"
    expect boat.bo.send(closing) fails e and e.code == "changed_elsewhere"
  })
}

test "a question isn't withdrawn on the strength of a reply that was taken back" with scenarios {
  play(() => {
    boat = launch()
    id = copy boat.log(boat.jib, 45, [9.0])[0]
    ask_as(boat.bo, id)
    boat.ann.send(Server.questions.reply(first_question(boat.ann, id), "The GPS agreed."))
    withdrawing = Server.questions.close(first_question(boat.bo, id))
    boat.ann.send(Server.questions.reply(first_question(boat.ann, id), "No, the engine was on."))
    expect boat.bo.send(withdrawing) fails e and e.code == "changed_elsewhere"
    expect questions_about(boat, id).size == 1
  })
}

type News = replied | corrected | asked_afresh

test "any news about a question stops any decision that was made without it" with scenarios {
  (has_reply, news) = (each(false, true), each(News.all))
  play(() => {
    boat = launch()
    id = copy boat.log(boat.jib, 45, [9.0])[0]
    ask_as(boat.bo, id)
    if has_reply {
      boat.ann.send(Server.questions.reply(first_question(boat.ann, id), "Yes."))
    }

    stale = first_question(boat.bo, id)
    match news {
      :replied => boat.ann.send(Server.questions.reply(stale, "No."))
      :corrected => correct_as(boat.ann, id, measured(boat.jib, 45, 5.0))
      :asked_afresh => {
        boat.bo.send(Server.questions.close(stale))
        ask_as(boat.bo, id, reason: "Motoring?")
      }
    }

    shown = questions_about(boat, id)
    for (sailor, decision) in [
      (boat.ann, Server.questions.reply(stale, "Maybe.")),
      (boat.bo, Server.questions.close(stale)),
      (boat.owner, Server.questions.close(stale)),
    ] {
      expect sailor.send(decision) fails e and e.code == "changed_elsewhere"
    }

    expect questions_about(boat, id) == shown
  })
}

test "a deleted reading takes its own questions with it, and no others" with scenarios {
  play(() => {
    boat = launch()
    ids = boat.log(boat.jib, 45, [9.0, 8.0])
    for id in ids { ask_as(boat.bo, id) }
    ask_as(boat.owner, ids[0])
    boat.ann.send(Server.readings.delete(boat.seen(ids[0])))
    expect ids.map(id => questions_about(boat, id).size) == [0, 1]
  })
}

test "a sole owner whose asker has left can delete the reading and log it again" with scenarios {
  play(() => {
    boat = launch()
    logging = Server.readings.log(boat.outing, measured(boat.jib, 45, 9.0))
    id = boat.owner.send(logging)
    ask_as(boat.bo, id)
    boat.owner.send(Server.people.set_role(id_of(boat.owner, "bo"), :ashore))
    boat.owner.send(Server.readings.delete(boat.seen(id)))
    _ = boat.owner.send(logging)
    expect boat.owner.send(Server.questions.all()).is_empty()
    expect boat.owner.send(Server.outings.report(boat.outing)).entries.map(it => it.is_questioned)
      == [false]
  })
}

// ## Through the page

test "Bo asks, Ann corrects her reading and replies, and Bo withdraws" with scenarios, test_tabs {
  play(() => {
    boat = launch()
    id = copy boat.log(boat.jib, 45, [9.0])[0]
    bo = boat.bo.open_tab("/readings/{id}")
    bo.type("Your question", "Nine knots upwind?")
    bo.click("Question this reading")
    expect bo.has_text(css(".alert"), "is left out") and not bo.is_visible("Your question")
    expect not bo.is_visible("Reply")

    correct_as(boat.ann, id, measured(boat.jib, 45, 5.0))
    ann = boat.ann.open_tab("/readings/{id}")
    expect ann.texts(css(".question button")) == ["Reply"]
    ann.type("Reply to bo", "A typo, sorry.")
    ann.click("Reply")
    expect becomes_true(
      15s,
      () => bo.texts(css(".remark p")) == ["Nine knots upwind?", "A typo, sorry."],
    )
    expect bo.has_text(css(".correction"), "It was 9.0 kn at 45° on port, in 12.0 kn of wind.")

    // The reading changed while Bo's screen was open, so the first press only points that out.
    bo.click("Withdraw my question")
    expect bo.has_text(css("body"), "has changed since")
    bo.click("Withdraw my question")
    expect bo.is_visible("Nobody is questioning this reading, so it counts.")
  })
}

test "an author replaces their own reply, and a new one is pointed out to the asker"
    with scenarios, test_tabs {
  play(() => {
    boat = launch()
    id = copy boat.log(boat.jib, 45, [9.0])[0]
    ask_as(boat.bo, id)
    (ann, bo) = (boat.ann.open_tab("/readings/{id}"), boat.bo.open_tab("/readings/{id}"))
    for (text, button) in [("The GPS agreed.", "Reply"), ("The engine was on.", "Replace reply")] {
      ann.type("Reply to bo", text)
      ann.click(button)
      expect becomes_true(15s, () => bo.texts(css(".remark p")) == ["Surfing?", text])
    }

    bo.click("Withdraw my question")
    expect bo.has_text(css("body"), "has changed since") and questions_about(boat, id).size == 1
  })
}

test "the list of questions puts first those that are waiting for its reader"
    with scenarios, test_tabs {
  play(() => {
    boat = launch()
    owner = boat.owner.open_tab("/questions")
    expect owner.has_text(css("main"), "Nothing is in question.")
    ids = boat.log(boat.jib, 45, [7.0, 8.0, 9.0])
    for id in ids { ask_as(boat.bo, id) }
    boat.ann.send(Server.questions.reply(first_question(boat.ann, ids[1]), "Honest!"))
    correct_as(boat.ann, ids[2], measured(boat.jib, 45, 5.0))

    (ann, bo) = (boat.ann.open_tab("/questions"), boat.bo.open_tab("/questions"))
    expect ann.texts(css(".waiting")) == ["1"] and bo.texts(css(".waiting")) == ["2"]
    expect bo.texts(css(".subject a")) == [
      "8.0 kn at 45° on starboard, in 12.0 kn of wind",
      "5.0 kn at 45° on port, in 12.0 kn of wind",
      "7.0 kn at 45° on port, in 12.0 kn of wind",
    ]
    expect bo.texts(css(".subject small"))[0] == "Jib · ann · Shakedown"
    expect becomes_true(15s, () => owner.count("Close bo's question") == 3)
    expect owner.count(css(".waiting")) == 0
  })
}
