import time
import server/access_test { Customer }
import server/scenarios { anonymous }
import server/two_worlds
import ../share/sample_logs { june_first, three_minutes }
import ./account { joined, signed_in }
import ./diagram
import ./helpers/boat { ask_as, launch, measured, start_outing }
import ./helpers/bringing { saving, set_from }
import ./logs
import ./main { play }
import ./outings
import ./people { crew, invited }
import ./questions
import ./readings
import ./sails

// The crew share everything, so this is about roles. It finds each export by itself, and so also
// covers those that are added later.
test "each route refuses those whom it isn't for" with scenarios {
  set_time_limit(5m)
  access_test.run(play, set_up_users, [:shared("/*")])
}

// This plays a scene twice, changing only a secret, and fails if any route then sends an outsider
// something different.
test "only the owner can tell what someone's email address is" with scenarios {
  set_time_limit(5m)
  two_worlds.run(play, worlds => {
    (owner, bo) = (signed_in("owner"), crew("bo"))
    outsiders = [bo, anonymous()]
    jib = owner.send(Server.sails.add("Jib"))
    bringing = saving(start_outing(bo, "Race", day: "2026-06-01"), three_minutes(), set_from(jib))
    _ = worlds.secretly_either(
      owner: owner,
      outsiders: outsiders,
      () => owner.post_call(Server.people.invite("Ann", "ann@example.com")),
      () => owner.post_call(Server.people.invite("Ann", "amy@example.com")),
    )

    // two_worlds can't make up a file, or try every combination of a point's inputs.
    for outsider in outsiders {
      _ = outsider.post_call(bringing)
      _ = outsider.post_call(Server.diagram.point_report(:moderate, jib, 45))
    }
  })
}

type Secret = sails | outing | reading | log | question

// Unlike the proof in privacy.stet, this finds each route by itself, and covers visitors too.
test "nobody ashore can tell what sails, outings, readings, logs or questions there are"
    with scenarios {
  set_time_limit(5m)
  secret = each(Secret.sails, :outing, :reading, :log, :question)
  two_worlds.run(play, worlds => {
    (boat, (former, former_id)) = (launch(), invited("cy"))
    outing_id = start_outing(former, "Cy's last", day: "2026-06-01")
    logging = Server.readings.log(outing_id, measured(boat.jib, 45, 5.0))
    seen = boat.seen(former.send(logging))
    boat.owner.send(Server.people.set_role(former_id, :ashore))
    outsiders = [former, joined("dee"), anonymous()]
    _ = worlds.secretly(owner: boat.ann, outsiders: outsiders, () => match secret {
      :sails => boat.owner.post_call(Server.sails.add("Spinnaker"))
      :outing => boat.ann.post_call(Server.outings.start(outings.Details {
        title: "Regatta",
        date: time.date(Clock.now()),
      }))
      :reading => boat.ann.post_call(logging)
      :log => boat.ann.post_call(saving(outing_id, three_minutes(), set_from(boat.jib)))
      :question => boat.ann.post_call(Server.questions.ask(seen, "Motoring?"))
    })

    // These have too many inputs for two_worlds to try them in every combination.
    for outsider in outsiders {
      _ = outsider.post_call(Server.diagram.point_report(:moderate, boat.jib, 45))
      _ = outsider.post_call(Server.logs.minutes_in(june_first))
      _ = outsider.post_call(saving(outing_id, three_minutes(), set_from(boat.jib)))
    }
  })
}

const only_for_those_aboard =
  "/_calls/* except /_calls/account/* /_calls/reset/* /_calls/session /_calls/sign_out"

// This is called for each of two users, on one server.
fn set_up_users(name: Str) -> Customer {
  (sailor, owner) = (crew(name), signed_in("owner"))
  (ashore, signed_out) = (joined("ashore-{name}"), crew("old-{name}"))
  expect signed_out.post("/_calls/sign_out", "").status() == 204
  (leaver, leaver_id) = invited("left-{name}")
  owner.send(Server.people.set_disabled(leaver_id, true))
  _ = start_outing(sailor, "{name}'s outing")
  sails_id = owner.send(Server.sails.add("{name}'s sails"))
  outing_id = start_outing(sailor, "{name}'s race", day: "2026-06-01")
  logging = Server.readings.log(outing_id, measured(sails_id, 45, 5.0))
  ask_as(sailor, sailor.send(logging), reason: "{name}'s doubt")
  _ = sailor.send(logging)
  _ = sailor.send(saving(outing_id, three_minutes(), set_from(sails_id)))
  Customer {
    people: [sailor],
    staff: [owner],
    staff_only: ["/_calls/people/*"],
    refused: [
      (ashore, only_for_those_aboard),
      (leaver, only_for_those_aboard),
      (signed_out, "/_calls/account/me"),
    ],
  }
}
