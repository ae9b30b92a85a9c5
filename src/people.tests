import test_tabs { css }
import server/scenarios { TestClient, anonymous, becomes_true, checkpoint }
import ./account { joined, mailed_code, signed_in }
import ./main { play }
import ./reset
import ./sails

// Returns someone whom the owner has invited aboard, and their account's id.
pub fn invited(name: Str) -> (TestClient, Text) {
  (owner, since) = (signed_in("owner"), checkpoint())
  owner.send(Server.people.invite(name, "{name.lower_ascii()}@example.com"))
  anonymous().send(Server.reset.set_password(mailed_code(name, since), "a-password"))
  (signed_in(name), id_of(owner, name))
}

pub fn crew(name: Str) -> TestClient { invited(name).0 }

pub fn id_of(owner: TestClient, name: Str) -> Text {
  everyone = owner.send(Server.people.list())
  copy (everyone.first_where(it => it.name == name) else panic("not listed")).id
}

test "a newcomer sees the boat only while the owner has them aboard" with scenarios, test_tabs {
  play(() => {
    waiting = "You aren't aboard yet. Ask the boat's owner to let you aboard."
    ann = joined("ann")
    (tab, owner_tab) = (ann.open_tab("/"), signed_in("owner").open_tab("/crew"))
    expect tab.is_visible(waiting)
    owner_tab.click("Let ann@example.com aboard")
    expect becomes_true(15s, () => tab.is_visible("Nothing to recommend yet"))
    expect not tab.is_visible("Crew")

    owner_tab.click("More for ann@example.com")
    owner_tab.click("Put ashore")
    expect ann.send(Server.sails.list()) fails e and e.message == waiting
    owner_tab.click("More for ann@example.com")
    owner_tab.click("Disable account")
    expect ann.send(Server.sails.list()) fails e and e.kind is :signed_out
  })
}

test "the owner invites a friend, makes them an owner, and demotes them" with scenarios, test_tabs {
  play(() => {
    (tab, since) = (signed_in("owner").open_tab("/"), checkpoint())
    tab.click("Crew")
    tab.type("Their name", "ann")
    tab.type("Their email", "ann@example.com")
    tab.click("Invite")
    expect tab.texts(css(".list .badge")).sorted() == ["Invited", "Owner"]
    anonymous().send(Server.reset.set_password(mailed_code("ann", since), "a-password"))

    ann = signed_in("ann")
    expect ann.send(Server.account.me()).role is :crew
    tab.click("More for ann@example.com")
    tab.click("Make an owner…")
    tab.click("Make owner")
    expect ann.send(Server.people.list()).size == 2
    tab.click("More for ann@example.com")
    tab.click("Make crew")
    expect ann.send(Server.people.list()) fails e and e.kind is :forbidden
  })
}

test "an invitation that's sent again brings someone aboard, and never demotes them"
    with scenarios {
  (role, expected) = each((Role.ashore, Role.crew), (:crew, :crew), (:owner, :owner))
  play(() => {
    (owner, inviting) = (signed_in("owner"), Server.people.invite("ann", "ann@example.com"))
    owner.send(inviting)
    owner.send(Server.people.set_role(id_of(owner, "ann"), role))
    owner.send(inviting)
    expect owner.send(Server.people.list()).map(it => it.role) == [:owner, expected]
  })
}

test "the crew can't invite anyone, give a role or disable an account" with scenarios {
  play(() => {
    (ann, _) = (crew("ann"), joined("bo"))
    expect ann.send(Server.people.invite("cy", "cy@example.com")) fails e and e.kind is :forbidden
    for person in signed_in("owner").send(Server.people.list()) {
      expect ann.send(Server.people.set_role(person.id, :crew)) fails e and e.kind is :forbidden
      expect ann.send(Server.people.set_disabled(person.id, true)) fails e and e.kind is :forbidden
    }
  })
}

test "an owner can disable another, even the first, but not themselves" with scenarios {
  play(() => {
    ((ann, ann_id), first) = (invited("ann"), signed_in("owner"))
    first.send(Server.people.set_role(ann_id, :owner))
    ann.send(Server.people.set_disabled(id_of(ann, "Skipper"), true))
    expect first.send(Server.people.list()) fails e and e.kind is :signed_out
    expect ann.send(Server.people.set_disabled(ann_id, true)) fails e and e.kind is :forbidden
  })
}
