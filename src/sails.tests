import tasks
import test_tabs { BrowserTab, css }
import server/scenarios { wait }
import ./account { signed_in }
import ./main { play }
import ./people { crew }

test "the owner lists, renames, retires and deletes sails" with scenarios, test_tabs {
  play(() => {
    tab = signed_in("owner").open_tab("/sails")
    expect tab.is_visible("No sails have been listed yet.")
    for name in ["Jib", "Genoa"] {
      tab.type("Sails set together", name)
      tab.click("Add sails")
    }

    tab.click("More for Jib")
    tab.click("Rename")
    tab.type("New name", "genoa")
    tab.click("Save")
    expect tab.has_text(css("main"), "Those sails are already listed.")
    tab.type("New name", "Storm jib")
    tab.click("Save")
    expect tab.texts(css(".sails")) == ["Storm jib", "Genoa"]

    tab.click("More for Genoa")
    tab.click("Retire")
    expect tab.count(css(".badge")) == 1
    tab.click("More for Genoa")
    tab.click("Bring back")
    expect tab.count(css(".badge")) == 0

    delete_by_menu(tab, "Storm jib")
    expect tab.texts(css(".sails")) == ["Genoa"]
  })
}

fn delete_by_menu(tab: BrowserTab, name: Str) {
  tab.click("More for {name}")
  tab.click("Delete…")
  tab.click("Delete")
}

test "the owner deletes one set of sails after another" with scenarios, test_tabs {
  play(() => {
    (owner, names) = (signed_in("owner"), ["Jib", "Genoa"])
    for name in names { _ = owner.send(Server.sails.add(name)) }
    tab = owner.open_tab("/sails")
    for name in names { delete_by_menu(tab, name) }
    expect tab.is_visible("No sails have been listed yet.")
  })
}

type Change = rename | retire | delete

test "deleting sails is stopped by a change to those sails, and to no others"
    with scenarios, test_tabs {
  set_time_limit(2m)
  (change, changed) = (each(Change.all), each("Jib", "Genoa", "Yankee"))
  if change is :delete and changed == "Genoa" { return }
  play(() => {
    owner = signed_in("owner")
    ids = Map.of(["Jib", "Genoa", "Yankee"], it => (Text(it), owner.send(Server.sails.add(it))))
    tab = owner.open_tab("/sails")
    match change {
      :rename => _ = owner.send(Server.sails.rename(ids[changed], Edit.of(changed, "{changed} 2")))
      :retire => owner.send(Server.sails.set_retired(ids[changed], true))
      :delete => delete_by_menu(owner.open_tab("/sails"), changed)
    }

    wait(5s)
    delete_by_menu(tab, if change is :rename and changed == "Genoa" { "Genoa 2" } else { "Genoa" })
    left = owner.send(Server.sails.list()).sails
    expect left.any(it => it.id == ids["Genoa"]) == (changed == "Genoa")
  })
}

test "the crew see the sails, but can't change them" with scenarios, test_tabs {
  play(() => {
    (id, ann) = (signed_in("owner").send(Server.sails.add("Jib")), crew("ann"))
    tab = ann.open_tab("/sails")
    expect tab.texts(css(".sails")) == ["Jib"] and tab.count(css("main button")) == 0

    seen = Seen.of(Listing { id, name: "Jib", is_retired: false })
    expect ann.send(Server.sails.add("Genoa")) fails e and e.kind is :forbidden
    expect ann.send(Server.sails.rename(id, Edit.of(seen.value.name, "Rag"))) fails e
      and e.kind is :forbidden
    expect ann.send(Server.sails.set_retired(id, true)) fails e and e.kind is :forbidden
    expect ann.send(Server.sails.delete(seen)) fails e and e.kind is :forbidden
  })
}

test "the only two sails in use aren't drawn in the same color" with scenarios {
  play(() => {
    owner = signed_in("owner")
    ids = List.filled_by(9, i => owner.send(Server.sails.add("Jib {i}")))
    for id in ids[1..8] { owner.send(Server.sails.set_retired(id, true)) }
    expect owner.send(Server.sails.list()).sails.filter(it => not it.is_retired) is [oldest, newest]
      and oldest.color != newest.color
  })
}

test "up to twelve sails in use each have their own color" (is_retired: [Bool; 24]) with scenarios {
  play(() => {
    owner = signed_in("owner")
    for i, retires in is_retired {
      id = owner.send(Server.sails.add("Jib {i}"))
      owner.send(Server.sails.set_retired(id, retires))
      listed = owner.send(Server.sails.list()).sails
      in_use = listed.filter(it => not it.is_retired)
      expect Set.of(in_use.map(it => it.color)).size == min(in_use.size, 12)

      // Retiring sails doesn't recolor an ordinary boat's, and the style sheet has just twelve.
      expect listed[..min(listed.size, 12)].map(it => it.color)
        == List.filled_by(min(listed.size, 12), position => position + 1)
      expect listed.all(it => 1 <= it.color <= 12)
    }
  })
}

test "sails that are added from two devices at once are listed once" with scenarios {
  play(() => {
    owner = signed_in("owner")
    names: List<SailsName> = ["Main + jib", " MAIN  + jib"]
    _ = tasks.map_index(2, i => owner.post_call(Server.sails.add(names[i])))
    expect owner.send(Server.sails.list()).sails.size == 1
  })
}

test "names that differ only in capitals or spacing are the same sails" {
  key = state.sails_key("Main + jib 1")
  expect state.sails_key(each("main+jib1", " MAIN  +\tJib 1 ")) == key
  expect state.sails_key(each("Main + jib 2", "Main + jib")) != key
}
