import test_tabs { css }
import server/scenarios { wait }
import ./account { signed_in }
import ./helpers/boat { launch, start_outing }
import ./main { play }
import ./people { crew }

test "a friend starts an outing, edits it and deletes it" with scenarios, test_tabs {
  play(() => {
    tab = crew("ann").open_tab("/outings")
    tab.click("Start an outing")
    tab.type("Title", "Evening sail")
    tab.click("Start")
    expect tab.texts(css("hgroup > *")) == ["Evening sail", "Mar 1, 2027 · started by ann"]

    tab.click("More for this outing")
    tab.click("Edit")
    tab.type("Date", "2027-03-09")
    tab.type("Notes", "Flat water")
    tab.click("Save")
    expect tab.has_text(css("dialog"), "That day hasn't come yet.")
    tab.type("Date", "2026-08-15")
    tab.click("Save")
    expect tab.texts(css("hgroup p")) == ["Aug 15, 2026 · started by ann", "Flat water"]

    tab.click("More for this outing")
    tab.click("Delete…")
    tab.click("Delete")
    expect tab.address() == "/outings" and tab.is_visible("There are no outings yet.")
  })
}

test "outings are listed by date, with the latest first" with scenarios, test_tabs {
  play(() => {
    (ann, bo) = (crew("ann"), crew("bo"))
    _ = start_outing(ann, "Morning", day: "2027-02-20")
    _ = start_outing(bo, "Last year", day: "2026-09-01")
    _ = start_outing(bo, "Afternoon", day: "2027-02-20")
    expect ann.open_tab("/outings").texts(css("tbody a")) == ["Afternoon", "Morning", "Last year"]
  })
}

test "an outing can be dated on a day once that has begun somewhere" with scenarios {
  play(() => {
    ann = crew("ann")
    expect start_outing(ann, "Early", day: "2027-03-02") fails e and e.kind is :invalid
    wait(1h)
    _ = start_outing(ann, "Off Kiritimati", day: "2027-03-02")
  })
}

test "only whoever started an outing, or the owner, can change it" with scenarios, test_tabs {
  play(() => {
    (ann, bo, owner) = (crew("ann"), crew("bo"), signed_in("owner"))
    id = start_outing(ann, "Evening sail")
    seen = bo.send(Server.outings.report(id)).outing
    renaming =
      Server.outings.update(id, Edit.of(seen.details, Details { ..seen.details, title: "Race" }))
    expect not bo.open_tab("/outings/{id}").is_visible("More for this outing")
    expect bo.send(renaming) fails e and e.kind is :forbidden
    expect bo.send(Server.outings.delete(Seen.of(seen))) fails e and e.kind is :forbidden

    expect owner.send(renaming).title == "Race"
    expect bo.send(Server.outings.report(id)).started_by == "ann"
    expect ann.send(Server.outings.delete(Seen.of(seen))) fails e and e.code == "changed_elsewhere"
  })
}

test "each reading is scored as one kind of course, by its pool's round angle" with scenarios {
  play(() => {
    boat = launch()
    for angle in [64, 65, 134, 135] { _ = boat.log(boat.jib, angle, [5.0]) }
    scores = boat.bo.send(Server.outings.report(boat.outing)).scores
    expect [scores.beating, scores.reaching, scores.running].map(it => it.reading_count)
      == [1, 2, 1]
  })
}
