// The boat's sail combinations, which the owner lists.
import calls { Edit, Seen }
import server/backend { Staff, Tx, User }
import ./access { Sailor }
import ./state { SailPlan, State }

pub type SailsName = state.SailsName

// `color` numbers the color that these sails have on every screen.
pub data Sails { key id: Text, name: SailsName, color: Int, is_retired: Bool }

// What the owner goes by when deleting sails. It has no color, since that depends on other sails.
pub data Listing { key id: Text, name: SailsName, is_retired: Bool }

pub data Locker { sails: List<Sails>, may_change: Bool }

// site/style.css has this many.
const color_count = 12

// Whether these are all the saved sails, each with its own name and whether it's retired.
pub spec fn are_as_saved(listed: [Sails], db: State) -> Bool {
  saved = db.sail_plans.entries()
  listed.size == saved.size and every i, sails in listed {
    sails.id == saved[i].0
      and sails.name == saved[i].1.name
      and sails.is_retired == saved[i].1.is_retired
  }
}

pub fn all(db: State, sailor: Sailor) -> List<Sails> {
  claim are_as_saved(result, db)

  var listed = List<Sails>(), spare_colors = List<Int>()
  for position, (id, plan) in access.sail_plans(db, sailor) {
    // Once the colors have run out, sails that are in use borrow those of retired ones.
    var color = position % color_count + 1
    if position < color_count and plan.is_retired { spare_colors.push(color) }
    if position >= color_count and not plan.is_retired { color = spare_colors.pop() else color }
    listed.push(Sails { id, name: plan.name, color, is_retired: plan.is_retired })
  }

  listed
}

pub fn find(listed: [Sails], id: Str) -> Sails {
  claim succeeds == listed.any(sails => sails.id == id)
  claim if succeeds { result.id == id and listed.has(result) }

  listed.first_where(sails => sails.id == id) else fail access.sails_are_gone()
}

export query list(user: User, db: State) -> Locker {
  sailor = access.aboard(user)
  Locker { sails: all(db, sailor), may_change: sailor.may_list_sails() }
}

export mutation add(owner: Staff, edit db: State, edit tx: Tx, name: SailsName) -> Text {
  id = tx.new_id()
  check_name_is_free(db, access.as_owner(owner), id, name)
  db.sail_plans.insert(id, SailPlan { name })
  id
}

export mutation rename(owner: Staff, edit db: State, id: Text, name: Edit<SailsName>) -> SailsName {
  sailor = access.as_owner(owner)
  plan = access.sail_plan(db, sailor, id)
  new_name = name.over(plan.name)
  check_name_is_free(db, sailor, id, new_name)
  db.sail_plans.put(id, SailPlan { ..plan, name: new_name })
  new_name
}

export mutation set_retired(owner: Staff, edit db: State, id: Text, is_retired: Bool) {
  plan = access.sail_plan(db, access.as_owner(owner), id)
  db.sail_plans.put(id, SailPlan { ..plan, is_retired })
}

export mutation delete(owner: Staff, edit db: State, seen: Seen<Listing>) {
  (sailor, id) = (access.as_owner(owner), seen.value.id)
  plan = access.sail_plan(db, sailor, id)
  seen.check_unchanged(Listing { id, name: plan.name, is_retired: plan.is_retired })
  if db.readings.count_by(it => it.sails, id) > 0 {
    fail calls.invalid("Readings have been logged with those sails. Retire them instead.")
  }

  db.sail_plans.remove(id)
}

fn check_name_is_free(db: State, sailor: Sailor, id: Str, name: Str) {
  for other in all(db, sailor) {
    if other.id != id and state.sails_key(other.name) == state.sails_key(name) {
      fail calls.invalid("Those sails are already listed.", field: "name")
    }
  }
}
