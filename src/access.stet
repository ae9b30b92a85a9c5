// Who may see and do what. Queries and mutations get their rows from these functions, and don't
// test the user themselves.
import calls
import server/backend { Staff, User }
import ./roles { Role }
import ./state { SailPlan, State }

// A caller who is aboard. Only `aboard` makes one, and every function that gives rows takes one.
pub check Sailor { pub readonly id: Text, is_owner: Bool }

pub fn aboard(user: User) -> Sailor {
  claim succeeds == (user.role >= Role.crew.rank())
  claim if succeeds {
    result.id == user.id and result.is_owner == (user.role >= Role.owner.rank())
  }

  if user.role < Role.crew.rank() {
    fail calls.forbidden("You aren't aboard yet. Ask the boat's owner to let you aboard.")
  }

  Sailor { id: user.id, is_owner: user.role >= Role.owner.rank() }
}

pub fn as_owner(owner: Staff) -> Sailor { aboard(User.of_staff(owner)) }

// ## Sails

pub fn Sailor.may_list_sails(self) -> Bool { @is_owner }

pub fn sails_are_gone() -> calls.CallError { calls.not_found("Those sails are no longer listed.") }

pub fn sail_plan(db: State, _sailor: Sailor, id: Str) -> SailPlan {
  db.sail_plans.get(id) else fail sails_are_gone()
}

// The sail plans with their ids, in the order that they were listed.
pub fn sail_plans(db: State, _sailor: Sailor) -> List<(Text, SailPlan)> {
  db.sail_plans.all().to_list()
}
