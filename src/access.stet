// Who may see and do what. Queries and mutations get their rows from these functions, and don't
// test the user themselves.
import calls
import server/backend { User }
import ./roles { Role }
import ./state { SailPlan, State }

// A caller who is aboard. Only `aboard` makes one, and every function that gives rows takes one.
pub check Sailor { pub readonly id: Text, is_owner: Bool }

pub fn aboard(user: User) -> Sailor {
  claim succeeds == (user.role >= Role.crew.rank())
  claim if succeeds {
    result.id == user.id and result.is_owner == (user.role >= Role.owner.rank())
  }

  if user.role < Role.crew.rank() {
    fail calls.forbidden("You aren't aboard yet. Ask the boat's owner to let you aboard.")
  }

  Sailor { id: user.id, is_owner: user.role >= Role.owner.rank() }
}

// ## Sails

// The sail plans with their ids, in the order that they were listed.
pub fn sail_plans(db: State, _sailor: Sailor) -> List<(Text, SailPlan)> {
  db.sail_plans.all().to_list()
}
