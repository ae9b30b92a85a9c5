// Who may see and do what. Queries and mutations get their rows from here.
import server/backend { User }
import ./state { SailPlan, State }

// The sail plans with their ids, in the order that they were listed.
pub fn sail_plans(db: State, _user: User) -> List<(Text, SailPlan)> {
  db.sail_plans.all().to_list()
}
