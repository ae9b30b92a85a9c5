// The boat's sail combinations, which the owner lists.
import server/backend { User }
import ./access
import ./state { SailsName, State }

pub data Sails { key id: Text, name: SailsName, is_retired: Bool }

export query list(user: User, db: State) -> List<Sails> {
  access.sail_plans(db, access.aboard(user))
    .map(((id, plan)) => Sails { id, name: plan.name, is_retired: plan.is_retired })
}
