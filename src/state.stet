// What the server saves, and the rules that it follows. Rows are held in memory, and each change is
// synced to a log on disk before the reply is sent.
import unicode
import server/members
import server/saved_state
import server/store
import ./roles { Role }

// A form shows the message that follows each `where`.
pub type UserName = Text
  where not it.is_blank() and it.char_count() <= 100, "Enter a name of up to 100 characters."

pub type SailsName = Text
  where not it.is_blank() and it.char_count() <= 40, "Name the sails in up to 40 characters."

// Sails that are set together, such as a reefed main and a jib.
pub data SailPlan { name: SailsName, is_retired: Bool = false }

// "Main + jib" and "main+jib" are the same sails.
pub fn sails_key(name: Str) -> Text { unicode.name_key(unicode.words(name).join("")) }

pub data SailPlanIndexes { name: store.Index<Text> }

pub SailPlanIndexes is store.Indexes<Text, SailPlan> {
  fn add_keys(edit self, _id: Text, plan: SailPlan) { @name.add_unique(sails_key(plan.name)) }
}

pub type State {
  // By user id. Show these to others, and not email addresses.
  pub names: store.Table<Text, UserName> = store.Table(),
  pub sail_plans: store.Table<Text, SailPlan, store.InMemory, SailPlanIndexes> = store.Table(),
}

pub State is store.Tables

pub const database = saved_state.Database<State>.new()

// Users sign in with an email address that they've shown is theirs. Their session is in a cookie.
pub const store_options: saved_state.Options = saved_state.Options {
  members: members.Options {
    token_transport: :cookie,
    names: :confirmed_emails,
    // So that an owner who has handed the boat over can be demoted by the new one.
    top_role: Role.owner.rank(),
  },
}

pub State is saved_state.Stored {
  keeps_members = true
  keeps_jobs = true
  staff_role = Role.owner.rank()  // The lowest rank for an export that takes `Staff`.

  // This runs after every change, whichever mutation, job or sign-up made it. If a rule is broken,
  // nothing is saved. state.tests breaks each rule on purpose.
  fn rules(before: State, after: State, edit tx: saved_state.Tx) {
    State { names, sail_plans } = after

    only_own_name = names.all_changes(before.names, (member_id, _, _) => member_id == tx.user_id)
    tx.guard_rule(
      "only the owner can set someone else's name",
      only_own_name or tx.role >= Role.owner.rank(),
    )

    are_sails_unchanged = sail_plans.all_changes(before.sail_plans, (_, _, _) => false)
    kept_sails = tx.keeps_rule(
      "only the owner lists the sails",
      are_sails_unchanged or tx.role >= Role.owner.rank(),
    )
    proved require kept_sails
  }
}
