// What the server saves, and the rules that it follows. Rows are held in memory, and each change is
// synced to a log on disk before the reply is sent.
import time
import unicode
import server/members
import server/private_rows { Private }
import server/saved_state
import server/store
import ./roles { Role }

// A form shows the message that follows each `where`.
pub type UserName = Text
  where not it.is_blank() and it.char_count() <= 100, "Enter a name of up to 100 characters."

pub type SailsName = Text
  where not it.is_blank() and it.char_count() <= 40, "Name the sails in up to 40 characters."

// Sails that are set together, such as a reefed main and a jib.
pub data SailPlan { name: SailsName, is_retired: Bool = false }

// "Main + jib" and "main+jib" are the same sails.
pub fn sails_key(name: Str) -> Text { unicode.name_key(unicode.words(name).join("")) }

pub data SailPlanIndexes { name: store.Index<Text> }

pub SailPlanIndexes is store.Indexes<Text, SailPlan> {
  fn add_keys(edit self, _id: Text, plan: SailPlan) { @name.add_unique(sails_key(plan.name)) }
}

pub type OutingTitle = Text
  where not it.is_blank() and it.char_count() <= 80, "Enter a title of up to 80 characters."

pub type OutingNotes = Text where it.char_count() <= 1_000, "Keep the notes to 1,000 characters."

pub data Outing { title: OutingTitle, date: time.Date, notes: OutingNotes }

pub type State {
  // By user id. Show these to others, and not email addresses.
  pub names: store.Table<Text, UserName> = store.Table(),
  pub sail_plans: store.Table<Text, SailPlan, store.InMemory, SailPlanIndexes> = store.Table(),

  // These say where people were and when, so they're private. Each belongs to whoever started it.
  pub outings: store.Table<Text, Private<Outing>> = store.Table(),
}

pub State is store.Tables

pub const database = saved_state.Database<State>.new()

// Users sign in with an email address that they've shown is theirs. Their session is in a cookie.
pub const store_options: saved_state.Options = saved_state.Options {
  members: members.Options {
    token_transport: :cookie,
    names: :confirmed_emails,
    // So that an owner who has handed the boat over can be demoted by the new one.
    top_role: Role.owner.rank(),
  },
}

pub State is saved_state.Stored {
  keeps_members = true
  keeps_jobs = true
  staff_role = Role.owner.rank()  // The lowest rank for an export that takes `Staff`.

  // This runs after every change, whichever mutation, job or sign-up made it. If a rule is broken,
  // nothing is saved. state.tests breaks each rule on purpose.
  fn rules(before: State, after: State, edit tx: saved_state.Tx) {
    State { names, sail_plans, outings } = after
    is_aboard = tx.role >= Role.crew.rank()
    is_owner = tx.role >= Role.owner.rank()

    only_own_name = names.all_changes(before.names, (id, _, _) => id == tx.user_id or is_owner)
    tx.guard_rule("only the owner can set someone else's name", only_own_name)

    owner_lists_sails = sail_plans.all_changes(before.sail_plans, (_, _, _) => is_owner)
    kept_sails = tx.keeps_rule("only the owner lists the sails", owner_lists_sails)
    proved require kept_sails

    only_aboard = outings.all_changes(before.outings, (_, _, _) => is_aboard)
    kept_aboard = tx.keeps_rule("only those aboard can change the log", only_aboard)
    proved require kept_aboard

    only_own_outings = outings.all_old_rows(
      before.outings,
      outing => outing.owner == tx.user_id or is_owner,
    ) and outings.all_new_values(before.outings, outing => outing.owner, id => id == tx.user_id)
    kept_outings =
      tx.keeps_rule("only its starter or the owner changes an outing", only_own_outings)
    proved require kept_outings
  }
}
