// What the server saves, and the rules that it follows. Rows are held in memory, and each change is
// synced to a log on disk before the reply is sent.
import time
import unicode
import server/members
import server/private_rows { Private }
import server/saved_state
import server/store
import ../share/measurement { Measurement }
import ../share/minutes { Minute }
import ./roles { Role }

// A form shows the message that follows each `where`.
pub type UserName = Text
  where not it.is_blank() and it.char_count() <= 100, "Enter a name of up to 100 characters."

pub type SailsName = Text
  where not it.is_blank() and it.char_count() <= 40, "Name the sails in up to 40 characters."

// Sails that are set together, such as a reefed main and a jib.
pub data SailPlan { name: SailsName, is_retired: Bool = false }

// "Main + jib" and "main+jib" are the same sails.
pub fn sails_key(name: Str) -> Text { unicode.name_key(unicode.words(name).join("")) }

pub data SailPlanIndexes { name: store.Index<Text> }

pub SailPlanIndexes is store.Indexes<Text, SailPlan> {
  fn add_keys(edit self, _id: Text, plan: SailPlan) { @name.add_unique(sails_key(plan.name)) }
}

pub type OutingTitle = Text
  where not it.is_blank() and it.char_count() <= 80, "Enter a title of up to 80 characters."

pub type OutingNotes = Text where it.char_count() <= 1_000, "Keep the notes to 1,000 characters."

pub data Outing { title: OutingTitle, date: time.Date, notes: OutingNotes }

// The log that a reading was made from, and its minute. It has its own day, since the outing's date
// may be changed.
pub data Origin { log_id: Text, day: time.Date, minute: Minute }

// A typed reading has no `origin`.
pub data Reading {
  outing_id: Text,
  author_id: Text,
  logged_at: Moment,
  measurement: Measurement,
  origin: Origin? = none,
}

// Every page opens with this many readings (test/full_boat.py).
pub const max_readings = 300_000
pub const max_outing_readings = 10_000

pub data ReadingIndexes {
  outing: store.Index<Text>,
  sails: store.Index<Text>,
  log: store.Index<Text>,
  minute: store.Index<(time.Date, Int)>,
}

pub ReadingIndexes is store.Indexes<Text, Reading> {
  fn add_keys(edit self, _id: Text, reading: Reading) {
    @outing.add(reading.outing_id)
    @sails.add(reading.measurement.sails_id)
    origin = reading.origin else return
    @log.add(origin.log_id)
    @minute.add((origin.day, origin.minute))
  }
}

pub type Remark = Text
  where not it.is_blank() and it.char_count() <= 300, "Write a few words, in up to 300 characters."

// `measurement` is what the reading said when it was questioned. What friends say about each
// other's readings is private.
pub data Question {
  reason: Private<Remark>,
  asked_at: Moment,
  measurement: Measurement,
  reply: Private<Remark>? = none,
}

pub type State {
  // By user id. Show these to others, and not email addresses.
  pub names: store.Table<Text, UserName> = store.Table(),
  pub sail_plans: store.Table<Text, SailPlan, store.InMemory, SailPlanIndexes> = store.Table(),
  pub readings: store.Table<Text, Reading, store.InMemory, ReadingIndexes> = store.Table(),

  // These say where people were and when, so they're private. Each belongs to whoever started it.
  pub outings: store.Table<Text, Private<Outing>> = store.Table(),

  // The open questions, by the ids of the reading and of the asker.
  pub questions: store.Table<(Text, Text), Question> = store.Table(),
}

pub State is store.Tables

pub const database = saved_state.Database<State>.new()

// Users sign in with an email address that they've shown is theirs. Their session is in a cookie.
pub const store_options: saved_state.Options = saved_state.Options {
  members: members.Options {
    token_transport: :cookie,
    names: :confirmed_emails,
    // So that an owner who has handed the boat over can be demoted by the new one.
    top_role: Role.owner.rank(),
  },
}

pub State is saved_state.Stored {
  keeps_members = true
  keeps_jobs = true
  staff_role = Role.owner.rank()  // The lowest rank for an export that takes `Staff`.

  // This runs after every change, whichever mutation, job or sign-up made it. If a rule is broken,
  // nothing is saved. state.tests breaks each rule on purpose.
  fn rules(before: State, after: State, edit tx: saved_state.Tx) {
    State { names, sail_plans, readings, outings, questions } = after
    is_aboard = tx.role >= Role.crew.rank()
    is_owner = tx.role >= Role.owner.rank()

    only_own_name = names.all_changes(before.names, (id, _, _) => id == tx.user_id or is_owner)
    kept_names = tx.keeps_rule("only the owner can set someone else's name", only_own_name)
    proved require kept_names

    owner_lists_sails = sail_plans.all_changes(before.sail_plans, (_, _, _) => is_owner)
    kept_sails = tx.keeps_rule("only the owner lists the sails", owner_lists_sails)
    proved require kept_sails

    only_aboard = outings.all_changes(before.outings, (_, _, _) => is_aboard)
      and readings.all_changes(before.readings, (_, _, _) => is_aboard)
      and questions.all_changes(before.questions, (_, _, _) => is_aboard)
    kept_aboard = tx.keeps_rule("only those aboard can change the log", only_aboard)
    proved require kept_aboard

    only_own_outings = outings.all_old_rows(
      before.outings,
      outing => outing.owner == tx.user_id or is_owner,
    ) and outings.all_new_values(before.outings, outing => outing.owner, id => id == tx.user_id)
    kept_outings =
      tx.keeps_rule("only its starter or the owner changes an outing", only_own_outings)
    proved require kept_outings

    only_own_readings = readings.all_old_rows(before.readings, it => it.author_id == tx.user_id)
      and readings.all_new_values(before.readings, it => it.author_id, id => id == tx.user_id)
    kept_readings = tx.keeps_rule("only its author can log or change a reading", only_own_readings)
    proved require kept_readings

    sails_are_in_use = readings.all_new_values(
      before.readings,
      it => it.measurement.sails_id,
      id => sail_plans.get(id)?.is_retired == false,
    )
    kept_in_use = tx.keeps_rule("no reading is logged with retired sails", sails_are_in_use)
    proved require kept_in_use

    // These aren't invariants, since older data may be over a limit. It can then only shrink.
    fits_boat = readings.size() <= max(max_readings, before.readings.size())
    kept_boat_limit = tx.keeps_rule("the boat never gains readings past its limit", fits_boat)
    proved require kept_boat_limit

    fits_outing = readings.all_new_values(
      before.readings,
      it => it.outing_id,
      id => readings.count_by(it => it.outing, id) <= max_outing_readings,
    )
    kept_outing_limit = tx.keeps_rule("no outing gains readings past its limit", fits_outing)
    proved require kept_outing_limit

    same_origin = readings.all_changes(before.readings, (_, was, now) => {
      was is none or now is none or was?.origin == now?.origin
    })

    kept_origin = tx.keeps_rule("a reading keeps its log and its minute", same_origin)
    proved require kept_origin

    only_own_words = questions.all_changes(before.questions, (key, was, now) => {
      (reading_id, asker_id) = key
      asked = now else return true
      (was?.reason == asked.reason or asker_id == tx.user_id)
        and (was?.reply == asked.reply or readings.get(reading_id)?.author_id == tx.user_id)
    })

    kept_words = tx.keeps_rule("only the asker asks, and only the author replies", only_own_words)
    proved require kept_words

    // Whose turn it is depends on whether the reading still says what the question recorded.
    records_the_asking = questions.all_changes(before.questions, (key, was, now) => {
      asked = now else return true
      if was is some(earlier) {
        asked.measurement == earlier.measurement and asked.asked_at == earlier.asked_at
      } else {
        readings.get(key.0)?.measurement == asked.measurement and asked.asked_at == tx.now
      }
    })

    kept_record =
      tx.keeps_rule("a question records what was asked about, and when", records_the_asking)
    proved require kept_record

    closed_fairly = questions.all_changes(before.questions, (key, _, now) => {
      (reading_id, asker_id) = key
      reading = readings.get(reading_id) else return true
      now is not none or asker_id == tx.user_id or (is_owner and reading.author_id != tx.user_id)
    })

    kept_closing = tx.keeps_rule("an author can't clear someone else's question", closed_fairly)
    proved require kept_closing
  }

  // These hold of all the rows, and a new release tests them on those that it starts with.
  fn invariants(before: State, after: State, edit checks: saved_state.Checks) {
    State { sail_plans, readings, outings, questions, .. } = after

    has_outing = readings.all_new_values(before.readings, it => it.outing_id, id => outings.has(id))
      and outings.all_changes(before.outings, (id, _, _) => {
        outings.has(id) or readings.count_by(it => it.outing, id) == 0
      })

    kept_outing = checks.keeps_rule("a reading never loses its outing", has_outing)
    proved require kept_outing

    has_sails = readings.all_new_values(
      before.readings,
      it => it.measurement.sails_id,
      id => sail_plans.has(id),
    )
      and sail_plans.all_changes(before.sail_plans, (id, _, _) => {
        sail_plans.has(id) or readings.count_by(it => it.sails, id) == 0
      })

    kept_sails = checks.keeps_rule("a reading never loses its sails", has_sails)
    proved require kept_sails

    has_own_minute = readings.all_changes(before.readings, (id, was, now) => {
      origin = now?.origin else return true
      was?.origin == origin
        or readings
          .all_with_key(it => it.minute, (origin.day, origin.minute))
          .keys()
          .all(it => it == id)
    })

    kept_minute = checks.keeps_rule("no minute has two readings from logs", has_own_minute)
    proved require kept_minute

    has_reading = questions.all_changes(
      before.questions,
      (key, _, now) => now is none or readings.has(key.0),
    )
      and readings.all_changes(
        before.readings,
        (id, _, _) => readings.has(id) or questions.count_under(id) == 0,
      )
    kept_reading = checks.keeps_rule("a question goes when its reading does", has_reading)
    proved require kept_reading
  }
}
