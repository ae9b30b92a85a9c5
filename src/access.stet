// Who may see and do what. Queries and mutations get their rows from these functions, and don't
// test the user themselves.
import calls
import time { Date }
import server/backend { Staff, User }
import server/private_rows { Private }
import ../share/minutes { Minute }
import ./roles { Role }
import ./state { Outing, Question, Reading, SailPlan, State }

// A caller who is aboard. Only `aboard` makes one, and every function that gives rows takes one.
pub check Sailor { pub readonly id: Text, is_owner: Bool }

pub fn aboard(user: User) -> Sailor {
  claim succeeds == (user.role >= Role.crew.rank())
  claim if succeeds {
    result.id == user.id and result.is_owner == (user.role >= Role.owner.rank())
  }

  if user.role < Role.crew.rank() {
    fail calls.forbidden("You aren't aboard yet. Ask the boat's owner to let you aboard.")
  }

  Sailor { id: user.id, is_owner: user.role >= Role.owner.rank() }
}

pub fn as_owner(owner: Staff) -> Sailor { aboard(User.of_staff(owner)) }

// Everyone aboard may read every private row, and this is the only way into one (main.stet).
pub fn open<T: Copy>(_sailor: Sailor, stored: Private<T>) -> T {
  stored.read(private_rows.read_as(stored.owner)) else never
}

// ## Sails

pub fn Sailor.may_list_sails(self) -> Bool { @is_owner }

pub fn sails_are_gone() -> calls.CallError { calls.not_found("Those sails are no longer listed.") }

pub fn sail_plan(db: State, _sailor: Sailor, id: Str) -> SailPlan {
  db.sail_plans.get(id) else fail sails_are_gone()
}

// The sail plans with their ids, in the order that they were listed.
pub fn sail_plans(db: State, _sailor: Sailor) -> List<(Text, SailPlan)> {
  db.sail_plans.all().to_list()
}

// ## Outings

pub fn Sailor.may_change_outing(self, starter_id: Str) -> Bool { @is_owner or @id == starter_id }

pub fn outings(db: State, sailor: Sailor) -> Map<Text, Outing> {
  Map.of(db.outings.all().to_list(), ((id, stored)) => (id, open(sailor, stored)))
}

// Returns the id of whoever started the outing, and the outing.
pub fn outing(db: State, sailor: Sailor, id: Str) -> (Text, Outing) {
  stored = db.outings.get(id) else fail calls.not_found("That outing has been deleted.")
  (stored.owner, open(sailor, stored))
}

pub fn outing_to_change(db: State, sailor: Sailor, id: Str) -> (Text, Outing) {
  (starter_id, saved) = outing(db, sailor, id)
  if not sailor.may_change_outing(starter_id) {
    fail calls.forbidden("Only whoever started an outing, or the owner, can change it.")
  }

  (starter_id, saved)
}

// ## Readings

pub fn Sailor.is_author_of(self, saved: Reading) -> Bool { saved.author_id == @id }

// The readings' ids, in the order that they were logged. There may be too many to copy the rows.
pub fn reading_ids(db: State, _sailor: Sailor) -> List<Text> {
  claim result == db.readings.entries().map(it => it.0)

  db.readings.all().keys()
}

pub fn outing_readings(db: State, _sailor: Sailor, outing_id: Str) -> List<(Text, Reading)> {
  spec expected = db.readings.entries().filter(it => it.1.outing_id == outing_id)
  claim result == expected

  found = db.readings.all_with_key(it => it.outing, outing_id).to_list()
  prove every (id, saved) in found {
    db.readings.row(id) == saved and saved.outing_id == outing_id
  }

  prove every id: Text {
    if db.readings.row(id)?.outing_id == outing_id { found.any(it => it.0 == id) }
  }

  proof same_members_sorted(found, expected, (a, b) => a.0 < b.0)
  found
}

pub fn reading(db: State, _sailor: Sailor, id: Str) -> Reading {
  db.readings.get(id) else fail calls.not_found("That reading has been deleted.")
}

pub fn own_reading(db: State, sailor: Sailor, id: Str) -> Reading {
  claim succeeds == (db.readings.row(id)?.author_id == sailor.id)

  saved = reading(db, sailor, id)
  if not sailor.is_author_of(saved) {
    fail calls.forbidden("Only the person who logged a reading can change it.")
  }

  saved
}

pub fn latest_typed_reading(db: State, sailor: Sailor) -> (Text, Reading)? {
  for row in db.readings.all().reversed() {
    saved = row.value()
    if sailor.is_author_of(saved) and saved.origin is none { return (row.key(), saved) }
  }

  none
}

// ## Logs

pub spec fn is_for(saved: Reading?, day: Date, minute: Int) -> Bool {
  saved?.origin is some(origin) and origin.day == day and origin.minute == minute
}

pub spec fn has_minute(db: State, day: Date, minute: Int) -> Bool {
  any id: Text { is_for(db.readings.row(id), day, minute) }
}

// Whether this minute has a reading from any log.
pub fn is_in(db: State, _sailor: Sailor, day: Date, minute: Minute) -> Bool {
  claim result == has_minute(db, day, minute)

  db.readings.count_by(it => it.minute, (day, minute)) > 0
}

// The readings that a log still has, with their ids.
pub fn own_log(db: State, sailor: Sailor, log_id: Str) -> List<(Text, Reading)> {
  remaining = db.readings.all_with_key(it => it.log, log_id).to_list()
  if remaining.is_empty() { fail calls.not_found("That log has no readings left.") }
  if not remaining.all(((_, saved)) => sailor.is_author_of(saved)) {
    fail calls.forbidden("Only the person who brought a log can take it back.")
  }

  remaining
}

// ## Questions

// The ids of the reading and of the asker, for each open question.
pub fn question_keys(db: State, _sailor: Sailor) -> List<(Text, Text)> { db.questions.all().keys() }

pub spec fn has_open_question(db: State, reading_id: Str) -> Bool {
  any (key, _) in db.questions.entries() { key.0 == reading_id }
}

// The ids of those who have an open question about this reading.
pub fn askers(db: State, _sailor: Sailor, reading_id: Str) -> List<Text> {
  claim result.is_empty() == not has_open_question(db, reading_id)

  db.questions.all().under(reading_id).keys().map(key => key.1)
}

pub fn is_questioned(db: State, sailor: Sailor, reading_id: Str) -> Bool {
  claim result == has_open_question(db, reading_id)

  not askers(db, sailor, reading_id).is_empty()
}

pub fn question(db: State, _sailor: Sailor, reading_id: Str, asker_id: Str) -> Question {
  db.questions.get((reading_id, asker_id))
    else fail calls.not_found("That question has been closed.")
}

pub fn question_to_answer(db: State, sailor: Sailor, reading_id: Str, asker_id: Str) -> Question {
  if not sailor.is_author_of(reading(db, sailor, reading_id)) {
    fail calls.forbidden("Only the person who logged a reading can reply about it.")
  }

  question(db, sailor, reading_id, asker_id)
}

// Returns why the sailor may not close this asker's question about a reading, or none if they may.
pub fn Sailor.closing_refusal(self, asker_id: Str, about: Reading) -> Str? {
  closing_rules(is_asker: asker_id == @id, is_author: @is_author_of(about), is_owner: @is_owner)
}

// The first row that matches wins.
table closing_rules(is_asker: Bool, is_author: Bool, is_owner: Bool) -> Str? {
  true | _    | _    => none
  _    | true | _    => "You can't close someone's question about your own reading."
  _    | _    | true => none
  _    | _    | _    => "Only whoever asked a question, or the owner, can close it."
}

pub fn check_may_close(db: State, sailor: Sailor, reading_id: Str, asker_id: Str) {
  if sailor.closing_refusal(asker_id, reading(db, sailor, reading_id)) is some(reason) {
    fail calls.forbidden(reason)
  }
}
