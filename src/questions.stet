// Doubts about readings. A reading stays out of the diagram for as long as it has any.
import calls { Seen }
import server/backend { Tx, User }
import server/private_rows { Private }
import ../share/measurement { Measurement }
import ./access { Sailor }
import ./account
import ./readings { Reading }
import ./sails { Sails }
import ./state { State }

pub type Remark = state.Remark

// All that someone goes by when they close a question or reply to it.
pub data Question {
  reading: Reading,
  asker_id: Text,
  reason: Remark,
  asked_at: Moment,
  reply: Remark?,
}

// `was` is what the reading said when it was questioned, if it has been corrected since.
pub data ListedQuestion {
  question: Question,
  asker: Text,
  author: Text,
  was: Measurement?,
  is_mine: Bool,
  may_close: Bool,
  may_reply: Bool,
}

fn shown(db: State, sailor: Sailor, reading_id: Str, asker_id: Str) -> Question {
  reading = Reading(reading_id, access.reading(db, sailor, reading_id))
  saved = access.question(db, sailor, reading_id, asker_id)
  Question {
    reading,
    asker_id,
    reason: access.open(sailor, saved.reason),
    asked_at: saved.asked_at,
    reply: saved.reply.map(it => access.open(sailor, it)),
  }
}

fn listed(db: State, sailor: Sailor, reading_id: Str, asker_id: Str) -> ListedQuestion {
  reading = access.reading(db, sailor, reading_id)
  saved = access.question(db, sailor, reading_id, asker_id)
  ListedQuestion {
    question: shown(db, sailor, reading_id, asker_id),
    asker: account.name_of(db, asker_id),
    author: account.name_of(db, reading.author_id),
    was: if saved.measurement != reading.measurement { saved.measurement } else { none },
    is_mine: asker_id == sailor.id,
    may_close: sailor.closing_refusal(asker_id, reading) is none,
    may_reply: sailor.is_author_of(reading),
  }
}

// Gives the oldest questions first.
export query about(user: User, db: State, reading_id: Text) -> List<ListedQuestion> {
  sailor = access.aboard(user)
  access.askers(db, sailor, reading_id)
    .map(asker_id => listed(db, sailor, reading_id, asker_id))
    .sorted_by(it => it.question.asked_at)
}

pub data OpenQuestion { listed: ListedQuestion, sails: Sails, outing_title: Text, is_my_turn: Bool }

export query all(user: User, db: State) -> List<OpenQuestion> {
  open_questions(db, access.aboard(user))
}

export query waiting_count(user: User, db: State) -> Int {
  open_questions(db, access.aboard(user)).count(it => it.is_my_turn)
}

fn open_questions(db: State, sailor: Sailor) -> List<OpenQuestion> {
  access.question_keys(db, sailor)
    .map(
      ((reading_id, asker_id)) => in_context(db, sailor, listed(db, sailor, reading_id, asker_id))
    )
    .sorted_by(it => (not it.is_my_turn, it.listed.question.asked_at))
}

// A question waits for the author until they reply or correct the reading, and then for its asker.
fn in_context(db: State, sailor: Sailor, open: ListedQuestion) -> OpenQuestion {
  reading = open.question.reading
  (_, outing) = access.outing(db, sailor, reading.outing_id)
  is_answered = open.question.reply is not none or open.was is not none
  OpenQuestion {
    listed: open,
    sails: sails.find(sails.all(db, sailor), reading.measurement.sails_id),
    outing_title: outing.title,
    is_my_turn: if is_answered { open.is_mine } else { open.may_reply },
  }
}

export mutation ask(user: User, edit db: State, edit tx: Tx, seen: Seen<Reading>, reason: Remark) {
  (sailor, id) = (access.aboard(user), seen.value.id)
  reading = access.reading(db, sailor, id)
  seen.check_unchanged(Reading(id, reading))
  if access.askers(db, sailor, id).has(sailor.id) {
    fail calls.invalid("You've already questioned this reading.")
  }

  asked = state.Question {
    reason: Private(sailor.id, reason),
    asked_at: tx.now,
    measurement: reading.measurement,
  }

  db.questions.insert((id, sailor.id), asked)
}

// A second reply takes the place of the first.
export mutation reply(user: User, edit db: State, seen: Seen<Question>, text: Remark) {
  sailor = access.aboard(user)
  (reading_id, asker_id) = (seen.value.reading.id, seen.value.asker_id)
  var saved = access.question_to_answer(db, sailor, reading_id, asker_id)
  seen.check_unchanged(shown(db, sailor, reading_id, asker_id))
  saved.reply = Private(sailor.id, text)
  db.questions.put((reading_id, asker_id), saved)
}

export mutation close(user: User, edit db: State, seen: Seen<Question>) {
  sailor = access.aboard(user)
  (reading_id, asker_id) = (seen.value.reading.id, seen.value.asker_id)
  access.check_may_close(db, sailor, reading_id, asker_id)
  seen.check_unchanged(shown(db, sailor, reading_id, asker_id))
  db.questions.remove((reading_id, asker_id))
}
