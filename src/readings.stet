// Logging a reading, and its author's changes to it.
import calls { Edit, Seen }
import time { Date }
import server/backend { Tx, User }
import ../share/measurement { Measurement, TrueWind }
import ../share/minutes { Minute }
import ./access { Sailor }
import ./account
import ./roles { Role }
import ./sails { Sails }
import ./state { State }

// A reading as someone saw it when they decided something about it.
pub data Reading { key id: Text, outing_id: Text, measurement: Measurement }

// A typed reading has no `minute`.
pub data ReadingReport {
  reading: Reading,
  true_wind: TrueWind,
  sails: Sails,
  author: Text,
  logged_at: Moment,
  minute: (Date, Minute)?,
  outing_title: Text,
  may_change: Bool,
}

pub fn Reading.new(id: Str, saved: state.Reading) -> Reading {
  Reading { id, outing_id: saved.outing_id, measurement: saved.measurement }
}

export query report(user: User, db: State, id: Text) -> ReadingReport {
  sailor = access.aboard(user)
  saved = access.reading(db, sailor, id)
  (_, outing) = access.outing(db, sailor, saved.outing_id)
  ReadingReport {
    reading: Reading(id, saved),
    true_wind: saved.measurement.true_wind(),
    sails: sails.find(sails.all(db, sailor), saved.measurement.sails_id),
    author: account.name_of(db, saved.author_id),
    logged_at: saved.logged_at,
    minute: saved.origin.map(it => (it.day, it.minute)),
    outing_title: outing.title,
    may_change: sailor.is_author_of(saved),
  }
}

// The form for the user's next reading starts from the last one that they typed.
export query my_latest(user: User, db: State) -> Reading? {
  access.latest_typed_reading(db, access.aboard(user)).map(((id, saved)) => Reading(id, saved))
}

export mutation log(
  user: User,
  edit db: State,
  edit tx: Tx,
  outing_id: Text,
  measurement: Measurement,
) -> Text {
  // The limits never turn away a reading that there's room for.
  claim succeeds
    == (user.role >= Role.crew.rank()
      and (old db).outings.row(outing_id) is not none
      and (old db).sail_plans.row(measurement.sails_id)?.is_retired == false
      and (old db).readings.size() < 300_000
      and (old db).readings.count_by(it => it.outing, outing_id) < 10_000)

  sailor = access.aboard(user)
  _ = access.outing(db, sailor, outing_id)
  check_sails_are_in_use(db, sailor, measurement.sails_id)
  check_room_for_one(db, outing_id)
  id = tx.new_id()
  db.readings.insert(id, state.Reading {
    outing_id,
    author_id: sailor.id,
    logged_at: tx.now,
    measurement,
  })

  id
}

export mutation correct(
  user: User,
  edit db: State,
  id: Text,
  change: Edit<Measurement>,
) -> Measurement {
  sailor = access.aboard(user)
  saved = access.own_reading(db, sailor, id)
  corrected = change.over(saved.measurement)

  // An old reading may keep sails that have been retired since.
  if corrected.sails_id != saved.measurement.sails_id {
    check_sails_are_in_use(db, sailor, corrected.sails_id)
  }

  db.readings.put(id, state.Reading { ..saved, measurement: corrected })
  corrected
}

export mutation delete(user: User, edit db: State, seen: Seen<Reading>) {
  (sailor, id) = (access.aboard(user), seen.value.id)
  seen.check_unchanged(Reading(id, access.own_reading(db, sailor, id)))
  remove(edit db, id)
}

// A reading's questions go with it.
pub fn remove(edit db: State, id: Str) {
  _ = db.questions.remove_range(:under(id))
  db.readings.remove(id)
}

pub fn check_sails_are_in_use(db: State, sailor: Sailor, sails_id: Str) {
  if access.sail_plan(db, sailor, sails_id).is_retired {
    // A message at the field would go unseen, since the page drops it along with the option.
    fail calls.invalid("The owner has retired those sails.")
  }
}

pub fn check_room_for_one(db: State, outing_id: Str) {
  if db.readings.size() >= state.max_readings { fail over_limit("The boat", state.max_readings) }
  if db.readings.count_by(it => it.outing, outing_id) >= state.max_outing_readings {
    fail over_limit("An outing", state.max_outing_readings)
  }
}

fn over_limit(holder: Str, limit: Int) -> calls.CallError {
  calls.invalid("{holder} can hold {limit.with_commas()} readings, and this would make more.")
}
