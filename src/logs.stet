// The readings that are made from the instruments' logs. A log isn't saved itself, and lasts only
// as long as some reading names it.
import calls
import time { Date }
import server/backend { Tx, User }
import ../share/log_file { Log }
import ../share/log_plan { Steps }
import ../share/minutes { Minute }
import ./access { Sailor }
import ./readings
import ./state { Origin, State }

pub type LogFile = calls.Upload<log_file.max_bytes>

// The minutes of a day that have a reading from any log, in any outing.
export query minutes_in(user: User, db: State, day: Date) -> List<Minute> {
  sailor = access.aboard(user)
  List.filled_by(minutes.per_day, i => Minute(i)).filter(it => access.is_in(db, sailor, day, it))
}

// `day` is the outing's date as it was shown. Returns how many readings were made.
export mutation save(
  user: User,
  edit db: State,
  edit tx: Tx,
  outing_id: Text,
  day: Date,
  file: LogFile,
  steps: Steps,
) -> Int {
  sailor = access.aboard(user)
  (_, outing) = access.outing(db, sailor, outing_id)

  // A file may cover several days, and the sails were given for just this one.
  if outing.date != day {
    fail calls.invalid("The outing's date has changed. Look at the log again.")
  }

  for step in steps {
    if step.sails_id is some(id) { readings.check_sails_are_in_use(db, sailor, id) }
  }

  log = log_file.read(file.bytes, day) catch refusal { fail calls.invalid(refusal.reason) }
  add_readings(edit db, edit tx, sailor, outing_id, day, log, steps)
}

fn add_readings(
  edit db: State,
  edit tx: Tx,
  sailor: Sailor,
  outing_id: Str,
  day: Date,
  log: Log,
  steps: Steps,
) -> Int {
  log_id = tx.new_id()
  var count = 0
  for minute in 0..minutes.per_day {
    is_in = access.is_in(db, sailor, day, minute)
    :reading(measurement) = log_plan.outcome(log, steps, minute, is_in) else continue
    db.readings.insert(tx.new_id(), state.Reading {
      outing_id,
      author_id: sailor.id,
      logged_at: tx.now,
      measurement,
      origin: Origin { log_id, day, minute },
    })

    count += 1
  }

  count
}
