// The readings that are made from the instruments' logs. A log isn't saved itself, and lasts only
// as long as some reading names it.
import calls { Seen }
import time { Date }
import server/backend { Tx, User }
import ../share/log_file { Log }
import ../share/log_plan { Outcome, Steps }
import ../share/minutes { Minute }
import ./access { Sailor }
import ./account
import ./readings
import ./state { Origin, State }

pub type LogFile = calls.Upload<log_file.max_bytes>

// What's left of a log, as someone saw it when they took it back.
pub data SavedLog { key id: Text, day: Date, first: Minute, last: Minute, reading_count: Int }

pub data ListedLog { log: SavedLog, brought_by: Text, may_take_back: Bool }

fn SavedLog.new(remaining: [state.Reading]) -> SavedLog {
  origins = remaining.filter_map(it => it.origin).sorted_by(it => it.minute)
  (some(first), some(last)) = (origins.first(), origins.last()) else panic("a log has a reading")
  SavedLog {
    id: first.log_id,
    day: first.day,
    first: first.minute,
    last: last.minute,
    reading_count: origins.size,
  }
}

// Gives an outing's logs in the order that they were brought.
export query list(user: User, db: State, outing_id: Text) -> List<ListedLog> {
  sailor = access.aboard(user)
  var by_log = Map<Text, List<state.Reading>>()
  for (_, saved) in access.outing_readings(db, sailor, outing_id) {
    if saved.origin is some(origin) { by_log.get_or_insert(origin.log_id, []).push(saved) }
  }

  by_log.map((_, remaining) => ListedLog {
    log: SavedLog(remaining),
    brought_by: account.name_of(db, remaining[0].author_id),
    may_take_back: sailor.is_author_of(remaining[0]),
  })
}

// The minutes of a day that have a reading from any log, in any outing.
export query minutes_in(user: User, db: State, day: Date) -> List<Minute> {
  sailor = access.aboard(user)
  List.filled_by(minutes.per_day, i => Minute(i)).filter(it => access.is_in(db, sailor, day, it))
}

// Whether the log's readings were added, and no reading was otherwise added, changed or deleted.
spec fn is_saving_of(
  log: Log,
  steps: Steps,
  outing_id: Str,
  day: Date,
  before: State,
  after: State,
) -> Bool {
  (every minute in 0..minutes.per_day {
    if planned(log, steps, day, minute, before) is :reading(_) {
      access.has_minute(after, day, minute)
    }
  })
    and every id: Text {
      if after.readings.row(id) is some(made) and before.readings.row(id) is none {
        made.origin is some(origin)
          and made.outing_id == outing_id
          and origin.day == day
          and planned(log, steps, day, origin.minute, before) == :reading(made.measurement)
      } else {
        after.readings.row(id) == before.readings.row(id)
      }
    }
}

spec fn planned(log: Log, steps: Steps, day: Date, minute: Minute, db: State) -> Outcome {
  log_plan.outcome(log, steps, minute, access.has_minute(db, day, minute))
}

// `day` is the outing's date as it was shown. Returns how many readings were made.
export mutation save(
  user: User,
  edit db: State,
  edit tx: Tx,
  outing_id: Text,
  day: Date,
  file: LogFile,
  steps: Steps,
) -> Int {
  claim if succeeds {
    is_saving_of(log_file.read(file.bytes, day), steps, outing_id, day, before: old db, after: db)
  }

  claim if succeeds { result == db.readings.size() - (old db).readings.size() }

  sailor = access.aboard(user)
  (_, outing) = access.outing(db, sailor, outing_id)

  // A file may cover several days, and the sails were given for just this one.
  if outing.date != day {
    fail calls.invalid("The outing's date has changed. Look over the log again.")
  }

  for step in steps {
    if step.sails_id is some(id) { readings.check_sails_are_in_use(db, sailor, id) }
  }

  log = log_file.read(file.bytes, day) catch refusal { fail calls.invalid(refusal.reason) }
  add_readings(edit db, edit tx, sailor, outing_id, day, log, steps)
}

fn add_readings(
  edit db: State,
  edit tx: Tx,
  sailor: Sailor,
  outing_id: Str,
  day: Date,
  log: Log,
  steps: Steps,
) -> Int {
  claim if succeeds {
    is_saving_of(log, steps, outing_id, day, before: old db, after: db)
  }

  claim if succeeds { result == db.readings.size() - (old db).readings.size() }

  // The store's rules, that an outing keeps to its limit and no minute has two readings, rest on
  // these.
  claim identical(db, old db) or db.readings.count_by(it => it.outing, outing_id) <= 10_000
  claim every one: Text {
    if db.readings.row(one)?.origin is some(origin) and (old db).readings.row(one) is none {
      every other: Text {
        other == one or not access.is_for(db.readings.row(other), origin.day, origin.minute)
      }
    }
  }

  log_id = tx.new_id()
  var count = 0
  for minute in 0..minutes.per_day {
    is_in = access.is_in(db, sailor, day, minute)
    :reading(measurement) = log_plan.outcome(log, steps, minute, is_in) else continue

    // If this fails, the readings before it aren't saved either.
    readings.check_room_for_one(db, outing_id)
    db.readings.insert(tx.new_id(), state.Reading {
      outing_id,
      author_id: sailor.id,
      logged_at: tx.now,
      measurement,
      origin: Origin { log_id, day, minute },
    })

    count += 1
  }

  count
}

export mutation take_back(user: User, edit db: State, seen: Seen<SavedLog>) {
  claim if succeeds {
    every id: Text {
      was = (old db).readings.row(id)
      db.readings.row(id) == if was?.origin?.log_id == seen.value.id { none } else { was }
    }
  }

  remaining = access.own_log(db, access.aboard(user), seen.value.id)
  seen.check_unchanged(SavedLog(remaining.map(it => it.1)))
  ids = remaining.map(it => it.0)
  for done, id in ids {
    invariant every other: Text {
      db.readings.row(other)
        == if ids[..done].has(other) { none } else { (old db).readings.row(other) }
    }

    readings.remove(edit db, id)
  }
}
