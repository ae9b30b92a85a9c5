// The days on which the boat went out.
import calls { Edit, Seen }
import fields
import time
import server/backend { Now, Tx, User }
import server/private_rows { Private }
import ../share/grid { Band }
import ./access { Sailor }
import ./account
import ./diagram { Plotted }
import ./entries { Entry, outing_entries }
import ./logbook { Logbook }
import ./scores { Score, is_score_of, score, sums_up }
import ./state { State }

// What a person types about an outing.
pub data Details { title: state.OutingTitle, date: time.Date, notes: state.OutingNotes = "" }

pub data Outing { key id: Text, details: Details }

pub data OutingScores { overall: Score, beating: Score, reaching: Score, running: Score }

// `entries` has the latest reading first. `curve` has the shared points for the sails that the
// outing used in each band.
pub data OutingReport {
  outing: Outing,
  started_by: Text,
  may_change: Bool,
  entries: List<Entry>,
  scores: OutingScores,
  curve: List<Plotted>,
}

pub data ListedOuting {
  id: Text,
  title: Text,
  date: time.Date,
  logged_by: Text,
  reading_count: Int,
  percent: Int?,
}

pub ListedOuting is fields.Fields

fn Details.new(saved: state.Outing) -> Details {
  Details { title: saved.title, date: saved.date, notes: saved.notes }
}

// The server doesn't know where the boat is, so it goes by the time zone that's furthest ahead.
const furthest_ahead_of_utc = 14h

fn Details.to_save(self, now: Moment) -> state.Outing {
  if @date > time.date(now + furthest_ahead_of_utc) {
    fail calls.invalid("That day hasn't come yet.", field: "date")
  }

  state.Outing { title: @title, date: @date, notes: @notes }
}

spec fn logged_in(db: State, sailor: Sailor, outing_id: Str) -> [Entry] fails calls.CallError {
  outing_entries(db, sailor, logbook.read(db, sailor), outing_id)
}

spec fn is_scored_from(row: ListedOuting, entries: [Entry]) -> Bool {
  opaque

  row.reading_count == entries.size and is_score_of(row.percent, entries)
}

// Gives the latest outings first.
export query list(user: User, db: State) -> List<ListedOuting> {
  claim if succeeds {
    every row in result {
      is_scored_from(row, logged_in(db, access.aboard(user), row.id))
    }
  }

  claim if succeeds { result.size == access.outings(db, access.aboard(user)).size }

  sailor = access.aboard(user)
  book = logbook.read(db, sailor)
  var rows = List<ListedOuting>()
  for id, saved in access.outings(db, sailor) {
    invariant every row in rows { is_scored_from(row, logged_in(db, sailor, row.id)) }

    rows.push(listed(id, saved, outing_entries(db, sailor, book, id)))
  }

  rows.sorted_by(it => it.date).reversed()
}

fn listed(id: Str, saved: state.Outing, entries: [Entry]) -> ListedOuting {
  claim result.id == id and is_scored_from(result, entries)

  ListedOuting {
    id,
    title: saved.title,
    date: saved.date,
    logged_by: Set.of(entries.map(it => it.author)).into_list().join(", "),
    reading_count: entries.size,
    percent: score(entries).percent,
  }
}

spec fn are_scores_of(scores: OutingScores, entries: [Entry]) -> Bool {
  sums_up(scores.overall, entries)
    and sums_up(scores.beating, entries.filter(it => it.pool.round_angle <= 60))
    and sums_up(scores.reaching, entries.filter(it => 60 < it.pool.round_angle < 140))
    and sums_up(scores.running, entries.filter(it => it.pool.round_angle >= 140))
}

fn OutingScores.new(entries: [Entry]) -> OutingScores {
  OutingScores {
    overall: score(entries),
    beating: score(entries.filter(it => it.pool.round_angle <= 60)),
    reaching: score(entries.filter(it => 60 < it.pool.round_angle < 140)),
    running: score(entries.filter(it => it.pool.round_angle >= 140)),
  }
}

export query report(user: User, db: State, id: Text) -> OutingReport {
  claim if succeeds {
    result.entries == logged_in(db, access.aboard(user), id).reversed()
  }

  claim if succeeds { are_scores_of(result.scores, result.entries) }

  sailor = access.aboard(user)
  (starter_id, saved) = access.outing(db, sailor, id)
  book = logbook.read(db, sailor)
  entries = outing_entries(db, sailor, book, id).reversed()
  OutingReport {
    outing: Outing { id, details: Details(saved) },
    started_by: account.name_of(db, starter_id),
    may_change: sailor.may_change_outing(starter_id),
    scores: OutingScores(entries),
    curve: Band.all.flat_map(band => curve_to_compare(book, entries, band)),
    entries,
  }
}

fn curve_to_compare(book: Logbook, entries: [Entry], band: Band) -> List<Plotted> {
  diagram.points(book, band, entries.filter(it => it.pool.band == band).map(it => it.sails.id))
}

export mutation start(user: User, now: Now, edit db: State, edit tx: Tx, details: Details) -> Text {
  (sailor, id) = (access.aboard(user), tx.new_id())
  db.outings.insert(id, Private(sailor.id, details.to_save(now)))
  id
}

export mutation update(
  user: User,
  now: Now,
  edit db: State,
  id: Text,
  change: Edit<Details>,
) -> Details {
  (starter_id, saved) = access.outing_to_change(db, access.aboard(user), id)
  details = change.over(Details(saved))
  db.outings.put(id, Private(starter_id, details.to_save(now)))
  details
}

export mutation delete(user: User, edit db: State, seen: Seen<Outing>) {
  id = seen.value.id
  (_, saved) = access.outing_to_change(db, access.aboard(user), id)
  seen.check_unchanged(Outing { id, details: Details(saved) })
  if db.readings.count_by(it => it.outing, id) > 0 {
    fail calls.invalid("This outing has readings, so it can't be deleted.")
  }

  db.outings.remove(id)
}
