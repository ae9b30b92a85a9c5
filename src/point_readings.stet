// Lists a point's readings a page at a time, since one point may have all of the boat's.
import extra/data_table { Query, ServerPage }
import extra/data_table/showing { Order, SortKey }
import extra/text_order
import ../share/measurement { BoatSpeed }
import ./access { Sailor }
import ./entries { Entry }
import ./logbook { Logbook }
import ./polar { Pool }
import ./state { Reading, State }

spec fn ids_at(saved: [(Text, Reading)], pool: Pool) -> [Text] {
  saved.filter(it => polar.pool_of(it.1.measurement) == pool).map(it => it.0)
}

spec fn is_as_saved(listed: Entry, db: State, book: Logbook) -> Bool {
  opaque

  db.readings.row(listed.id) is some(saved)
    and entries.stands_for(listed, db, listed.id, saved)
    and entries.is_compared_with(listed, book.curve)
}

pub fn page(
  db: State,
  sailor: Sailor,
  book: Logbook,
  pool: Pool,
  query: Query,
) -> ServerPage<Entry> {
  claim if succeeds { result.total == ids_at(db.readings.entries(), pool).size }
  claim if succeeds {
    result.rows.map(it => it.id) == query.page_of(in_order(db, sailor, book, pool, query.sort)).rows
  }

  claim if succeeds {
    every listed in result.rows { is_as_saved(listed, db, book) }
  }

  shown = query.page_of(in_order(db, sailor, book, pool, query.sort))
  ServerPage { rows: shown.rows.map(id => entry(db, sailor, book, id)), total: shown.total, query }
}

fn in_order(db: State, sailor: Sailor, book: Logbook, pool: Pool, sort: Str) -> List<Text> {
  claim if succeeds { is_permutation(result, ids_at(db.readings.entries(), pool)) }

  ids = slowest_first(db, sailor, pool)
  keys = data_table.read_sorts(sort).filter_map(column => SortKey {
    values: try column_values(db, sailor, book, ids, column.field),
    is_descending: column.is_descending,
  })

  positions = Order.by_each(keys, ids.size).positions
  prove is_permutation(positions.map(it => Int(it)), range_list(0, ids.size))
  prove range_list(0, ids.size).map(position => ids[position]) == ids
  positions.map(position => ids[position])
}

// This is the usual order, since it makes a reading that's out of line easy to spot.
fn slowest_first(db: State, sailor: Sailor, pool: Pool) -> List<Text> {
  claim if succeeds { is_permutation(result, ids_at(db.readings.entries(), pool)) }

  var found = List<(BoatSpeed, Text)>()
  for done, id in access.reading_ids(db, sailor) {
    invariant found.map(it => it.1) == ids_at(db.readings.entries()[..done], pool)

    logged = access.reading(db, sailor, id).measurement
    if polar.pool_of(logged) == pool { found.push((logged.speed, id)) }
  }

  found.sorted_by(it => it.0).map(it => it.1)
}

fn entry(db: State, sailor: Sailor, book: Logbook, id: Str) -> Entry {
  claim if succeeds { result.id == id and is_as_saved(result, db, book) }

  Entry(db, sailor, book, id, access.reading(db, sailor, id))
}

// A number to sort each reading by. The other columns are the same for all of a point's readings.
fn column_values(db: State, sailor: Sailor, book: Logbook, ids: [Text], field: Str) -> List<Int?>? {
  claim if succeeds and result is some(values) { values.size == ids.size }

  match field {
    "wind" => ids.map(id => some(entry(db, sailor, book, id).wind.units))
    "angle" => ids.map(id => some(Int(entry(db, sailor, book, id).angle)))
    "speed" => ids.map(id => some(entry(db, sailor, book, id).speed.units))
    "percent" => ids.map(id => entry(db, sailor, book, id).percent)
    "author" => {
      var authors = Set<Text>()
      for id in ids { authors.add(entry(db, sailor, book, id).author) }

      in_order = authors.into_list().sorted_by(it => text_order.sort_key(it))
      ids.map(id => in_order.find(entry(db, sailor, book, id).author))
    }
    else => none
  }
}
