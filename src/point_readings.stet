// Lists a point's readings a page at a time, since one point may have all of the boat's.
import extra/data_table/showing { Order, SortKey }
import extra/text_order
import ../share/measurement { BoatSpeed, Measurement }
import ../share/paging { Page, PageRequest }
import ../share/reading_columns { Column }
import ./access { Sailor }
import ./account
import ./entries { Entry }
import ./logbook { Logbook }
import ./polar { Pool }
import ./state { Reading, State }

spec fn ids_at(saved: [(Text, Reading)], pool: Pool) -> [Text] {
  saved.filter(it => polar.pool_of(it.1.measurement) == pool).map(it => it.0)
}

spec fn is_as_saved(listed: Entry, db: State, book: Logbook) -> Bool {
  opaque

  db.readings.row(listed.id) is some(saved)
    and entries.stands_for(listed, db, listed.id, saved)
    and entries.is_compared_with(listed, book.curve)
}

pub fn page(
  db: State,
  sailor: Sailor,
  book: Logbook,
  pool: Pool,
  request: PageRequest,
) -> Page<Entry> {
  claim if succeeds { result.total == ids_at(db.readings.entries(), pool).size }
  claim if succeeds {
    result.rows.map(it => it.id) == request.cut_from(in_order(db, sailor, book, pool, request))
  }

  claim if succeeds {
    every listed in result.rows { is_as_saved(listed, db, book) }
  }

  ids = in_order(db, sailor, book, pool, request)
  Page {
    rows: request.cut_from(ids).map(id => entry(db, sailor, book, id)),
    total: ids.size,
    request,
  }
}

fn entry(db: State, sailor: Sailor, book: Logbook, id: Str) -> Entry {
  claim if succeeds { result.id == id and is_as_saved(result, db, book) }

  Entry(db, sailor, book, id, access.reading(db, sailor, id))
}

// ## Their order

fn in_order(
  db: State,
  sailor: Sailor,
  book: Logbook,
  pool: Pool,
  request: PageRequest,
) -> List<Text> {
  claim if succeeds { is_permutation(result, ids_at(db.readings.entries(), pool)) }

  ids = slowest_first(db, sailor, pool)
  keys = request.sorts().filter_map(by => SortKey {
    values: try column_values(db, sailor, book, pool, ids, try Column.for_field(by.field)),
    is_descending: by.is_descending,
  })

  // allow(slow-guard): it compares one size for each column.
  positions = Order.by_each(keys, ids.size).positions
  prove is_permutation(positions.map(it => Int(it)), range_list(0, ids.size))
  prove range_list(0, ids.size).map(position => ids[position]) == ids
  positions.map(position => ids[position])
}

// This is the usual order, since it makes a reading that's out of line easy to spot.
fn slowest_first(db: State, sailor: Sailor, pool: Pool) -> List<Text> {
  claim if succeeds { is_permutation(result, ids_at(db.readings.entries(), pool)) }

  var found = List<(BoatSpeed, Text)>()
  for done, id in access.reading_ids(db, sailor) {
    invariant found.map(it => it.1) == ids_at(db.readings.entries()[..done], pool)

    logged = measurement_of(db, sailor, id)
    if polar.pool_of(logged) == pool { found.push((logged.speed, id)) }
  }

  found.sorted_by(it => it.0).map(it => it.1)
}

// A number to sort each reading by, or none if the column makes no difference to their order.
fn column_values(
  db: State,
  sailor: Sailor,
  book: Logbook,
  pool: Pool,
  ids: [Text],
  column: Column,
) -> List<Int?>? {
  claim if succeeds and result is some(values) { values.size == ids.size }

  match column {
    :wind => ids.map(id => some(measurement_of(db, sailor, id).true_wind().speed.units))
    :angle => ids.map(id => some(Int(measurement_of(db, sailor, id).true_wind().angle)))
    :speed => ids.map(id => some(measurement_of(db, sailor, id).speed.units))
    :percent => {
      curve_speed = book.curve.get(pool)?.speed
      ids.map(
        id => entries.percent_of_curve(
          measurement_of(db, sailor, id).speed,
          curve_speed,
          is_questioned: access.is_questioned(db, sailor, id),
        )
      )
    }
    :author => ranks_by_name(db, ids.map(id => access.reading(db, sailor, id).author_id))

    // A point's readings all have the same sails and curve, and its table has no minutes.
    :sails | :curve_speed | :minute => none
  }
}

fn measurement_of(db: State, sailor: Sailor, id: Str) -> Measurement {
  access.reading(db, sailor, id).measurement
}

// Where each person's name comes among these people's. Two with the same name tie.
fn ranks_by_name(db: State, user_ids: [Text]) -> List<Int?> {
  names = Set.of(user_ids)
    .into_list()
    .map(id => account.name_of(db, id))
    .sorted_by(name => text_order.sort_key(name))
  user_ids.map(id => names.find(account.name_of(db, id)))
}
