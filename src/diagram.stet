// The shared curve for each band of wind, and what it recommends.
import fields
import server/backend { User }
import ../share/grid { Angle, Band }
import ./access
import ./logbook { Entry, Logbook }
import ./polar { Cell, FineKnots, MedianSpeed, Point }
import ./progress
import ./sails { Sails }
import ./state { State }

// A point as it's shown. `progress` is toward the wind, and so is negative when sailing away.
pub data Plotted {
  sails: Sails,
  band: Band,
  angle: Angle,
  speed: MedianSpeed,
  progress: FineKnots,
  reading_count: Int,
}

pub Plotted is fields.Fields

// A place where a few more readings would make a point.
pub data Gap { sails: Sails, angle: Angle, readings_needed: Int, is_beside_best: Bool }

// `runners_up` has the best upwind point for each of the other sails, with the better ones first.
pub data Diagram {
  key band: Band,
  points: List<Plotted>,
  upwind: Plotted?,
  downwind: Plotted?,
  runners_up: List<Plotted>,
  gaps: List<Gap>,
}

// Gives a diagram for every band, from the lightest wind to the strongest.
export query all(user: User, db: State) -> List<Diagram> {
  book = logbook.read(db, access.aboard(user))
  Band.all.map(band => Diagram(book, band))
}

// `entries` has the slowest reading first, so that one which is out of line is easy to spot.
pub data PointReport { sails: Sails, point: Plotted?, entries: List<Entry> }

export query point_report(
  user: User,
  db: State,
  band: Band,
  sails_id: Text,
  angle: Angle,
) -> PointReport {
  (book, cell) = (logbook.read(db, access.aboard(user)), Cell { sails_id, band, angle })
  PointReport {
    sails: sails.find(book.sails, sails_id),
    point: book.curve.get(cell).map(it => Plotted(book, it)),
    entries: book.entries.filter(it => it.cell == cell).sorted_by(it => it.speed),
  }
}

fn Diagram.new(book: Logbook, band: Band) -> Diagram {
  in_use = book.sails.filter(it => not it.is_retired).map(it => it.id)
  upwind = progress.best(book.curve, band, in_use, :upwind)
  runners_up = in_use
    .filter(id => id != upwind?.cell.sails_id)
    .filter_map(id => progress.best(book.curve, band, [id], :upwind))

  Diagram {
    band,
    points: points(book, band, in_use),
    upwind: upwind.map(it => Plotted(book, it)),
    downwind: progress.best(book.curve, band, in_use, :downwind).map(it => Plotted(book, it)),
    runners_up: runners_up.map(it => Plotted(book, it)).sorted_by(it => -it.progress.units),
    gaps: gaps(book, band, upwind),
  }
}

fn Plotted.new(book: Logbook, point: Point) -> Plotted {
  Plotted {
    sails: sails.find(book.sails, point.cell.sails_id),
    band: point.cell.band,
    angle: point.cell.angle,
    speed: point.speed,
    progress: progress.toward(point, :upwind),
    reading_count: point.reading_count,
  }
}

// A band's points for the given sails, in order of angle.
pub fn points(book: Logbook, band: Band, sails_ids: [Text]) -> List<Plotted> {
  book.curve.values()
    .filter(it => it.cell.band == band and sails_ids.has(it.cell.sails_id))
    .map(it => Plotted(book, it))
    .sorted_by(it => (it.angle, it.sails.color))
}

const most_gaps = 4

// A missing angle beside the best one comes first, since it might turn out to be better. Then come
// those that need the fewest readings.
fn gaps(book: Logbook, band: Band, best: Point?) -> List<Gap> {
  entries = book.entries.filter(it => it.cell.band == band and not it.sails.is_retired)
  var speeds = polar.pool(logbook.samples(entries))
  beside_best = if best is some(point) { upwind_neighbors(point.cell) } else { [] }
  for cell in beside_best {
    if not speeds.has(cell) { speeds[cell] = [] }
  }

  var found = speeds.map((cell, logged) => Gap {
    sails: sails.find(book.sails, cell.sails_id),
    angle: cell.angle,
    readings_needed: grid.least_readings - logged.size,
    is_beside_best: beside_best.has(cell),
  })

  found.retain(it => it.readings_needed > 0)
  found.sort_by(it => (not it.is_beside_best, it.readings_needed, it.angle))
  found.truncate(most_gaps)
  found
}

fn upwind_neighbors(cell: Cell) -> List<Cell> {
  [grid.closer(cell.angle), grid.wider(cell.angle)]
    .filter_map(angle => Cell { ..cell, angle: try angle })
    .filter(it => progress.goal_at(it.angle) == :upwind)
}
