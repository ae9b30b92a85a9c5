// Pools readings into the points of the diagram, which sailors call a polar.
import ../share/grid { Angle, Band }
import ./measurement { BoatSpeed, Measurement, Side }

// A second decimal place holds the mean of two readings exactly.
pub type FineKnots = Decimal(2)

pub type MedianSpeed = FineKnots where 0.1 <= it <= 30

// Readings in the same cell are pooled.
pub data Cell { sails_id: Text, band: Band, angle: Angle }

// All that the diagram knows about a reading.
pub data Sample { cell: Cell, speed: BoatSpeed, is_questioned: Bool }

pub data Point { cell: Cell, speed: MedianSpeed, reading_count: Int }

// The shared curve, for all the sails and bands.
pub type Curve = Map<Cell, Point>

pub fn cell_of(logged: Measurement) -> Cell {
  claim result.sails_id == logged.sails_id
  claim result.band == grid.band_of(logged.true_wind().speed)
  claim result.angle == grid.nearest(logged.true_wind().angle)

  wind = logged.true_wind()
  Cell {
    sails_id: logged.sails_id,
    band: grid.band_of(wind.speed),
    angle: grid.nearest(wind.angle),
  }
}

pub proof fn port_and_starboard_are_pooled(logged: Measurement, side: Side) {
  claim cell_of(Measurement { ..logged, side }) == cell_of(logged)
}

// The speeds that the brief says count toward a cell's point.
spec fn counted(samples: [Sample], cell: Cell) -> [BoatSpeed] {
  samples.filter(it => it.cell == cell and not it.is_questioned).map(it => it.speed)
}

pub spec fn is_curve_of(points: Curve, samples: [Sample]) -> Bool {
  (every cell: Cell { points.has(cell) == (counted(samples, cell).size >= 3) })
    and every cell, point in points {
      point.cell == cell
        and point.reading_count == counted(samples, cell).size
        and point.speed == median(counted(samples, cell))
    }
}

pub fn curve(samples: [Sample]) -> Curve {
  claim is_curve_of(result, samples)

  var points = Map<Cell, Point>()
  for cell, speeds in pool(samples) {
    if speeds.size >= grid.least_readings {
      points[cell] = Point { cell, speed: median(speeds), reading_count: speeds.size }
    }
  }

  points
}

// The unquestioned speeds in each cell that has any.
pub fn pool(samples: [Sample]) -> Map<Cell, List<BoatSpeed>> {
  claim every cell: Cell { (result.get(cell) else []) == counted(samples, cell) }

  var speeds = Map<Cell, List<BoatSpeed>>()
  for sample in samples {
    if not sample.is_questioned { speeds.get_or_insert(sample.cell, []).push(sample.speed) }
  }

  speeds
}

fn median(speeds: [BoatSpeed]) -> MedianSpeed {
  require not speeds.is_empty()

  // It's halfway between the middle two speeds, which for an odd number are the same one.
  claim any slower in speeds {
    any faster in speeds {
      has_rank(speeds, slower, (speeds.size - 1) / 2)
        and has_rank(speeds, faster, speeds.size / 2)
        and 2 * result.units == 10 * (slower.units + faster.units)
    }
  }

  // However wild a few readings are, at most half of them are on either side of the result.
  claim 2 * speeds.count(it => it.units * 10 < result.units) <= speeds.size
  claim 2 * speeds.count(it => it.units * 10 > result.units) <= speeds.size

  in_order = speeds.sorted()
  (lower, upper) = (in_order[(speeds.size - 1) / 2], in_order[speeds.size / 2])
  prove speeds.has(lower) and has_rank(speeds, lower, (speeds.size - 1) / 2)
  prove speeds.has(upper) and has_rank(speeds, upper, speeds.size / 2)
  FineKnots.units((lower.units + upper.units) * 5)
}

// Whether `speed` comes at this position, counting from 0 for the slowest.
spec fn has_rank(speeds: [BoatSpeed], speed: BoatSpeed, rank: Int) -> Bool {
  speeds.count(it => it < speed) <= rank < speeds.count(it => it <= speed)
}
