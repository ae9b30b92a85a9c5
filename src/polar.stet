// Pools readings into the points of the diagram, which sailors call a polar.
import ../share/grid { Angle, Band }
import ../share/measurement { BoatSpeed, Measurement, Side }
import ../share/ranks { has_rank, middle_two }

// A second decimal place holds the mean of two readings exactly.
pub type FineKnots = Decimal(2)

pub type MedianSpeed = FineKnots where 0.1 <= it <= 30

// Readings with the same sails, band and nearest round angle are pooled. That angle may never have
// been sailed, so advice goes by a point's `sailed_angle`.
pub data Pool { sails_id: Text, band: Band, round_angle: Angle }

// All that the diagram knows about a reading.
pub data Sample { pool: Pool, velocity: Velocity, is_questioned: Bool }

// A reading's speed, and its angle to the true wind.
pub data Velocity { speed: BoatSpeed, angle: Angle }

// `sailed_angle` and `speed` are each the median of the pool's unquestioned readings.
pub data Point { pool: Pool, sailed_angle: Angle, speed: MedianSpeed, reading_count: Int }

// The shared curve, for all the sails and bands.
pub type Curve = Map<Pool, Point>

pub fn pool_of(logged: Measurement) -> Pool {
  claim result.sails_id == logged.sails_id
  claim result.band == grid.band_of(logged.true_wind().speed)
  claim result.round_angle == grid.nearest(logged.true_wind().angle)

  wind = logged.true_wind()
  Pool {
    sails_id: logged.sails_id,
    band: grid.band_of(wind.speed),
    round_angle: grid.nearest(wind.angle),
  }
}

pub proof fn port_and_starboard_are_pooled(logged: Measurement, side: Side) {
  claim pool_of(Measurement { ..logged, side }) == pool_of(logged)
}

// The readings that the brief says count toward a pool's point.
spec fn counted(samples: [Sample], pool: Pool) -> [Velocity] {
  samples.filter(it => it.pool == pool and not it.is_questioned).map(it => it.velocity)
}

pub spec fn is_curve_of(points: Curve, samples: [Sample]) -> Bool {
  (every pool: Pool { points.has(pool) == (counted(samples, pool).size >= 3) })
    and every pool, point in points {
      point.pool == pool and has_medians_of(point, counted(samples, pool))
    }
}

spec fn has_medians_of(point: Point, pooled: [Velocity]) -> Bool {
  opaque

  not pooled.is_empty()
    and point.reading_count == pooled.size
    and point.speed == median_speed(pooled.map(it => it.speed))
    and point.sailed_angle == median_angle(pooled.map(it => it.angle))
}

pub fn curve(samples: [Sample]) -> Curve {
  claim is_curve_of(result, samples)

  var points = Map<Pool, Point>()
  for pool, pooled in by_pool(samples) {
    if pooled.size >= grid.least_readings { points[pool] = Point(pool, pooled) }
  }

  points
}

fn Point.new(pool: Pool, pooled: [Velocity]) -> Point {
  require not pooled.is_empty()

  claim result.pool == pool and has_medians_of(result, pooled)

  Point {
    pool,
    sailed_angle: median_angle(pooled.map(it => it.angle)),
    speed: median_speed(pooled.map(it => it.speed)),
    reading_count: pooled.size,
  }
}

// A point's angle is never outside those of its own unquestioned readings.
pub proof fn angle_is_among_its_samples(points: Curve, samples: [Sample], point: Point) {
  require is_curve_of(points, samples) and points.values().has(point)

  claim samples.any(
    it => it.pool == point.pool and not it.is_questioned and it.velocity.angle <= point.sailed_angle
  )
  claim samples.any(
    it => it.pool == point.pool and not it.is_questioned and it.velocity.angle >= point.sailed_angle
  )

  prove has_medians_of(point, counted(samples, point.pool))
  prove counted(samples, point.pool).any(it => it.angle <= point.sailed_angle)
  prove counted(samples, point.pool).any(it => it.angle >= point.sailed_angle)
}

// The unquestioned readings in each pool that has any.
pub fn by_pool(samples: [Sample]) -> Map<Pool, List<Velocity>> {
  claim every pool: Pool { (result.get(pool) else []) == counted(samples, pool) }

  var pools = Map<Pool, List<Velocity>>()
  for sample in samples {
    if not sample.is_questioned { pools.get_or_insert(sample.pool, []).push(sample.velocity) }
  }

  pools
}

fn median_speed(speeds: [BoatSpeed]) -> MedianSpeed {
  require not speeds.is_empty()

  // It's halfway between the middle two speeds, which for an odd number are the same one.
  claim any slower in speeds {
    any faster in speeds {
      has_rank(speeds, slower, (speeds.size - 1) / 2)
        and has_rank(speeds, faster, speeds.size / 2)
        and 2 * result.units == 10 * (slower.units + faster.units)
    }
  }

  // However wild a few readings are, at most half of them are on either side of the result.
  claim 2 * speeds.count(it => it.units * 10 < result.units) <= speeds.size
  claim 2 * speeds.count(it => it.units * 10 > result.units) <= speeds.size

  (lower, upper) = middle_two(speeds)
  FineKnots.units((lower.units + upper.units) * 5)
}

fn median_angle(angles: [Angle]) -> Angle {
  require not angles.is_empty()

  // It's halfway between the middle two angles, and a half goes to the wider degree.
  claim any closer in angles {
    any wider in angles {
      has_rank(angles, closer, (angles.size - 1) / 2)
        and has_rank(angles, wider, angles.size / 2)
        and 0 <= 2 * result - (closer + wider) <= 1
    }
  }

  // It's never outside the angles that were sailed.
  claim angles.any(it => it <= result) and angles.any(it => it >= result)

  (lower, upper) = middle_two(angles)
  (lower + upper + 1) / 2
}
