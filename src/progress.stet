// Finds the points that make the best progress toward the wind, or away from it. Sailors call that
// progress the velocity made good.
import ../share/grid { Angle, Band }
import ./polar { Curve, FineKnots, MedianSpeed, Point }

pub type Goal = upwind | downwind

// Cosines are whole billionths, so that progress can be compared exactly.
const one = 1_000_000_000

const cosines: List<Int> =
  List.filled_by(181, angle => (F64(angle).to_radians().cos() * F64(one)).round().to_int_clamped())

fn cosine(angle: Angle) -> Int {
  claim result == cosine_by_series(angle)
  claim (result > 0) == (angle < 90) and (result < 0) == (angle > 90)
  claim result.abs() <= one

  cosines[angle]
}

// The cosine to the nearest billionth, with no floats and no table. This sums 1 - x²/2! + x⁴/4! - …
// to 15 decimal places, and the terms that it leaves out come to less than a trillionth.
spec fn cosine_by_series(degrees: Int) -> Int {
  opaque

  radians = degrees * 3_141_592_653_589_793 / 180
  (series_from(2, radians) + 500_000).floor_div(1_000_000)
}

spec fn series_from(power: Int, radians: Int) -> Int {
  require power >= 2

  unit = 1_000_000_000_000_000
  if power > 24 { return unit }
  unit - radians * radians * series_from(power + 2, radians) / (unit * unit * power * (power - 1))
}

// Progress as the brief defines it: the speed times the angle's cosine. It counts in billionths of
// a hundredth of a knot.
pub spec fn made_good(speed: MedianSpeed, angle: Angle, goal: Goal) -> Int {
  match goal {
    :upwind => speed.units * cosine_by_series(angle)
    :downwind => -(speed.units * cosine_by_series(angle))
  }
}

// The figure that points are ranked by.
fn exact(point: Point, goal: Goal) -> Int {
  claim result == made_good(point.speed, point.sailed_angle, goal)

  upwind = point.speed.units * cosine(point.sailed_angle)
  if goal is :upwind { upwind } else { -upwind }
}

// The knots that a point makes toward the goal. It's negative if the boat is sailing away from it.
pub fn toward(point: Point, goal: Goal) -> FineKnots {
  claim result.units == to_hundredths(made_good(point.speed, point.sailed_angle, goal))

  // The boat is never said to gain ground faster than it moves.
  claim result.units.abs() <= point.speed.units

  FineKnots.units(exact(point, goal)).div(one, :half_up)
}

// Rounds progress to the nearest hundredth of a knot. A half goes away from zero.
pub spec fn to_hundredths(progress: Int) -> Int {
  size = (progress.abs() + 500_000_000) / 1_000_000_000
  if progress < 0 { -size } else { size }
}

pub proof fn better_is_never_shown_as_worse(better: Point, worse: Point, goal: Goal) {
  require exact(better, goal) >= exact(worse, goal)

  claim toward(better, goal) >= toward(worse, goal)
}

// If only a reach had been measured, it would otherwise be called the best way upwind or downwind.
const widest_upwind_angle = 80
const least_downwind_angle = 120

// The goal that an angle can be recommended for, if there is one.
pub fn goal_at(angle: Angle) -> Goal? {
  claim (result == :upwind) == (30 <= angle <= 80)
  claim (result == :downwind) == (angle >= 120)

  if grid.closest_heading <= angle <= widest_upwind_angle { return :upwind }
  if angle >= least_downwind_angle { :downwind } else { none }
}

// Returns the point to recommend in a band, out of those for the given sails.
pub fn best(curve: Curve, band: Band, sails_ids: [Text], goal: Goal) -> Point? {
  claim if result is some(chosen) {
    curve.values().has(chosen) and is_choice(chosen, band, sails_ids, goal)
  }

  claim every point in curve.values() {
    if is_choice(point, band, sails_ids, goal) {
      result is some(chosen)
        and made_good(chosen.speed, chosen.sailed_angle, goal)
          >= made_good(point.speed, point.sailed_angle, goal)
    }
  }

  // A tie goes to the point with more readings.
  claim every point in curve.values() {
    if is_choice(point, band, sails_ids, goal)
        and result is some(chosen)
        and point.reading_count > chosen.reading_count {
      made_good(chosen.speed, chosen.sailed_angle, goal)
        > made_good(point.speed, point.sailed_angle, goal)
    }
  }

  // Nobody is told to steer a course that gets them nowhere.
  claim if result is some(chosen) {
    made_good(chosen.speed, chosen.sailed_angle, goal) > 0 and chosen.sailed_angle >= 30
  }

  curve.values()
    .filter(point => point.pool.band == band and sails_ids.has(point.pool.sails_id))
    .filter(point => goal_at(point.sailed_angle) == goal)
    .max_by(point => (exact(point, goal), point.reading_count))
}

// Puts points in the order in which `best` would choose them.
pub fn best_first(points: [Point], goal: Goal) -> List<Point> {
  claim is_permutation(result, points)
  claim every i in 1..result.size {
    (made_good(result[i - 1].speed, result[i - 1].sailed_angle, goal), result[i - 1].reading_count)
      >= (made_good(result[i].speed, result[i].sailed_angle, goal), result[i].reading_count)
  }

  points.sorted_by(point => (-exact(point, goal), -point.reading_count))
}

spec fn is_choice(point: Point, band: Band, sails_ids: [Text], goal: Goal) -> Bool {
  pool = point.pool
  pool.band == band and sails_ids.has(pool.sails_id) and leads_to(point.sailed_angle, goal)
}

pub spec fn leads_to(angle: Angle, goal: Goal) -> Bool {
  if goal is :upwind { 30 <= angle <= 80 } else { angle >= 120 }
}
