// Finds the points that make the best progress toward the wind, or away from it. Sailors call that
// progress the velocity made good.
import ../share/grid { Angle, Band }
import ./polar { Curve, FineKnots, Point }

pub type Goal = upwind | downwind

// Cosines are whole millionths, so that progress can be compared exactly.
const one = 1_000_000

const cosines: List<Int> =
  List.filled_by(181, angle => (F64(angle).to_radians().cos() * F64(one)).round().to_int_clamped())

fn cosine(angle: Angle) -> Int {
  claim (result > 0) == (angle < 90) and (result < 0) == (angle > 90)

  cosines[angle]
}

// The speed times the angle's cosine, in millionths of a hundredth of a knot.
fn exact(point: Point, goal: Goal) -> Int {
  upwind = point.speed.units * cosine(point.cell.angle)
  if goal is :upwind { upwind } else { -upwind }
}

// The knots that a point makes toward the goal. It's negative if the boat is sailing away from it.
pub fn toward(point: Point, goal: Goal) -> FineKnots {
  FineKnots.units(exact(point, goal)).div(one, :half_up)
}

// If only a reach had been measured, it would otherwise be called the best way downwind.
const least_downwind_angle = 120

// The goal that an angle can be recommended for, if there is one.
pub fn goal_at(angle: Angle) -> Goal? {
  claim (result == :upwind) == (30 <= angle < 90)
  claim (result == :downwind) == (angle >= 120)

  if grid.closest_heading <= angle < 90 { return :upwind }
  if angle >= least_downwind_angle { :downwind } else { none }
}

// Returns the point to recommend in a band, out of those for the given sails.
pub fn best(curve: Curve, band: Band, sails_ids: [Text], goal: Goal) -> Point? {
  claim if result is some(chosen) {
    curve.values().has(chosen) and is_choice(chosen, band, sails_ids, goal)
  }

  claim every point in curve.values() {
    if is_choice(point, band, sails_ids, goal) {
      result is some(chosen) and exact(chosen, goal) >= exact(point, goal)
    }
  }

  // Nobody is told to steer a course that gets them nowhere.
  claim if result is some(chosen) { exact(chosen, goal) > 0 and chosen.cell.angle >= 30 }

  curve.values()
    .filter(point => point.cell.band == band and sails_ids.has(point.cell.sails_id))
    .filter(point => goal_at(point.cell.angle) == goal)
    .max_by(point => (exact(point, goal), point.reading_count))
}

spec fn is_choice(point: Point, band: Band, sails_ids: [Text], goal: Goal) -> Bool {
  cell = point.cell
  leads_there = if goal is :upwind { 30 <= cell.angle < 90 } else { cell.angle >= 120 }
  cell.band == band and sails_ids.has(cell.sails_id) and leads_there
}
