import ./polar { MedianSpeed, Pool }

fn point(sails_id: Str, angle: Angle, speed: MedianSpeed, reading_count: Int = 3) -> Point {
  pool = Pool { sails_id, band: :moderate, round_angle: grid.nearest(angle) }
  Point { pool, sailed_angle: angle, speed, reading_count }
}

fn best_of(points: [Point], goal: Goal, band: Band = :moderate) -> Point? {
  best(Map.of(points, it => (it.pool, it)), band, ["jib", "genoa"], goal)
}

test "progress is the speed times the angle's cosine" {
  expect toward(point("jib", 60, 6.0), :upwind) == 3.0
  expect toward(point("jib", 45, 5.0), :upwind) == 3.54
  expect toward(point("jib", 90, 7.0), :upwind) == 0
  expect toward(point("jib", 150, 6.0), :downwind) == 5.2
  expect toward(point("jib", 180, 5.0), :upwind) == -5.0
}

test "the best heading needn't be the closest or the fastest" {
  points = [point("jib", 35, 4.0), point("genoa", 45, 5.2), point("jib", 60, 6.5)]
  expect best_of(points, :upwind) == points[1]

  running = [point("jib", 120, 7.0), point("jib", 150, 6.0), point("jib", 180, 5.0)]
  expect best_of(running, :downwind) == running[1]
}

test "nothing is recommended if no point leads that way" {
  expect best_of([], each(:upwind, :downwind)) is none
  expect best_of([point("jib", each(0, 25, 29, 81, 89, 90, 100), 6.0)], :upwind) is none
  expect best_of([point("jib", each(45, 90, 110, 119), 6.0)], :downwind) is none
}

test "points in another band, or for other sails, aren't recommended" {
  expect best_of([point("jib", 45, 5.0)], :upwind, band: :fresh) is none
  expect best_of([point("torn", 45, 5.0)], :upwind) is none
}

test "a tie goes to the point with more readings" {
  (few, many) = (point("jib", 45, 5.0), point("genoa", 45, 5.0, reading_count: 9))
  expect best_of([few, many], :upwind) == many and best_of([many, few], :upwind) == many
}

test "a lead of a hundred-thousandth of a knot is enough" {
  (better, worse) = (point("jib", 55, 11.65), point("jib", 45, 9.45, reading_count: 9))
  expect best_of([worse, better], :upwind) == better
}

// The proofs take each cosine to the nearest billionth. This tries every point that could be
// recommended, since a median is a multiple of 0.05 knots.
test "rounding the cosines never changes which point is better, or the figure that's shown" {
  goal = each(Goal.upwind, :downwind)
  var ranked = List<(Int, F64)>()
  for angle in 0..=180 {
    if goal_at(angle) != goal { continue }
    for hundredths in 10..=3_000 by 5 {
      candidate = point("jib", angle, FineKnots.units(hundredths))
      unrounded = F64(hundredths) * F64(angle).to_radians().cos().abs()
      expect (F64(toward(candidate, goal).units) - unrounded).abs() <= 0.5 + 1e-9
      ranked.push((exact(candidate, goal), unrounded))
    }
  }

  ranked.sort_by(it => it.0)
  for i in 1..ranked.size {
    (worse, better) = (ranked[i - 1], ranked[i])
    expect if worse.0 == better.0 { (better.1 - worse.1).abs() < 1e-9 } else { better.1 > worse.1 }
  }
}
