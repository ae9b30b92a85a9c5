import random
import ./sample_logs { june_first, two_pm, usual_columns }

test "two steps can't start at the same minute" {
  (jib, motor) = (Step { from: two_pm, sails_id: "jib" }, Step { from: two_pm, sails_id: none })
  expect Steps.of([jib, Step { ..jib, from: 0 }, motor]) is none
}

test "a step lasts from its minute until the next step's, in whatever order they're given" {
  steps = [
    Step { from: 6, sails_id: "genoa" },
    Step { from: 1, sails_id: "jib" },
    Step { from: 4, sails_id: none },
  ]
  expect [0, 1, 3, 4, 5, 6, 1_439].map(minute => sails_at(steps, minute) else "motor")
    == ["motor", "jib", "jib", "motor", "motor", "genoa", "genoa"]
}

test "a minute with rows is left out by the first reason that fits" {
  log = log_file.read("{usual_columns}2026-06-01 14:00:00,5,12,45", june_first)
  jib: Steps = [Step { from: 0, sails_id: "jib" }]
  expect outcome(log, [], two_pm, is_in: true) == :not_sailing
  expect outcome(log, jib, two_pm, is_in: true) == :already_in
  expect outcome(log, jib, two_pm, is_in: false) == :unsteady
  expect outcome(log, [], two_pm + 1, is_in: true) == :no_rows
}

// ## A plain model of a log's minute, which calls none of the code that it checks

// A line of a file. Its speed and wind count in hundredths of a knot, and its angle in tenths of a
// degree.
data Line { second: Int, speed: Int, wind: Int, angle: Int }

fn Line.text(self) -> Text {
  (speed, wind) = ((F64(@speed) / 100.0).to_fixed(2), (F64(@wind) / 100.0).to_fixed(2))
  "2026-06-01 14:00:{@second.zero_pad(2)},{speed},{wind},{(F64(@angle) / 10.0).to_fixed(1)}\n"
}

fn nearest(figure: F64) -> Int { figure.round().to_int_clamped() }

fn Line.rounded(self) -> Line {
  [speed, wind, angle] = [@speed, @wind, @angle].map(it => nearest(F64(it) / 10.0)) else never
  Line { second: @second, speed, wind, angle }
}

fn apart(one: Int, other: Int) -> Int {
  nearest(F64(one - other).to_radians().cos().acos().to_degrees())
}

fn Line.is_port(self) -> Bool { @angle < 0 or 180 < @angle < 360 }

fn middle(values: [Int]) -> Int {
  in_order = values.sorted()
  nearest(F64(in_order[values.size / 2] + in_order.reversed()[values.size / 2]) / 2.0)
}

// The reading's speed, wind and angle and whether it's on port, or none if there's no reading.
fn modeled(lines: [Line]) -> (Int, Int, Int, Bool)? {
  rows = lines
    .filter(it => it.second < 60)
    .map(it => it.rounded())
    .filter(it => 1 <= it.speed <= 300 and 1 <= it.wind <= 700 and -180 <= it.angle <= 360)
  if Set.of(rows.map(it => it.second / 15)).size < 4 { return none }
  for one in rows {
    for other in rows {
      if one.speed - other.speed > 10 or one.wind - other.wind > 40 { return none }
      if apart(one.angle, other.angle) > 15 { return none }
    }
  }

  first_second = try rows.map(it => it.second).min()
  (
    middle(rows.map(it => it.speed)),
    middle(rows.map(it => it.wind)),
    middle(rows.map(it => apart(it.angle, 0))),
    rows.all(it => it.second > first_second or it.is_port()),
  )
}

// These wander by about as much as a steady minute may, around the places where a rule changes.
fn invent_minute(edit rng: random.Rng) -> List<Line> {
  (speed, wind) = ([0, 500, 2_900][rng.below(3)], [0, 1_200, 6_600][rng.below(3)])
  angle = [-1_850, -500, -90, 400, 1_710, 3_470][rng.below(6)]
  var lines = List.filled_by(4 + rng.below(8), i => Line {
    second: i % 4 * 15 + rng.below(3) * 7 + rng.below(2),
    speed: speed + rng.below(118),
    wind: wind + rng.below(450),
    angle: angle + rng.below(175),
  })

  rng.shuffle(edit lines)
  lines
}

test "a file's minute makes the reading that a plain model does" {
  var rng = random.new(each(0..4)), steady_count = 0
  for _ in 0..150 {
    lines = invent_minute(edit rng)
    log = log_file.read(usual_columns + lines.map(it => it.text()).join(""), june_first)
    made = match outcome(log, [Step { from: two_pm, sails_id: "jib" }], two_pm, is_in: false) {
      :reading(it) => some((it.speed.units, it.wind.units, Int(it.angle), it.side is :port))
      else => none
    }

    expect made == modeled(lines)
    if made is not none { steady_count += 1 }
  }

  // Otherwise the test would be trying just one of the answers.
  expect 30 < steady_count < 120
}
