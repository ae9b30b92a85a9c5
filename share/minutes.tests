import ./sample_logs { showing }

const plain = Figures { speed: 5.0, wind: 12, angle: 45, side: :starboard }

fn row_at(second: Int, figures: Figures = plain) -> Row { Row { minute: 840, second, figures } }

// Sums up a minute with these four rows, at seconds 0, 15, 30 and 45.
fn quarters(shown: [Figures]) -> Summary {
  summary_of(List.filled_by(4, i => row_at(15 * i, figures: shown[i])))
}

fn at_angles(angles: [Int]) -> Summary { quarters(angles.map(it => showing(5.0, 12, it))) }

test "a steady minute has the medians of its rows, and a half goes up" {
  shown = [showing(5.0, 12, 44), showing(5.1, 12, 45), showing(5.2, 13, 46), showing(5.4, 13, 47)]
  expect quarters(shown) == :steady(showing(5.2, 12.5, 46))
}

test "rows may differ by 1.0 kn of speed, 4.0 kn of wind and 15°, but no more" {
  (low, high) = (showing(5.0, 10, 40), showing(6.0, 14, 55))
  expect quarters([low, low, high, high]) == :steady(showing(5.5, 12, 48))
  odd = each(showing(6.1, 12, 45), showing(5.0, 16.1, 45), showing(5.0, 12, 61))
  expect quarters([plain, plain, plain, odd]) == :unsteady
}

test "any two rows are compared, and not just each with the first or the next" {
  expect at_angles([45, 37, 45, 53]) == :unsteady
}

test "angles are compared the short way round, but their median is off the bow" {
  expect at_angles([-176, 178, 175, -176]) == :steady(showing(5.0, 12, -176))
  expect at_angles([7, -8, 7, -8]) == :steady(showing(5.0, 12, 8))
  expect at_angles([8, -8, 8, -8]) == :unsteady
  expect at_angles([172, -172, 180, -180]) == :unsteady
  expect at_angles([45, 45, 45, -45]) == :unsteady
  expect at_angles([90, -90, 90, -90]) == :unsteady
}

test "each quarter of the minute needs a row" {
  expect summary_of([14, 29, 44, 59].map(it => row_at(it))) == :steady(plain)
  missing = each(0..4)
  rows = List.filled_by(60, second => row_at(second)).filter(it => it.second / 15 != missing)
  expect summary_of(rows) == :unsteady
}

test "if the earliest rows are on both sides, it's starboard in either order" {
  (port, starboard) = (showing(5.0, 12, -178), showing(5.0, 12, 178))
  rows = [row_at(0, figures: starboard)] + [0, 15, 30, 45].map(it => row_at(it, figures: port))
  expect summary_of(rows) == :steady(starboard)
    and summary_of(rows.reversed()) == :steady(starboard)
}

test "each row goes to its own minute, from the day's first to its last" {
  rows = [0, 15, 30, 45].map(it => Row { ..row_at(it), minute: 1_439 })
  summaries = summarize(rows + [Row { ..row_at(0), minute: 0 }])
  expect (summaries[0], summaries[1_439]) == (:unsteady, :steady(plain))
  expect summaries.count(it => it is :no_rows) == 1_438
  expect (label(0), label(1_439)) == ("00:00", "23:59")
}
