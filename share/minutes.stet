// Sorts the rows of the instruments' log into the minutes of the clock, and finds the steady ones.
import json { Json }
import time { TimeOfDay }
import ./grid { Angle, Knots }
import ./measurement { BoatSpeed, Side, WindSpeed }
import ./ranks { has_rank, middle_two }
import ./rule_messages

pub const per_day = 1_440

// Counts from midnight, by the instruments' clock.
pub type Minute = Int where 0 <= it < per_day

pub fn of(clock: TimeOfDay) -> Minute { clock.hour * 60 + clock.minute }

// As in 14:03.
pub fn label(minute: Minute) -> Text { "{(minute / 60).zero_pad(2)}:{(minute % 60).zero_pad(2)}" }

pub data Ends { first: Minute, last: Minute }

pub Ends is Json

// Both ends are included.
pub type Stretch = Ends where it.first <= it.last, "The last minute can't be before the first."

pub const backward_message = rule_messages.broken_by<Stretch>(`{"first": 1, "last": 0}`)

// What the instruments showed. `angle` is off the bow.
pub data Figures { speed: BoatSpeed, wind: WindSpeed, angle: Angle, side: Side }

pub data Row { minute: Minute, second: time.MinuteOrSecond, figures: Figures }

pub type Summary = no_rows | unsteady | steady(Figures)

// Has a summary for each minute of the day, in order.
pub type Summaries = List<Summary> where it.size == per_day

pub spec fn are_summaries_of(summaries: Summaries, rows: [Row]) -> Bool {
  every minute, summary in summaries {
    is_summary_of(summary, rows.filter(it => it.minute == minute))
  }
}

spec fn is_summary_of(summary: Summary, rows: [Row]) -> Bool {
  opaque

  match summary {
    :no_rows => rows.is_empty()
    :unsteady => not rows.is_empty() and not are_steady(rows)
    :steady(figures) => are_steady(rows) and are_figures_of(figures, rows)
  }
}

pub fn summarize(rows: [Row]) -> Summaries {
  claim are_summaries_of(result, rows)

  by_minute = rows_by_minute(rows)
  List.filled_by(per_day, minute => summary_of(by_minute.get(minute) else []))
}

fn rows_by_minute(rows: [Row]) -> Map<Int, List<Row>> {
  claim every minute: Int {
    (result.get(minute) else []) == rows.filter(it => it.minute == minute)
  }

  var by_minute = Map<Int, List<Row>>()
  for row in rows { by_minute.get_or_insert(row.minute, []).push(row) }

  by_minute
}

fn summary_of(rows: [Row]) -> Summary {
  claim is_summary_of(result, rows)

  if rows.is_empty() { return :no_rows }
  if is_steady(rows) { :steady(figures_of(rows)) } else { :unsteady }
}

// ## Steadiness

spec fn are_steady(rows: [Row]) -> Bool {
  (every quarter in 0..4 {
    any row in rows { 15 * quarter <= row.second < 15 * quarter + 15 }
  })
    and every one in rows {
      every other in rows { are_alike(one.figures, other.figures) }
    }
}

spec fn are_alike(one: Figures, other: Figures) -> Bool {
  (one.speed.units - other.speed.units).abs() <= 10
    and (one.wind.units - other.wind.units).abs() <= 40
    and degrees_between(one, other) <= 15
}

// From one side to the other, it's the shorter of the ways round the bow and round the stern.
spec fn degrees_between(one: Figures, other: Figures) -> Int {
  if one.side == other.side {
    (one.angle - other.angle).abs()
  } else {
    min(one.angle + other.angle, 360 - one.angle - other.angle)
  }
}

const most_speed_spread: Knots = 1.0
const most_wind_spread: Knots = 4.0
const most_angle_spread = 15

// One minute may have all of a log's rows, so this doesn't compare them in pairs.
fn is_steady(rows: [Row]) -> Bool {
  require not rows.is_empty()

  claim result == are_steady(rows)

  [0, 1, 2, 3].all(quarter => rows.any(it => it.second / 15 == quarter))
    and is_within(rows.map(it => it.figures.speed.units), most_speed_spread.units)
    and is_within(rows.map(it => it.figures.wind.units), most_wind_spread.units)
    and holds_its_angle(rows)
}

fn holds_its_angle(rows: [Row]) -> Bool {
  require not rows.is_empty()

  claim result == every one in rows {
    every other in rows { degrees_between(one.figures, other.figures) <= 15 }
  }

  is_within(rows.map(it => turn(rows[0].figures, it.figures)), most_angle_spread)
}

fn is_within(values: [Int], spread: Int) -> Bool {
  claim result == every one in values {
    every other in values { one - other <= spread }
  }

  least = values.min() else return true
  values.all(it => it <= least + spread)
}

// How far the wind moves clockwise from one to the other, from -180° to 179°.
fn turn(from: Figures, to: Figures) -> Int {
  (to.clockwise() - from.clockwise() + 180).floor_mod(360) - 180
}

fn Figures.clockwise(self) -> Int {
  if @side is :port { -@angle } else { @angle }
}

// ## A steady minute's figures

spec fn are_figures_of(figures: Figures, rows: [Row]) -> Bool {
  is_median(figures.speed.units, rows.map(it => it.figures.speed.units))
    and is_median(figures.wind.units, rows.map(it => it.figures.wind.units))
    and is_median(figures.angle, rows.map(it => it.figures.angle))
    and any earliest in rows {
      earliest.figures.side == figures.side and rows.all(it => earliest.second <= it.second)
    }
}

// It's halfway between the middle two values, and a half goes up.
spec fn is_median(figure: Int, values: [Int]) -> Bool {
  opaque

  any lower in values {
    any upper in values {
      has_rank(values, lower, (values.size - 1) / 2)
        and has_rank(values, upper, values.size / 2)
        and 0 <= 2 * figure - (lower + upper) <= 1
    }
  }
}

fn figures_of(rows: [Row]) -> Figures {
  require not rows.is_empty()

  claim are_figures_of(result, rows)

  // Starboard wins a tie, so that the order of the file makes no difference.
  earliest = rows.min_by(it => (it.second, it.figures.side is :port)) else never
  Figures {
    speed: Knots.units(median(rows.map(it => it.figures.speed.units))),
    wind: Knots.units(median(rows.map(it => it.figures.wind.units))),
    angle: median(rows.map(it => it.figures.angle)),
    side: earliest.figures.side,
  }
}

fn median(values: [Int]) -> Int {
  require not values.is_empty()

  claim is_median(result, values)

  (lower, upper) = middle_two(values)
  (lower + upper + 1).floor_div(2)
}
