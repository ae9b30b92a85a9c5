// Reads the CSV file that the instruments record. The page does this to show what a log would make,
// and the server does it again to save that.
import time { Date, TimeOfDay }
import ./grid { Angle, Knots }
import ./log_lines { Line, Lines }
import ./measurement { BoatSpeed, Side, WindSpeed }
import ./minutes { Figures, Row, Summaries }

pub const max_bytes = 10_000_000

// One day of a file. `times` are the first and the last of the rows that aren't ignored.
pub data Log {
  is_apparent: Bool,
  times: (TimeOfDay, TimeOfDay)?,
  ignored_count: Int,
  summaries: Summaries,
}

pub data Refusal { reason: Text }

pub fn read(file: [u8], day: Date) -> Log {
  claim if succeeds {
    minutes.are_summaries_of(result.summaries, contents(file, day).rows)
  }

  Contents { is_apparent, rows, ignored_count } = contents(file, day)
  Log { is_apparent, times: times_of(rows), ignored_count, summaries: minutes.summarize(rows) }
}

fn times_of(rows: [Row]) -> (TimeOfDay, TimeOfDay)? {
  clock_times =
    rows.map(it => TimeOfDay.from_ms_since_midnight((it.minute * 60 + it.second) * 1_000))
  (try clock_times.min(), try clock_times.max())
}

data Contents { is_apparent: Bool, rows: List<Row> = [], ignored_count: Int = 0 }

fn contents(file: [u8], day: Date) -> Contents {
  text = log_lines.decode(file)
  var lines = Lines(text, max_bytes)
  columns = Columns(if lines.next() is some(:whole) { lines.cells() } else { [] })
  var found = Contents { is_apparent: columns.is_apparent }
  while lines.next() is some(line) {
    if columns.row_in(line, lines.cells(), day) is some(row) {
      found.rows.push(row)
    } else {
      found.ignored_count += 1
    }
  }

  found
}

// The rules for each line after the first. It makes a row, or is ignored, or gets the file refused.
inline fn Columns.row_in(self, line: Line, cells: [Text], day: Date) -> Row? {
  if line is :unreadable { return none }

  // The rows after it would be misread, even if this line's last quote isn't closed.
  if @are_changed_by(cells) {
    fail Refusal {
      reason: "The file's columns change partway through. Bring each part separately.",
    }
  }

  if line is :unclosed { return none }

  // Its values aren't where the names say, as when a number has a decimal comma.
  if without_padding(cells).size > @width { return none }

  @read(cells, day)
}

// ## The first line

// Where each of a row's four values is. `width` counts the first line's cells, even blank ones.
data Columns {
  names: List<Text>,
  width: Int,
  time: Int,
  speed: Int,
  wind: Int,
  angle: Int,
  is_apparent: Bool,
}

fn as_names(cells: [Text]) -> List<Text> {
  without_padding(cells).map(it => it.trim().lower_ascii())
}

fn Columns.new(first_line: [Text]) -> Columns {
  names = as_names(first_line)
  is_apparent = not (names.has("tws") and names.has("twa"))
  (wind_name, angle_name) = if is_apparent { ("aws", "awa") } else { ("tws", "twa") }
  [time, speed, wind, angle] = ["time", "speed", wind_name, angle_name].filter_map(
    it => names.find(it)
  ) else fail Refusal { reason: "The file's first line is missing {missing_from(names)}." }
  Columns { names, width: first_line.size, time, speed, wind, angle, is_apparent }
}

// Whether a later line names columns too, and they aren't these.
fn Columns.are_changed_by(self, cells: [Text]) -> Bool {
  is_naming = ["time", "speed"].all(name => cells.any(it => it.trim().equals_no_case_ascii(name)))
  is_naming and as_names(cells) != @names
}

// Leaves out the blank cells at the end.
fn without_padding(cells: [Text]) -> [Text] {
  last = cells.find_last_where(it => not it.is_blank()) else return []
  cells[..=last]
}

fn missing_from(names: [Text]) -> Text {
  [basics, for_true, for_apparent] = [["time", "speed"], ["tws", "twa"], ["aws", "awa"]].map(
    pair => pair.filter(it => not names.has(it)).join(" and ")
  ) else never
  if for_true.is_empty() or for_apparent.is_empty() { return basics }
  wind = "either {for_true} (for true wind) or {for_apparent} (for apparent wind)"
  if basics.is_empty() { wind } else { "{basics}, and {wind}" }
}

// ## A row's values

// Returns none if it's on another day, or a value is missing, unreadable or outside its limits.
fn Columns.read(self, cells: [Text], day: Date) -> Row? {
  clock = try time_on(day, (try cells.get(@time)).trim())
  speed = try BoatSpeed.of(try rounded<Knots>(try cells.get(@speed)))
  wind = try WindSpeed.of(try rounded<Knots>(try cells.get(@wind)))
  (angle, side) = try off_the_bow((try rounded<Degrees>(try cells.get(@angle))).units)
  Row {
    minute: minutes.of(clock),
    second: clock.second,
    figures: Figures { speed, wind, angle, side },
  }
}

fn time_on(day: Date, cell: Str) -> TimeOfDay? {
  (date, some(clock)) = cell.cut(' ') else return none
  if Date.parse(date) != day or clock.size != "14:03:10".size { return none }
  TimeOfDay.parse(clock)
}

type Degrees = Decimal(0)

// A half goes away from zero.
fn rounded<D: Decimal>(cell: Str) -> D? {
  D.from_float(try without_excess_places(cell.trim()).to_float(), :half_up)
}

// Places after the second can't change the rounding, but a float could carry a run of nines.
fn without_excess_places(number: Str) -> Str {
  (whole, some(places)) = number.cut('.') else return number
  if places.bytes.all(it => it.is_digit()) { number.first_bytes(whole.size + 3) } else { number }
}

fn off_the_bow(degrees: Int) -> (Angle, Side)? {
  match degrees {
    0..=180 => (degrees, :starboard)
    -180..=-1 => (-degrees, :port)
    181..=359 => (360 - degrees, :port)
    360 => (0, :starboard)
    else => none
  }
}
