// Reads the CSV file that the instruments record. The page does this to show what a log would make,
// and the server does it again to save that.
import csv
import time { Date, TimeOfDay }
import ./grid { Angle, Knots }
import ./measurement { BoatSpeed, Side, WindSpeed }
import ./minutes { Figures, Row, Summaries }

pub const max_bytes = 10_000_000

// One day of a file. `times` are the first and the last of the rows that aren't ignored.
pub data Log {
  is_apparent: Bool,
  times: (TimeOfDay, TimeOfDay)?,
  ignored_count: Int,
  summaries: Summaries,
}

pub data Refusal { reason: Text }

pub fn read(file: [u8], day: Date) -> Log {
  claim if succeeds {
    minutes.are_summaries_of(result.summaries, contents(file, day).rows)
  }

  Contents { is_apparent, rows, ignored_count } = contents(file, day)
  Log { is_apparent, times: times_of(rows), ignored_count, summaries: minutes.summarize(rows) }
}

fn times_of(rows: [Row]) -> (TimeOfDay, TimeOfDay)? {
  clock_times =
    rows.map(it => TimeOfDay.from_ms_since_midnight((it.minute * 60 + it.second) * 1_000))
  (try clock_times.min(), try clock_times.max())
}

data Contents { is_apparent: Bool, rows: List<Row> = [], ignored_count: Int = 0 }

// A position's seconds are often written with a quote, as in 50°45'30"N.
const leniency = csv.Leniency { quotes: :allow_stray, trim_around_quotes: true }

// No spreadsheet has more. Without this, 10 MB of commas would fill the memory with empty cells.
const max_columns = 16_384

fn contents(file: [u8], day: Date) -> Contents {
  // The columns that we read are ASCII, so the others may be in any encoding that extends it. Files
  // that have been joined may each begin with a byte-order mark.
  text = file.utf8_lossy().replace("\u{feff}", "")

  // A CR LF then leaves a blank line, which is skipped like any other.
  with_lf = text.replace("\r", "\n")
  var lines = with_lf.bytes.split('\n')
  var reader = csv.line_reader_with(csv.Options {
    leniency,
    max_row_bytes: 5 * max_bytes,  // Repairing its quotes can make a line five times as long.
    max_cells: max_columns,
  })

  has_names = next_row(edit reader, edit lines) is some(:row)
  columns = Columns(if has_names { reader.row } else { [] })
  var found = Contents { is_apparent: columns.is_apparent }
  while next_row(edit reader, edit lines) is some(outcome) {
    if outcome is :row { columns.check_unchanged_by(reader.row) }
    if outcome is :invalid(:unclosed_quote) {
      columns.check_unchanged_by(cells_once_closed(reader.raw_lines()))
    }

    if outcome is :row and columns.read(reader.row, day) is some(row) {
      found.rows.push(row)
    } else {
      found.ignored_count += 1
    }
  }

  found
}

// Reads the next line that isn't blank, and ends its row there, even inside a quote. Returns none
// at the end of the file.
fn next_row(edit reader: csv.LineReader, edit lines: ByteParts) -> csv.LineResult? {
  loop {
    line = try lines.next()
    if line.is_empty() { continue }
    outcome = reader.add_line(line)
    ending = reader.end()
    return if outcome is :need_input { ending } else { outcome }
  }
}

// A line whose last quote isn't closed is no row, but it may still name other columns.
fn cells_once_closed(line: [u8]) -> List<Text> {
  closed = line.utf8_lossy() + "\""
  var reader = csv.reader(closed, ',')
  reader.max_cells = max_columns
  if (reader.next() catch _ { false }) { reader.row } else { [] }
}

// ## The first line

// Where each of a row's four values is. `width` counts the first line's cells, even blank ones.
data Columns {
  names: List<Text>,
  width: Int,
  time: Int,
  speed: Int,
  wind: Int,
  angle: Int,
  is_apparent: Bool,
}

fn as_names(cells: [Text]) -> List<Text> {
  without_padding(cells).map(it => it.trim().lower_ascii())
}

fn Columns.new(first_line: [Text]) -> Columns {
  names = as_names(first_line)
  is_apparent = not (names.has("tws") and names.has("twa"))
  (wind_name, angle_name) = if is_apparent { ("aws", "awa") } else { ("tws", "twa") }
  [time, speed, wind, angle] = ["time", "speed", wind_name, angle_name].filter_map(
    it => names.find(it)
  ) else fail Refusal { reason: "The file's first line is missing {missing_from(names)}." }
  Columns { names, width: first_line.size, time, speed, wind, angle, is_apparent }
}

// The rows after a later line of names would be misread, unless those are the same.
fn Columns.check_unchanged_by(self, cells: [Text]) {
  is_naming = ["time", "speed"].all(name => cells.any(it => it.trim().equals_no_case_ascii(name)))
  if is_naming and as_names(cells) != @names {
    fail Refusal {
      reason: "The file's columns change partway through. Bring each part separately.",
    }
  }
}

// Leaves out the blank cells at the end.
fn without_padding(cells: [Text]) -> [Text] {
  last = cells.find_last_where(it => not it.is_blank()) else return []
  cells[..=last]
}

fn missing_from(names: [Text]) -> Text {
  [basics, for_true, for_apparent] = [["time", "speed"], ["tws", "twa"], ["aws", "awa"]].map(
    pair => pair.filter(it => not names.has(it)).join(" and ")
  ) else never
  if for_true.is_empty() or for_apparent.is_empty() { return basics }
  wind = "either {for_true} (for true wind) or {for_apparent} (for apparent wind)"
  if basics.is_empty() { wind } else { "{basics}, and {wind}" }
}

// ## A row

// Returns none if the row is to be ignored.
fn Columns.read(self, cells: [Text], day: Date) -> Row? {
  // Its values aren't where the names say, as when a number has a decimal comma.
  if without_padding(cells).size > @width { return none }

  clock = try time_on(day, (try cells.get(@time)).trim())
  speed = try BoatSpeed.of(try rounded<Knots>(try cells.get(@speed)))
  wind = try WindSpeed.of(try rounded<Knots>(try cells.get(@wind)))
  (angle, side) = try off_the_bow((try rounded<Degrees>(try cells.get(@angle))).units)
  Row {
    minute: minutes.of(clock),
    second: clock.second,
    figures: Figures { speed, wind, angle, side },
  }
}

fn time_on(day: Date, cell: Str) -> TimeOfDay? {
  (date, some(clock)) = cell.cut(' ') else return none
  if Date.parse(date) != day or clock.size != "14:03:10".size { return none }
  TimeOfDay.parse(clock)
}

type Degrees = Decimal(0)

// A half goes away from zero.
fn rounded<D: Decimal>(cell: Str) -> D? {
  D.from_float(try without_excess_places(cell.trim()).to_float(), :half_up)
}

// Places after the second can't change the rounding, but a float could carry a run of nines.
fn without_excess_places(number: Str) -> Str {
  (whole, some(places)) = number.cut('.') else return number
  if places.bytes.all(it => it.is_digit()) { number.first_bytes(whole.size + 3) } else { number }
}

fn off_the_bow(degrees: Int) -> (Angle, Side)? {
  match degrees {
    0..=180 => (degrees, :starboard)
    -180..=-1 => (-degrees, :port)
    181..=359 => (360 - degrees, :port)
    360 => (0, :starboard)
    else => none
  }
}
