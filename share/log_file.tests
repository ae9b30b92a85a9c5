import ./sample_logs {
  columns_change, four_of, joined, june_first, lines_for, showing, the_hour, usual_columns,
  with_notes,
}

fn refusal(file: Str) -> Text {
  _ = read(file, june_first) catch refused { return refused.reason }
  "accepted"
}

// What's made of one row's values, or none if the row is ignored.
fn figures(values: Str) -> Figures? {
  found = contents("{usual_columns}2026-06-01 14:03:10,{values}", june_first)
  expect found.rows.size + found.ignored_count == 1
  found.rows.first()?.figures
}

// How many rows are used, and how many are ignored.
fn counts(file: [u8]) -> (Int, Int) {
  found = contents(file, june_first)
  (found.rows.size, found.ignored_count)
}

test "a spreadsheet's file is read, with its columns in any order and capitals" {
  rows = [0, 15, 30, 45].map(it => "31.5,\"4,2\",2026-06-01 14:00:{it.zero_pad(2)},19.96,5.95")
  ending = each("\r\n", "\n", "\r")
  log = read("\u{feff}AWA,Depth,Time,AWS,Speed{ending}{rows.join(ending)}{ending}", june_first)
  expect log.is_apparent and log.ignored_count == 0
  expect log.summaries[840] == :steady(showing(6.0, 20.0, 32))
}

test "the true wind is used if it has both its columns" {
  rows = four_of("14:00", values: "5,16,30,12,42")
  both = read("time,speed,aws,awa,tws,twa\n{rows}", june_first)
  expect not both.is_apparent and both.summaries[840] == :steady(showing(5, 12, 42))
  half = read("time, speed, aws, awa, tws, twd\n{rows}", june_first)
  expect half.is_apparent and half.summaries[840] == :steady(showing(5, 16, 30))
}

test "a file is refused with the columns that it's missing" {
  missing = "The file's first line is missing"
  expect refusal("time,speed,tws,awa")
    == "{missing} either twa (for true wind) or aws (for apparent wind)."
  expect refusal("time,sog,aws,awa") == "{missing} speed."
  expect refusal(each("", "\"", "time;speed;tws;twa", four_of("14:00")))
    == "{missing} time and speed, and either tws and twa (for true wind) or aws and awa (for apparent wind)."
}

test "each number is rounded first, with a half going away from zero" {
  expect figures("5.05,12.049,44.5") == showing(5.1, 12.0, 45)
  expect figures("1.15,8.35,-44.5") == showing(1.2, 8.4, -45)
  expect figures("5.04999999999999999999,1.205e1,44.49999999999999999999") == showing(5.0, 12.1, 44)
  expect figures(" +5 , \"12.\" ,.5") == showing(5, 12, 1)
  expect figures("0.05,0.05,-0.4") == showing(0.1, 0.1, 0)
  expect figures("30.049,70.049,360.4") == showing(30, 70, 0)
}

test "port is −1 to −180, or 181 to 359" {
  given = [0, 180, -1, -180, 181, 317, 359, 360]
  expect given.map(it => figures("5,12,{it}"))
    == [0, 180, -1, -180, -179, -43, -1, 0].map(it => some(showing(5, 12, it)))
}

test "a row is ignored if a value is blank, unreadable or outside a reading's limits" {
  expect figures(each(",12,45", "5,,45", "5,12,", "5,12", "5 kn,12,45", "5,NaN,45", "5,12,4.5.6"))
    is none
  expect figures(each("0.04,12,45", "-5,12,45", "30.05,12,45", "5,0,45", "5,70.05,45")) is none
  expect figures(each("5,12,360.5", "5,12,-180.5", "1e999,12,45", "5,12,{"9".repeat(30)}")) is none
}

test "a row is ignored unless its time is readable, and on the outing's day" {
  written = each(
    "",
    "2026-06-01",
    "2026-06-01 14:03",
    "2026-06-01 24:00:00",
    "2026-06-01 14:03:10Z",
    "2026-05-31 23:59:59",
    "2026-06-02 00:00:00",
    "01/06/2026 14:03:10",
  )
  log = read("{usual_columns}{written},5,12,45", june_first)
  expect log.times is none and log.ignored_count == 1
}

test "a log's times are those of its earliest and latest rows that aren't ignored" {
  rows = four_of("15:07") + four_of("09:30") + four_of("08:00", values: "0,12,45")
  (first, last) = read(usual_columns + rows, june_first).times else panic("it has rows")
  expect "{first} to {last}" == "09:30:00 to 15:07:45"
}

test "other columns may have anything in them, and blank lines aren't rows" {
  note = each("50°45'30\"N", "\"Tacked, and \"\"reefed\"\"\"", "\"Ann\" at the helm", "\"a,b\"", "")
  expect counts("time,speed,tws,twa,note\n\n{four_of("14:00", values: "5,12,45,{note}")}\r\n")
    == (4, 0)
  latin_1: [u8] = [0xb0]
  expect counts(concat([
    "time,speed,tws,twa,",
    latin_1,
    "C\n2026-06-01 14:00:00,5,12,45,",
    latin_1,
  ])) == (1, 0)
}

test "a quote that's never closed costs only its own row" {
  expect counts("{usual_columns}2026-06-01 13:59:59,\"5\n{four_of("14:00")}") == (4, 1)
}

test "no bytes after the first line get a file refused, unless they name other columns" (
  bytes: List<u8>,
) {
  _ = read(concat([usual_columns, bytes]), june_first) catch refused {
    expect refused.reason == columns_change
    expect bytes.lower_ascii().contains("time") and bytes.lower_ascii().contains("speed")
  }
}

test "a row with more cells than any spreadsheet's is unreadable" {
  row = "{usual_columns}2026-06-01 14:00:00,5,12,45{",".repeat(16_380)}"
  expect counts(row) == (1, 0) and counts("{row},\n{four_of("14:01")}") == (4, 1)
}

// ## Rows that don't fit the first line

// How many minutes are steady, how many are unsteady, and how many rows are ignored.
fn tally(file: Str) -> (Int, Int, Int) {
  log = read(file, june_first)
  summaries = log.summaries
  (
    summaries.count(it => it is :steady(_)),
    summaries.count(it => it is :unsteady),
    log.ignored_count,
  )
}

test "a file is refused if a later line names other columns" {
  later_names = each(
    "time,speed,aws,awa,note",
    "time,tws,speed,twa,note",
    "\u{feff}time,speed,aws,awa,note",
    "\u{feff}\"time\",\"speed\",\"aws\",\"awa\",\"note\"",
    "time,speed,aws,awa,\"note",
    "\"time\" , speed,50°45'30\"N, \"note",
    "time,speed,tws,twa",
    " SPEED , Time ",
  )
  expect refusal(joined(later_names, "5.0,16,32")) == columns_change
}

test "a later line is just an ignored row if it names the same columns, or lacks time or speed" {
  later_names = each(
    "Time,Speed,TWS,TWA,Note",
    "\u{feff} time , \"speed\" ,tws,twa,note",
    "time,speed,tws,twa,note,, ",
    "time,knots,knots,degrees",
    "\"time,speed\",aws,awa",
    "\"Lost time, speed, time",
  )
  expect tally(joined(later_names, "5.0,12,45,")) == (20, 0, 1)
}

test "a row with more cells than the first line is ignored, unless the extra ones are blank" {
  with_commas = usual_columns + lines_for(0, 10, values: "5,2,12,4,45").join("\n")
  expect tally(with_commas) == (0, 0, 40)

  padded = usual_columns + lines_for(0, 10, values: "5.2,12.4,45{each(",", ", ,\"\"")}").join("\n")
  expect tally(padded) == (10, 0, 0)
  expect read(padded, june_first).summaries[840..850]
    .all(it => it == :steady(showing(5.2, 12.4, 45)))
}

test "a decimal comma is misread if the last column is blank" {
  file = "{with_notes}\n{four_of("14:00", values: "5,2,12,45,")}"
  expect tally(file) == (1, 0, 0)
  expect read(file, june_first).summaries[840] == :steady(showing(5.0, 2.0, 12))
}

// What one instrument recorded. Its columns are turned round by `turn`, and each row is its
// figures and whether it's written with decimal commas.
data Part {
  is_apparent: Bool,
  turn: Turn,
  has_capitals: Bool,
  has_byte_order_mark: Bool,
  rows: List<(Figures, Bool)>,
}

type Turn = Int where 0 <= it <= 2

fn Part.line(self, cells: [Text]) -> Text { (cells[@turn..] + cells[..@turn]).join(",") + "\n" }

fn Part.text(self) -> Text {
  (wind_name, angle_name) = if @is_apparent { ("aws", "awa") } else { ("tws", "twa") }
  names = @line(["time", "speed", wind_name, angle_name, "depth"])
  var text = if @has_byte_order_mark { "\u{feff}" } else { "" }
  text += if @has_capitals { names.upper_ascii().replace(",", " , ") } else { names }
  for (shown, has_commas) in @rows {
    row = @line(["2026-06-01 14:00:00", "{shown.speed}", "{shown.wind}", "{shown.angle}", "4"])
    text += if has_commas { row.replace(".", ",") } else { row }
  }

  text
}

test "however logs are joined, a row is only ever read as what its own instrument showed" (
  first: Part,
  later: List<Part>,
) {
  parts = [first] + later
  file = parts.map(it => it.text()).join("")
  if later.any(it => it.is_apparent != first.is_apparent or it.turn != first.turn) {
    expect refusal(file) == columns_change
    return
  }

  found = contents(file, june_first)
  written = parts.flat_map(it => it.rows)
  expect found.is_apparent == first.is_apparent
  expect found.rows.map(it => (it.figures.speed, it.figures.wind, it.figures.angle))
    == written.filter(it => not it.1).map(((shown, _)) => (shown.speed, shown.wind, shown.angle))
  expect found.ignored_count == later.size + written.count(it => it.1)
}

// ## Lines

test "a quote that isn't closed on its line costs that row and no other" {
  ending = each("\n", "\r\n", "\r")
  late_note = each("", "\"Reefed, at last\"", "50°45'30\"N", "waves 18\"")
  expect tally(the_hour(early_note: "\"Tacked", late_note: late_note).join(ending)) == (59, 1, 1)
  expect tally(the_hour(early_note: "\"", late_note: "\"").join(ending)) == (58, 2, 2)
  expect tally(the_hour(early_note: "\"Tacked{ending}and reefed\"").join(ending)) == (59, 1, 2)
}

test "empty lines are skipped, a line of spaces is ignored, and a repeated column isn't read" {
  file = "\n\ntime,speed,tws,twa,speed\n"
    + four_of("14:00", values: "5.0,12,45,9.9")
    + "   \n\n"
    + four_of("14:01", values: "5.2,12,45")
  expect tally(file) == (2, 0, 1)
  expect read(file, june_first).summaries[840..842]
    == [:steady(showing(5.0, 12, 45)), :steady(showing(5.2, 12, 45))]
}

test "lines may end in any mix of LF, CR LF and CR" {
  lines = the_hour()
  lf_count = each(41, 1)
  expect tally("{lines[..lf_count].join("\n")}\n{lines[lf_count..].join("\r")}\r") == (60, 0, 0)
  expect tally("{lines.join("\n\r")}\n\r") == (60, 0, 0)
}

table Scrap | text: Str {
  quote     | "\""
  comma     | ","
  space     | " "
  word      | "x"
  backslash | "\\"
}

table Ending | text: Str {
  lf         | "\n"
  cr         | "\r"
  cr_lf      | "\r\n"
  lf_cr      | "\n\r"
}

// A line is its scraps, which may come after a steady row's values as its note.
data ScrapLine { has_values: Bool, scraps: List<Scrap>, ending: Ending }

test "each line is blank, a row of its own or counted, whatever the other lines have" (
  first_ending: Ending,
  lines: List<ScrapLine>,
) {
  var file = "{with_notes}{first_ending.text}", rows = List<Row>(), ignored_count = 0
  for i, line in lines {
    values = "2026-06-01 {minutes.label(i % 1_440)}:00,5.0,12,45,"
    text = "{if line.has_values { values } else { "" }}{line.scraps.map(it => it.text).join("")}"
    file += "{text}{line.ending.text}"

    alone = contents("{with_notes}\n{text}", june_first)
    expect alone.rows.size + alone.ignored_count == if text.is_empty() { 0 } else { 1 }
    if line.has_values and not text.has('"') and not line.scraps.has(:comma) {
      expect alone.rows.size == 1
    }

    rows += alone.rows
    ignored_count += alone.ignored_count
  }

  found = contents(file, june_first)
  expect found.rows == rows and found.ignored_count == ignored_count
}
