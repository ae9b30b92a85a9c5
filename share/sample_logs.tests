// The logs that tests read, and the pieces to write others from. Unless one says otherwise, it's on
// the first of June, and has 5.0 knots at 45° in 12 knots of true wind.
import time { Date }
import ./measurement { BoatSpeed, WindSpeed }
import ./minutes { Figures }

pub const june_first = Date { year: 2026, month: 6, day: 1 }
pub const june_second = Date { ..june_first, day: 2 }
pub const two_pm = 14 * 60

// What the instruments showed. Port is negative here.
pub fn showing(speed: BoatSpeed, wind: WindSpeed, angle: Int) -> Figures {
  Figures { speed, wind, angle: angle.abs(), side: if angle < 0 { :port } else { :starboard } }
}

// ## Pieces

pub const usual_columns = "time,speed,tws,twa\n"
pub const with_notes = "time,speed,tws,twa,note"

// The lines for a minute such as "14:00", with these values at seconds 0, 15, 30 and 45.
pub fn minute_of(minute: Str, values: [Str]) -> Text {
  List.filled_by(4, i => "2026-06-01 {minute}:{(15 * i).zero_pad(2)},{values[i]}\n").join("")
}

pub fn four_of(minute: Str, values: Str = "5.0,12,45") -> Text { minute_of(minute, [values; 4]) }

// A row for every 15 seconds of these minutes after 14:00, with no line ends.
pub fn lines_for(first: Int, count: Int, values: Str = "5.0,12,45,") -> List<Text> {
  List
    .filled_by(count, i => four_of("14:{(first + i).zero_pad(2)}", values: values))
    .flat_map(minute => minute.lines().map(it => Text(it)))
}

// The same rows, on another day.
pub fn dated(day: Date, text: Str) -> Text { text.replace("{june_first}", "{day}") }

// ## Whole logs

// From 14:00, these make 5.2 knots at 46° on starboard, and then 5.0 at 44° and 5.4 at 43° on port.
pub fn three_minutes() -> Text {
  usual_columns
    + minute_of("14:00", ["5.0,12,44", "5.1,12,45", "5.2,13,46", "5.4,13,47"])
    + four_of("14:01", values: "5.0,12,-44")
    + four_of("14:02", values: "5.4,12,317")
}

// As a spreadsheet might save it. Each minute from 14:00 makes 6.0 knots at 32° in 20.0.
pub fn three_minutes_in_apparent_wind() -> Text {
  times = List.filled_by(12, i => "2026-06-01 14:0{i / 4}:{(i % 4 * 15).zero_pad(2)}")
  "\u{feff}AWA,Depth,Time,AWS,Speed\r\n" + times.map(it => "31.5,4.2,{it},19.96,5.95\r\n").join("")
}

// It has 14:00 to 14:09, and 14:20 on the second of June.
pub fn ten_minutes_and_one_next_day() -> Text {
  usual_columns
    + List.filled_by(10, i => four_of("14:0{i}")).join("")
    + dated(june_second, four_of("14:20"))
}

// It's 5.0 knots from 14:00 to 14:04, and 6.0 from 14:05 to 14:09.
pub fn ten_minutes_speeding_up() -> Text {
  usual_columns + List.filled_by(10, i => four_of("14:0{i}", values: "{5 + i / 5},12,45")).join("")
}

// Every minute of the day, or just its first `minute_count`.
pub fn whole_day(minute_count: Int = 1_440) -> Text {
  usual_columns + List.filled_by(minute_count, it => four_of(minutes.label(it))).join("")
}

// The lines of a steady hour, with these notes at 14:01:00 and 14:50:00.
pub fn the_hour(early_note: Str = "", late_note: Str = "") -> List<Text> {
  var rows = lines_for(0, 60)
  rows[4] += early_note
  rows[200] += late_note
  [Text(with_notes)] + rows
}

// Ten minutes with a column for notes, a line of `later_names`, and ten more minutes of `values`.
// `values`.
pub fn joined(later_names: Str, values: Str) -> Text {
  (
    [Text(with_notes)] + lines_for(0, 10) + [Text(later_names)] + lines_for(10, 10, values: values)
  ).join("\n")
}

// Why that's refused, if its later names are different.
pub const columns_change = "The file's columns change partway through. Bring each part separately."
