// The columns of a table of readings. The page draws them (site/src/reading_table.stet), and for a
// point the server sorts by them (src/point_readings.stet).

// `field` is the one of an Entry that the column shows. A point's address names its order by these,
// so changing one would break the links that people have kept.
pub table Column | field: Str    | label: Str {
  sails          | "sails.name"  | "Sails"
  minute         | "minute"      | "Minute"
  wind           | "wind"        | "True wind"
  angle          | "angle"       | "True angle"
  speed          | "speed"       | "Speed"
  curve_speed    | "curve_speed" | "Curve"
  percent        | "percent"     | "Of curve"
  author         | "author"      | "Logged by"
}

pub fn Column.for_field(field: Str) -> Column? { Column.all.first_where(it => it.field == field) }
