// A table of readings, each beside the shared curve's speed at the same point.
import extra/data_table { Query, column }
import ../../share/minutes
import ../../src/entries { Entry }
import ./labels { AngleLabel, Percent, SailsLabel }

const one_page = Query {}.page_size

// With a `server_total`, `entries` are just the page that `query` asks for, out of that many.
pub view ReadingTable(
  entries: List<Entry>,
  shows_minutes: Bool = false,
  query: Query? = none,
  server_total: Int? = none,
  is_loading: Bool = false,
  on.query: Query,
) {
  live columns = [
    column("sails.name", "Sails"),
    column("minute", "Minute", hidden: not shows_minutes),
    column("wind", "True wind"),
    column("angle", "True angle"),
    column("speed", "Speed"),
    column("curve_speed", "Curve", cell_class: "wide-only"),
    column("percent", "Of curve", cell_class: "card-top"),
    column("author", "Logged by", cell_class: "wide-only"),
  ]
  live table = data_table.table(
    entries,
    entry => entry.id,
    @columns,
    query,
    server_total: server_total,
    is_loading: is_loading,
    server_sorts: @columns.size,
    on.query: on.query(value),
  )

  <data_table.Table table={@table} label="Readings" empty="No readings have been logged here.">
    view cell(entry, field) {
      match field {
        "sails.name" => <a class="row-link" href="/readings/{entry.id}">
          <SailsLabel of={entry.sails}/>
        </a>
        "minute" => if entry.minute is some(minute) {
          {minutes.label(minute)}
        } else {
          <span class="muted">"Typed"</span>
        }
        "wind" => "{entry.wind} kn"
        "angle" => <AngleLabel angle={entry.angle} side={entry.side}/>
        "speed" => <strong>"{entry.speed} kn"</strong>
        "curve_speed" => if entry.curve_speed is some(speed) {
          "{speed} kn"
        } else {
          <span class="muted">"No point yet"</span>
        }
        "percent" => if entry.is_questioned {
          <span class="badge warning">"Questioned"</span>
        } else {
          <Percent of_curve={entry.percent}/>
        }
        else => "{@table.cell_text(entry, field)}"
      }
    }
  </data_table.Table>
  if (server_total else entries.size) > one_page { <data_table.Footer table={@table}/> }
}
