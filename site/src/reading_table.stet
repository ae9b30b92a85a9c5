// A table of readings, each beside the shared curve's speed at the same point.
import extra/data_table { column }
import ../../share/minutes
import ../../src/logbook { Entry }
import ./labels { AngleLabel, Percent, SailsLabel }

const one_page = data_table.Query {}.page_size

pub view ReadingTable(entries: List<Entry>, shows_minutes: Bool = false) {
  live columns = [
    column("sails.name", "Sails"),
    column("minute", "Minute", hidden: not shows_minutes),
    column("wind", "True wind"),
    column("angle", "True angle"),
    column("speed", "Speed"),
    column("curve_speed", "Curve", cell_class: "wide-only"),
    column("percent", "Of curve", cell_class: "card-top"),
    column("author", "Logged by", cell_class: "wide-only"),
  ]
  live table = data_table.table(entries, entry => entry.id, @columns)

  <data_table.Table table={@table} label="Readings" empty="No readings have been logged here.">
    view cell(entry, field) {
      match field {
        "sails.name" => <a class="row-link" href="/readings/{entry.id}">
          <SailsLabel of={entry.sails}/>
        </a>
        "minute" => if entry.minute is some(minute) {
          {minutes.label(minute)}
        } else {
          <span class="muted">"Typed"</span>
        }
        "wind" => "{entry.wind} kn"
        "angle" => <AngleLabel angle={entry.angle} side={entry.side}/>
        "speed" => <strong>"{entry.speed} kn"</strong>
        "curve_speed" => if entry.curve_speed is some(speed) {
          "{speed} kn"
        } else {
          <span class="muted">"No point yet"</span>
        }
        "percent" => if entry.is_questioned {
          <span class="badge warning">"Questioned"</span>
        } else {
          <Percent of_curve={entry.percent}/>
        }
        else => "{@table.cell_text(entry, field)}"
      }
    }
  </data_table.Table>
  if entries.size > one_page { <data_table.Footer table={@table}/> }
}
