// A diagram's points, in figures.
import extra/data_table { column }
import ../../src/diagram { Plotted }
import ./labels { SailsLabel }

pub view PointTable(points: List<Plotted>) {
  live columns = [
    column("sails.name", "Sails", filter: true),
    column("sailed_angle", "Angle", cell_class: "card-top"),
    column("speed", "Median speed"),
    column("progress", "Progress"),
    column("reading_count", "Readings"),
  ]
  live table = data_table.table(points, point => "{point.sails.id} {point.round_angle}", @columns)

  <data_table.DataTable table={@table} label="Points">
    view cell(point, field) {
      match field {
        "sails.name" => <a class="row-link" href={labels.link_to(point)}>
          <SailsLabel of={point.sails}/>
        </a>
        "sailed_angle" => "{point.sailed_angle}°"
        "speed" => "{point.speed} kn"
        "progress" => "{point.progress.abs()} kn {labels.direction(point)}"
        else => "{@table.cell_text(point, field)}"
      }
    }
  </data_table.DataTable>
}
