// A diagram's points, in figures.
import extra/data_table { column }
import ../../src/diagram { Plotted }
import ./labels { SailsLabel }

pub view PointTable(points: List<Plotted>) {
  live columns = [
    column("sails.name", "Sails", filter: true),
    column("angle", "Angle", cell_class: "card-top"),
    column("speed", "Median speed"),
    column("progress", "Progress"),
    column("reading_count", "Readings"),
  ]
  live table = data_table.table(points, point => "{point.sails.id} {point.pool_angle}", @columns)

  <data_table.DataTable table={@table} label="Points">
    view cell(point, field) {
      match field {
        "sails.name" => <a class="row-link" href={labels.link_to(point)}>
          <SailsLabel of={point.sails}/>
        </a>
        "angle" => "{point.angle}°"
        "speed" => "{point.speed} kn"
        "progress" => "{point.progress.abs()} kn {labels.direction(point)}"
        else => "{@table.cell_text(point, field)}"
      }
    }
  </data_table.DataTable>
}
