// The advice for every band on one sheet, to print and keep by the helm.
import fields
import icons { Icon }
import extra/data_table { column }
import ../../src/diagram { Plotted }
import ./labels { SailsLabel }
import ./layout { Shell }

view CardScreen() at "/card" in Shell {
  live diagrams = await Server.diagram.all()

  <title>"Cockpit card"</title>
  <header>
    <hgroup>
      <h1>"Cockpit card"</h1>
      <p>"The best sails and heading that we've measured, by true wind and true angle."</p>
    </hgroup>
    <button class="screen-only" on.click={Window.print()}>
      <Icon name={icons.printer}/>"Print"
    </button>
  </header>
  <CardTable
    label="Upwind"
    lines={@diagrams.map(it => Line { wind: it.band.label, best: it.upwind })}
  />
  <CardTable
    label="Downwind"
    lines={@diagrams.map(it => Line { wind: it.band.label, best: it.downwind })}
  />
}

data Line { wind: Text, best: Plotted? }

Line is fields.Fields

view CardTable(label: Str, lines: List<Line>) {
  live columns = [
    column("wind", "Wind", sortable: false),
    column("sails", "Sails", cell_class: "card-top", has_data: false),
    column("angle", "Angle", numeric: true, has_data: false),
    column("speed", "Aim for", numeric: true, has_data: false),
    column("progress", "Progress", numeric: true, has_data: false),
  ]
  live table = data_table.table(lines, line => line.wind, @columns)

  <h2>{label}</h2>
  <data_table.Table table={@table} label={label}>
    view cell(line, field) {
      match (field, line.best) {
        ("wind", _) => <strong>{line.wind}</strong>
        ("sails", none) => <span class="muted">"No advice yet"</span>
        (_, none) => <span class="muted">"–"</span>
        ("sails", some(best)) => <SailsLabel of={best.sails}/>
        ("angle", some(best)) => <strong>"{best.sailed_angle}°"</strong>
        ("speed", some(best)) => "{best.speed} kn"
        (_, some(best)) => "{best.progress.abs()} kn"
      }
    }
  </data_table.Table>
}
