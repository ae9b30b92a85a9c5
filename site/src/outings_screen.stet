// Every outing, with the latest first.
import icons { Icon }
import locale
import extra/data_table { column }
import ../../src/outings
import ./labels { Percent }
import ./layout { Shell }
import ./outing_forms { NewOutingDialog }

view OutingsScreen() at "/outings" in Shell {
  live listed = await Server.outings.list()
  live columns = [
    column("title", "Outing", cell_class: "wrap"),
    column("date", "Date"),
    column("logged_by", "Logged by", cell_class: "wrap"),
    column("reading_count", "Readings"),
    column("percent", "Of curve", cell_class: "card-top"),
  ]
  live table = data_table.table(@listed, outing => outing.id, @columns)
  var is_starting = false

  <title>"Outings"</title>
  <header>
    <hgroup>
      <h1>"Outings"</h1>
      <p>"Open one to log readings, and to see how it compares with the shared curve."</p>
    </hgroup>
    <button class="primary" on.click={@is_starting = true}>
      <Icon name={icons.plus}/>"Start an outing"
    </button>
  </header>
  <data_table.DataTable table={@table} label="Outings" empty="There are no outings yet.">
    view cell(outing, field) {
      match field {
        "title" => <a class="row-link" href="/outings/{outing.id}">{outing.title}</a>
        "date" => "{locale.date(outing.date)}"
        "percent" => <Percent of_curve={outing.percent}/>
        else => "{@table.cell_text(outing, field)}"
      }
    }
  </data_table.DataTable>
  if @is_starting { <NewOutingDialog on.close={@is_starting = false}/> }
}
