// The tables of readings, each beside the shared curve's speed at the same point.
import extra/data_table { Query }
import ../../share/minutes
import ../../share/paging { Page, PageRequest }
import ../../share/reading_columns { Column }
import ../../src/entries { Entry }
import ./labels { AngleLabel, Percent, SailsLabel }

// An outing's readings are all here, so the page sorts them and cuts them into pages.
pub view OutingReadings(entries: List<Entry>) {
  live columns = table_columns(shows_minutes: entries.any(it => it.minute is not none))
  live table = data_table.table(entries, entry => entry.id, @columns)

  <Readings table={@table}/>
}

// The server does that for a point's. `shown` is its latest answer, and may be behind `request`.
pub view PointReadings(shown: Page<Entry>, request: PageRequest, on.query: Query) {
  live columns = table_columns(shows_minutes: false)
  live table = data_table.table(
    shown.rows,
    entry => entry.id,
    @columns,
    Query { sort: request.sort, page: request.page, page_size: request.page_size },
    server_total: shown.total,
    is_loading: shown.request != request,
    server_sorts: @columns.size,
    on.query: on.query(value),
  )

  <Readings table={@table}/>
}

fn table_columns(shows_minutes: Bool) -> List<data_table.Column> {
  Column.all.map(
    column => data_table.column(
      column.field,
      column.label,
      hidden: column is :minute and not shows_minutes,
      cell_class: cell_class(column),
    )
  )
}

table cell_class(column: Column) -> HtmlName? {
  :curve_speed or :author => "wide-only"
  :percent                => "card-top"
  else                    => none
}

const one_page = Query {}.page_size

view Readings(table: data_table.table<Entry>) {
  <data_table.Table table={table} label="Readings" empty="No readings have been logged here.">
    view cell(entry, field) {
      match Column.for_field(field) else panic("the table has only these columns") {
        :sails => <a class="row-link" href="/readings/{entry.id}">
          <SailsLabel of={entry.sails}/>
        </a>
        :minute => if entry.minute is some(minute) {
          {minutes.label(minute)}
        } else {
          <span class="muted">"Typed"</span>
        }
        :wind => "{entry.wind} kn"
        :angle => <AngleLabel angle={entry.angle} side={entry.side}/>
        :speed => <strong>"{entry.speed} kn"</strong>
        :curve_speed => if entry.curve_speed is some(speed) {
          "{speed} kn"
        } else {
          <span class="muted">"No point yet"</span>
        }
        :percent => if entry.is_questioned {
          <span class="badge warning">"Questioned"</span>
        } else {
          <Percent of_curve={entry.percent}/>
        }
        :author => "{table.cell_text(entry, field)}"
      }
    }
  </data_table.Table>
  if table.total is some(total) and total > one_page { <data_table.Footer table={table}/> }
}
