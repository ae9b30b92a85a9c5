// One point of the diagram, and the readings behind it.
import ../../share/grid { Angle, Band }
import ../../share/paging { PageRequest }
import ../../src/diagram
import ./labels
import ./layout { Shell }
import ./reading_table { PointReadings }

view PointScreen(
  band: Band,
  sails_id: Text,
  round_angle: Angle,
  edit sort: Text = "",
  edit page: Int = 1,
  edit page_size: Int = 25,
) at "/points/{band}/{sails_id}/{round_angle}" in Shell {
  live report = await Server.diagram.point_report(
    band,
    sails_id,
    round_angle,
    request: PageRequest { sort: @sort, page: @page, page_size: @page_size },
  )

  live request = PageRequest { sort: @sort, page: @page, page_size: @page_size }
  live heading = "{@report.sails.name} at {@report.point?.sailed_angle else round_angle}°"

  <title>{@heading}</title>
  <header>
    <hgroup>
      <h1>{@heading}</h1>
      <p>"On the diagram for " <a href="/?wind={band.name}">{band.label}</a></p>
      if grid.pooled_at(round_angle) is some((closest, widest)) {
        <p>"Pools the readings from {closest}° to {widest}°"</p>
      }
    </hgroup>
  </header>
  if @report.point is some(point) {
    <dl class="stats">
      <div><dt>"Median speed"</dt><dd>"{point.speed} kn"</dd></div>
      <div>
        <dt>"Progress {labels.direction(point)}"</dt>
        <dd>"{point.progress.abs()} kn"</dd>
      </div>
      <div><dt>"Unquestioned readings"</dt><dd>"{point.reading_count}"</dd></div>
    </dl>
  } else {
    <p class="alert">"There's no point here until it has three unquestioned readings."</p>
  }
  <PointReadings
    shown={@report.readings}
    request={@request}
    on.query={(@sort, @page, @page_size) = (value.sort, value.page, value.page_size)}
  />
}
