// The first screen: one band's diagram, and what it recommends.
import icons { Icon }
import widgets/tabs { Tabs }
import ../../share/grid { Band }
import ../../src/diagram { Diagram }
import ../../src/sails
import ./advice { BestUpwind, MoreAdvice }
import ./chart { Chart }
import ./layout { Shell }
import ./point_table { PointTable }

view DiagramScreen(edit wind: Band? = none) at "/" in Shell {
  live diagrams = await Server.diagram.all()
  live locker = await Server.sails.list()

  // This is chosen once, so that a friend's readings can't swap the advice for another band's.
  var opening = @diagrams.max_by(it => (it.points.size, it.gaps.size))?.band
    else panic("every band has a diagram")
  live band = @wind else @opening
  live shown = @diagrams[Int(@band)]

  <header>
    <hgroup>
      <h1>"What our sloop can do"</h1>
      <p>"Choose the true wind, to see which sails and heading make the best progress."</p>
    </hgroup>
    <a class="button primary wide-only" href="/outings"><Icon name={icons.plus}/>"Log readings"</a>
  </header>
  if @locker.sails.is_empty() and @locker.may_change {
    <p class="alert primary">
      <span>
        "To begin, " <a href="/sails">"list the boat's sails"</a> " and "
        <a href="/crew">"invite your friends"</a> "."
      </span>
    </p>
  }
  <Tabs
    id="bands"
    class="bands"
    aria-label="True wind"
    items={Band.all}
    selected={@band}
    on.select={@wind = value}
  >
    view label(band) { <BandLabel of={@diagrams[Int(band)]}/> }
  </Tabs>
  <tabs.Panel id="bands" class="diagram">
    <BestUpwind shown={@shown}/>
    <Chart points={@shown.points} best={@shown.upwind} best_downwind={@shown.downwind}/>
    <MoreAdvice shown={@shown}/>
  </tabs.Panel>
  if not @shown.points.is_empty() {
    <section>
      <h2>"Every point in {@band.label}"</h2>
      <PointTable points={@shown.points} key={@band}/>
    </section>
  }
}

view BandLabel(of: Diagram) {
  <strong>{of.band.label}</strong>
  <small>
    if of.upwind is some(best) {
      <span class="sails series-{best.sails.color}">"best at {best.sailed_angle}°"</span>
    } else {
      "no advice yet"
    }
  </small>
}
