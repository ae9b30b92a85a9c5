// Draws speed around a half circle of angles.
import ../../share/grid
import ../../src/diagram { Plotted }
import ../../src/entries { Entry }
import ../../src/sails { Sails }
import ./geometry { Scale, at, knots, radius }
import ./labels { SailsLabel }

// `best` is the point whose progress upwind is marked. No other dot covers it or `best_downwind`.
// `readings` are drawn beside the curves.
pub view Chart(
  points: List<Plotted>,
  best: Plotted? = none,
  best_downwind: Plotted? = none,
  readings: List<Entry> = [],
) {
  // What's drawn last is on top.
  live stacked = points.sorted_by(it => (it == best, it == best_downwind))

  // A questioned reading may be so far out that it would squash the rest, so it isn't drawn.
  live counted = readings.filter(it => not it.is_questioned)
  live scale =
    Scale.fitting(points.map(it => knots(it.speed)) + @counted.map(it => knots(it.speed)))

  <figure class="chart">
    <svg
      viewBox="-78 -352 416 682"
      role="group"
      aria-label="Boat speed at each angle to the true wind"
    >
      <Grid scale={@scale}/>
      if best is some(point) { <ProgressMark point={point} scale={@scale}/> }
      <Rims points={@stacked} scale={@scale}/>
      for entry in @counted { <ReadingMark entry={entry} scale={@scale}/> }
      <Curves points={points} scale={@scale}/>
      <Dots points={@stacked} scale={@scale}/>
    </svg>
    <figcaption>
      <Legend shown={points.map(it => it.sails) + @counted.map(it => it.sails)}/>
      if not readings.is_empty() {
        <span class="key muted">"● Shared curve · ○ This outing"</span>
      }
    </figcaption>
  </figure>
}

view Grid(scale: Scale) {
  live edge = at(grid.closest_heading, radius)

  <g aria-hidden="true">
    <path class="water" d="M 0 {-radius} A {radius} {radius} 0 0 1 0 {radius} Z"/>
    <path class="no-go" d="M 0 0 V {-radius} A {radius} {radius} 0 0 1 {@edge.x} {@edge.y} Z"/>
    for speed in scale.rings() {
      size = scale.distance(F64(speed))
      <path class="ring" d="M 0 {-size} A {size} {size} 0 0 1 0 {size}"/>
      <text class="ring-label" x="-8" y={size}>"{speed} kn"</text>
    }
    for angle in 0..=180 by 15 {
      (end, label) = (at(angle, radius), at(angle, radius + 19.0))
      <line class="ring" x2={end.x} y2={end.y}/>
      if angle > 0 { <text x={label.x} y={label.y}>"{angle}°"</text> }
    }
    <path class="wind" d="M 0 -344 V -308 M -7 -318 L 0 -307 L 7 -318"/>
    <text class="wind-label" x="-14" y="-328">"Wind"</text>
  </g>
}

// A line joins two points only if their pools are neighbors, so a missing angle shows as a gap.
view Curves(points: List<Plotted>, scale: Scale) {
  for point in points key (point.sails.id, point.round_angle) {
    spot = scale.spot(point.sailed_angle, knots(point.speed))
    neighbor = points.first_where(
      it => it.sails.id == point.sails.id and grid.wider(point.round_angle) == it.round_angle
    ) else continue
    end = scale.spot(neighbor.sailed_angle, knots(neighbor.speed))
    <line class="curve series-{point.sails.color}" x1={spot.x} y1={spot.y} x2={end.x} y2={end.y}/>
  }
}

fn tip_of(point: Plotted) -> Text {
  "{point.sails.name} at {point.sailed_angle}°: {point.speed} kn"
}

view Dots(points: List<Plotted>, scale: Scale) {
  for point in points key (point.sails.id, point.round_angle) {
    spot = scale.spot(point.sailed_angle, knots(point.speed))
    <g class="series-{point.sails.color}">
      <a href={labels.link_to(point)} aria-label={tip_of(point)} data-tip={tip_of(point)}>
        <circle class="point" cx={spot.x} cy={spot.y} r="4"/>
      </a>
    </g>
  }
}

// A clear rim gives a finger more to hit. The rims go under all the dots, so that none can take a
// press that's meant for another's.
view Rims(points: List<Plotted>, scale: Scale) {
  for point in points key (point.sails.id, point.round_angle) {
    spot = scale.spot(point.sailed_angle, knots(point.speed))
    <g class="series-{point.sails.color}" aria-hidden="true">
      // allow(a11y): the dot itself has this link, with a label.
      <a href={labels.link_to(point)} data-tip={tip_of(point)} tabindex="-1">
        <circle class="rim" cx={spot.x} cy={spot.y} r="8"/>
      </a>
    </g>
  }
}

view ReadingMark(entry: Entry, scale: Scale) {
  live spot = scale.spot(entry.angle, knots(entry.speed))
  live tip = "{entry.author}: {entry.speed} kn at {entry.angle}°"

  // A link at the top of a view would be HTML's, which an SVG doesn't draw. The keyboard skips
  // these links, since the table of readings has them too.
  <g class="series-{entry.sails.color}">
    <a href="/readings/{entry.id}" aria-label={@tip} data-tip={@tip} tabindex="-1">
      <circle class="reading" cx={@spot.x} cy={@spot.y} r="4"/>
    </a>
  </g>
}

// Progress upwind is a point's height above the center, so this carries it across to the axis.
view ProgressMark(point: Plotted, scale: Scale) {
  live spot = scale.spot(point.sailed_angle, knots(point.speed))

  <g class="progress series-{point.sails.color}">
    <path class="triangle" d="M 0 0 L {@spot.x} {@spot.y} H 0 Z"/>
    <line class="made-good" y2={@spot.y}/>
    <circle class="halo" cx={@spot.x} cy={@spot.y} r="9"/>
    <text x="-8" y={@spot.y}>"{point.progress} kn"</text>
    <text x="-8" y={@spot.y + 17.0}>"upwind"</text>
  </g>
}

view Legend(shown: List<Sails>) {
  for sails in Map.of(shown, it => (it.id, it)).values().sorted_by(it => it.color) {
    <SailsLabel of={sails}/>
  }
}
