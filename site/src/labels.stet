// How things are named and written, so that they read the same on every screen.
import ../../share/grid { Angle }
import ../../share/measurement { Measurement, Side }
import ../../src/diagram { Plotted }
import ../../src/sails { Sails }

// The sails' name, after a dot in the color of their curve.
pub view SailsLabel(of: Sails) { <span class="sails series-{of.color}">{of.name}</span> }

pub view AngleLabel(angle: Angle, side: Side) {
  <span>
    "{angle}° "
    <abbr class="side-{side.name}" title={side.label}>{side.label.first_bytes(1)}</abbr>
  </span>
}

// A speed as a percentage of the shared curve's. Within 3% is no more than the instruments' noise.
pub view Percent(of_curve: Int?) {
  if of_curve is some(percent) {
    <span class="badge" class.success={percent > 103} class.danger={percent < 97}>
      "{percent}%"
    </span>
  } else {
    <span class="muted">"–"</span>
  }
}

pub fn summary(logged: Measurement) -> Text {
  kind = if logged.is_apparent { "apparent wind" } else { "wind" }
  "{logged.speed} kn at {logged.angle}° on {logged.side.name}, in {logged.wind} kn of {kind}"
}

pub fn direction(point: Plotted) -> Str {
  if point.sailed_angle <= 90 { "upwind" } else { "downwind" }
}

// This goes by the pool, so that a link still works after more readings have moved the point.
pub fn link_to(point: Plotted) -> Href {
  "/points/{point.band.name}/{point.sails.id}/{point.round_angle}"
}
