// What one band's diagram recommends, in words.
import ../../src/diagram { Diagram, Gap, Plotted }
import ./labels { SailsLabel }

pub view BestUpwind(shown: Diagram) {
  <div class="best-upwind">
    <small>"Best measured progress upwind in {shown.band.label}"</small>
    if shown.upwind is some(best) { <Best best={best}/> } else { <NoAdvice/> }
  </div>
}

pub view MoreAdvice(shown: Diagram) {
  <div class="more-advice">
    if not shown.runners_up.is_empty() {
      <div class="runners-up">
        <h3>"The other sails at their best"</h3>
        <ul class="list">
          for point in shown.runners_up key point.sails.id { <Course point={point}/> }
        </ul>
      </div>
    }
    if shown.downwind is some(point) {
      <div class="downwind">
        <h3>"Best progress downwind"</h3>
        <ul class="list"><Course point={point}/></ul>
      </div>
    }
    if not shown.gaps.is_empty() {
      <div class="gaps">
        <h3>"Worth measuring next"</h3>
        <ul class="list">
          for i, gap in shown.gaps key i { <GapRow gap={gap}/> }
        </ul>
      </div>
    }
    <p class="muted">
      "The further a dot is from the center, the faster the boat, and the higher it is, the better its progress upwind. "
      "Each is the median of three or more unquestioned readings, from both sides. Choose one to see them."
    </p>
  </div>
}

view Best(best: Plotted) {
  <h2>"{best.sails.name} at {best.sailed_angle}°"</h2>
  <dl>
    <div><dt>"Speed to aim for"</dt><dd>"{best.speed} kn"</dd></div>
    <div><dt>"× cos {best.sailed_angle}° = progress"</dt><dd>"{best.progress} kn"</dd></div>
  </dl>
  <a href={labels.link_to(best)}>"The median of {best.reading_count} readings"</a>
}

view NoAdvice() {
  <h2>"Nothing to recommend yet"</h2>
  <p>
    "That takes three unquestioned readings with the same sails, at the same angle from 30° to 80°."
  </p>
}

view Course(point: Plotted) {
  <li>
    <div>
      <span><SailsLabel of={point.sails}/>" at {point.sailed_angle}°"</span>
      <small>"Sailing at {point.speed} kn"</small>
    </div>
    <strong class="number">"{point.progress.abs()} kn"</strong>
  </li>
}

view GapRow(gap: Gap) {
  <li>
    <div>
      <span><SailsLabel of={gap.sails}/>" at {gap.round_angle}°"</span>
      if gap.is_beside_best { <small>"Beside the best heading"</small> }
    </div>
    <span class="badge">"Needs {gap.readings_needed} more"</span>
  </li>
}
