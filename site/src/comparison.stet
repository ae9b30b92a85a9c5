// How an outing compares with the shared curve, in a drawing and in figures.
import widgets/tabs { Tabs }
import ../../share/grid { Band }
import ../../src/outings { OutingReport, OutingScores }
import ../../src/scores { Score }
import ./chart { Chart }

pub view Comparison(report: OutingReport) {
  var chosen: Band? = none
  live bands = Band.all.filter(band => report.entries.any(it => it.pool.band == band))

  // Until a band is chosen, the drawing follows the latest reading.
  live shown = if @chosen is some(band) and @bands.has(band) {
    band
  } else {
    report.entries.first()?.pool.band
  }

  if @shown is some(band) {
    <div class="comparison">
      <div class="stack">
        <Scores scores={report.scores}/>
        <small class="muted">
          "Each reading is compared with the curve for the same sails, wind and angle, unless it's questioned or there's no point there. The curve includes this outing."
        </small>
      </div>
      <div>
        <Tabs
          id="bands"
          aria-label="True wind"
          items={@bands}
          selected={band}
          on.select={@chosen = value}
        >
          view label(tab) { {tab.label} }
        </Tabs>
        <tabs.Panel id="bands">
          <Chart
            points={report.curve.filter(it => it.band == band)}
            readings={report.entries.filter(it => it.pool.band == band)}
          />
        </tabs.Panel>
      </div>
    </div>
  } else {
    <p class="empty">"Log a reading, and it will be drawn here against the shared curve."</p>
  }
}

view Scores(scores: OutingScores) {
  <dl class="stats">
    <ScoreStat label="Of the shared curve" score={scores.overall}/>
    <ScoreStat label="Beating, to 60°" score={scores.beating}/>
    <ScoreStat label="Reaching" score={scores.reaching}/>
    <ScoreStat label="Running, from 140°" score={scores.running}/>
  </dl>
}

view ScoreStat(label: Str, score: Score) {
  <div>
    <dt>{label}</dt>
    <dd>
      if score.percent is some(percent) { "{percent}%" } else { "–" }
    </dd>
    <dd>"{score.compared_count} of {score.reading_count.with_noun("reading", "readings")}"</dd>
  </div>
}
