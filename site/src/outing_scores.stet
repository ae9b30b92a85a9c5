// How an outing compares with the shared curve, overall and on each kind of course.
import ../../src/outings { OutingScores }
import ../../src/logbook { Score }

pub view Scores(scores: OutingScores) {
  <dl class="stats">
    <ScoreStat label="Of the shared curve" score={scores.overall}/>
    <ScoreStat label="Beating, to 60°" score={scores.beating}/>
    <ScoreStat label="Reaching" score={scores.reaching}/>
    <ScoreStat label="Running, from 140°" score={scores.running}/>
  </dl>
}

view ScoreStat(label: Str, score: Score) {
  <div>
    <dt>{label}</dt>
    <dd>
      if score.percent is some(percent) { "{percent}%" } else { "–" }
    </dd>
    <dd>"{score.compared_count} of {score.reading_count.with_noun("reading", "readings")}"</dd>
  </div>
}
