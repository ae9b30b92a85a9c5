// How some readings compare with the shared curve, taken together.
import ./entries { Entry, is_nearest_percent, percent_of }

// `percent` is none if none of the readings could be compared.
pub data Score { percent: Int?, compared_count: Int, reading_count: Int }

// The sum of the speeds over the sum of the curve's, for the unquestioned readings that have a
// point.
pub spec fn is_score_of(percent: Int?, entries: [Entry]) -> Bool {
  counted = comparable(entries)
  sailed = counted.sum(it => it.speed.units) * 10
  expected = counted.sum(it => it.curve_speed?.units else 0)
  if percent is some(figure) {
    is_nearest_percent(figure, sailed, expected)
  } else {
    counted.is_empty()
  }
}

pub spec fn sums_up(shown: Score, entries: [Entry]) -> Bool {
  is_score_of(shown.percent, entries)
    and shown.compared_count == comparable(entries).size
    and shown.reading_count == entries.size
}

spec fn comparable(entries: [Entry]) -> [Entry] {
  entries.filter(it => not it.is_questioned and it.curve_speed is not none)
}

pub fn score(entries: [Entry]) -> Score {
  claim sums_up(result, entries)

  compared = entries.filter(it => not it.is_questioned and it.curve_speed is not none)
  (sailed, expected) =
    (compared.sum(it => it.speed), compared.filter_map(it => it.curve_speed).sum())
  Score {
    percent: if compared.is_empty() { none } else { percent_of(sailed, expected) },
    compared_count: compared.size,
    reading_count: entries.size,
  }
}
