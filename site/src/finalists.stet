// Sets the finalists against one another.
import ./ranking { ranking_gain }
import ./report { Report }
import ./varieties { Variety }

pub type Measure = average_gain | share_won | dry_gain

// A fraction, so that two shares aren't taken as equal just because they round to the same percent.
data Score { variety: Variety, amount: Int, out_of: Int = 1 }

fn Score.beats(self, other: Score) -> Bool { @amount * other.out_of > other.amount * @out_of }

// A variety has no score where it has too few trials, so luck can't make it the best.
fn score(report: Report, variety: Variety, measure: Measure) -> Score? {
  overall = report.overall(variety)
  gain = try ranking_gain(overall)
  match measure {
    :average_gain => Score { variety, amount: gain }
    :share_won => Score { variety, amount: overall.wins, out_of: overall.shared() }
    :dry_gain => Score { variety, amount: try report.dry_gain(variety) }
  }
}

// The finalists with the best score, which is none of them unless two can be compared.
pub fn best_at(measure: Measure, report: Report, finalists: [Variety]) -> List<Variety> {
  scores = finalists.filter_map(variety => score(report, variety, measure))
  if scores.size < 2 { return [] }
  scores.filter(it => not scores.any(other => other.beats(it))).map(it => it.variety)
}

// Each two of the finalists, once.
pub fn matchups(finalists: [Variety]) -> List<(Variety, Variety)> {
  var found = List<(Variety, Variety)>()
  for i, one in finalists {
    for other in finalists[i + 1..] { found.push((one, other)) }
  }

  found
}
