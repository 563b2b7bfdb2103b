// Sets the finalists against one another.
import ./ranking { ranking_gain }
import ./report { Report }
import ./varieties { Variety }

pub type Measure = average_gain | share_won | dry_gain

// A variety has no score where it has too few trials, so luck can't make it the best.
fn score(report: Report, variety: Variety, measure: Measure) -> Int? {
  overall = report.overall(variety)
  gain = try ranking_gain(overall)
  match measure {
    :average_gain => gain
    :share_won => overall.percent_won()
    :dry_gain => report.dry_gain(variety)
  }
}

// The finalists with the best score, which is none of them unless two can be compared.
pub fn best_at(measure: Measure, report: Report, finalists: [Variety]) -> List<Variety> {
  scores = finalists.filter_map(variety => score(report, variety, measure))
  if scores.size < 2 { return [] }
  finalists.filter(variety => score(report, variety, measure) == scores.max())
}

// Each two of the finalists, once.
pub fn matchups(finalists: [Variety]) -> List<(Variety, Variety)> {
  var found = List<(Variety, Variety)>()
  for i, one in finalists {
    for other in finalists[i + 1..] { found.push((one, other)) }
  }

  found
}
