// Sets the finalists against one another.
import ./comparison { loss_count, mean_gain, shared_count, win_count }
import ./ranking { ranking_gain }
import ./report { Report }
import ./varieties { Variety }

pub type Measure = average_gain | net_wins | dry_gain

spec fn can_be_judged(measure: Measure, report: Report, variety: Variety) -> Bool {
  shared_count(report.trials, variety, report.current) >= 5
    and if measure == :dry_gain { report.has_dry_figure(variety) }
}

// What a variety is judged by, as a numerator and a denominator.
spec fn figure(measure: Measure, report: Report, variety: Variety) -> (Int, Int) {
  match measure {
    :average_gain => (mean_gain(report.trials, variety, report.current), 1)
    :net_wins => {
      (won, lost, shared) = record_of(report, variety)
      (won - lost, shared)
    }
    :dry_gain => (mean_gain(report.dry_trials, variety, report.current), 1)
  }
}

spec fn is_greater(one: (Int, Int), other: (Int, Int)) -> Bool { one.0 * other.1 > other.0 * one.1 }

// Anyone would call a record better if it won more than it lost where the other did the opposite,
// or if it won as large a share of its trials and lost a smaller one.
spec fn has_plainly_better_record(report: Report, one: Variety, other: Variety) -> Bool {
  (won, lost, shared) = record_of(report, one)
  (other_won, other_lost, other_shared) = record_of(report, other)
  (won > lost and other_won < other_lost)
    or (won * other_shared >= other_won * shared and lost * other_shared < other_lost * shared)
}

spec fn record_of(report: Report, variety: Variety) -> (Int, Int, Int) {
  (
    win_count(report.trials, variety, report.current),
    loss_count(report.trials, variety, report.current),
    shared_count(report.trials, variety, report.current),
  )
}

// A fraction, so that two shares aren't taken as equal just because they round to the same percent.
data Score { variety: Variety, amount: Int, out_of: Int = 1 }

fn Score.beats(self, other: Score) -> Bool { @amount * other.out_of > other.amount * @out_of }

// A variety has no score where it has too few trials, so luck can't make it the best.
fn score(report: Report, variety: Variety, measure: Measure) -> Score? {
  claim (result is not none) == can_be_judged(measure, report, variety)
  claim if result is some(it) {
    it.variety == variety and (it.amount, it.out_of) == figure(measure, report, variety)
  }

  overall = report.overall(variety)
  gain = try ranking_gain(overall)
  match measure {
    :average_gain => Score { variety, amount: gain }
    :net_wins => Score { variety, amount: overall.wins - overall.losses, out_of: overall.shared() }
    :dry_gain => Score { variety, amount: try report.dry_gain(variety) }
  }
}

// The finalists with the best score, which is none of them unless two can be compared.
pub fn best_at(measure: Measure, report: Report, finalists: [Variety]) -> List<Variety> {
  spec judged = finalists.filter(variety => can_be_judged(measure, report, variety))
  claim every variety: Variety {
    result.has(variety)
      == (judged.size >= 2 and judged.has(variety) and every other in judged {
        not is_greater(figure(measure, report, other), figure(measure, report, variety))
      })
  }

  // The mark for wins and losses never leads a family away from a plainly better record.
  claim if measure == :net_wins {
    every best in result {
      every other in judged { not has_plainly_better_record(report, other, best) }
    }
  }

  scores = finalists.filter_map(variety => score(report, variety, measure))
  prove scores.size == judged.size
  prove every it in scores {
    judged.has(it.variety) and (it.amount, it.out_of) == figure(measure, report, it.variety)
  }

  prove every variety in judged {
    any it in scores { it.variety == variety }
  }

  prove every one in judged {
    every other in judged {
      if has_plainly_better_record(report, one, other) {
        is_greater(figure(:net_wins, report, one), figure(:net_wins, report, other))
      }
    }
  }

  if scores.size < 2 { return [] }
  scores.filter(it => not scores.any(other => other.beats(it))).map(it => it.variety)
}

// Each two of the finalists, once.
pub fn matchups(finalists: [Variety]) -> List<(Variety, Variety)> {
  claim 2 * result.size == finalists.size * (finalists.size - 1)
  claim every later in 0..finalists.size {
    every earlier in 0..later { result.has((finalists[earlier], finalists[later])) }
  }

  var found = List<(Variety, Variety)>()
  for i, one in finalists {
    invariant 2 * found.size == i * (2 * finalists.size - i - 1)
    invariant every earlier in 0..i {
      every later in earlier + 1..finalists.size {
        found.has((finalists[earlier], finalists[later]))
      }
    }

    found.append(finalists[i + 1..].map(other => (one, other)))
  }

  found
}
