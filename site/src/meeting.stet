// Two varieties head to head, which the finalists, the verdict and the plan all go by.
import ./comparison { Comparison, compare, is_drawn_from, mean_gain, shared_count }
import ./ranking { ranking_gain }
import ./report { Report }
import ./varieties { Variety }

// How one variety did against another. `gain` is none if they met too seldom to say.
pub data Meeting { record: Comparison, gain: Int? }

// This isn't the difference between their gains over the current variety, since those may come
// from different trials.
pub fn head_to_head(report: Report, one: Variety, other: Variety) -> Meeting {
  claim is_drawn_from(result.record, report.trials, one, other)
  claim (result.gain is none) == (shared_count(report.trials, one, other) < 5)
  claim if result.gain is some(gain) { gain == mean_gain(report.trials, one, other) }

  record = compare(report.trials, one, other)
  Meeting { gain: ranking_gain(record), record }
}
