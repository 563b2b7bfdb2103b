// Whether a variety held up in the driest years, which the verdict and the plan both go by.
import ./comparison { mean_gain, tie_margin }
import ./report { Report }
import ./varieties { Variety }

// A variety held up if it did no worse than a tie.
pub const least_safe_gain = -tie_margin

// `untried` has no dry-year figure, and the other two hold theirs.
pub type DryRecord = untried | fell_behind(gain: Int) | held_up(gain: Int)

pub spec fn holds_up_in_drought(report: Report, variety: Variety) -> Bool {
  report.has_dry_figure(variety) and mean_gain(report.dry_trials, variety, report.current) >= -10
}

pub fn dry_record(dry_gain: Int?) -> DryRecord {
  claim match result {
    :untried => dry_gain is none
    :fell_behind(gain) => dry_gain == gain and gain < -10
    :held_up(gain) => dry_gain == gain and gain >= -10
  }

  gain = dry_gain else return :untried
  if gain < least_safe_gain { :fell_behind(gain) } else { :held_up(gain) }
}

// The dry-year figure of a variety that held up, and none for any other.
pub fn safe_dry_gain(report: Report, variety: Variety) -> Int? {
  if dry_record(report.dry_gain(variety)) is :held_up(gain) { gain } else { none }
}

expect dry_record(none) == :untried
expect dry_record(-11) == :fell_behind(-11) and dry_record(-10) == :held_up(-10)
