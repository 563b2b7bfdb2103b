// The short answer that the page leads with.
import ./comparison { tie_margin }
import ./ranking { Standing }
import ./report { Report }
import ./varieties { Variety }

pub type Verdict = no_candidates | too_few_trials | stay | change(leader: Standing, gain: Int)

pub fn verdict_of(standings: [Standing]) -> Verdict {
  // A family is never told to change on thin evidence, or for a gain that would count as a tie.
  claim if result is :change(leader, gain) {
    standings.has(leader)
      and leader.rank == 1
      and leader.comparison.average_gain() == gain
      and gain > tie_margin
  }

  // It's only told to stay if the leader gains no more than that.
  claim if result == :stay {
    any it in standings {
      it.rank == 1 and it.comparison.average_gain() is some(gain) and gain <= tie_margin
    }
  }

  if standings.is_empty() { return :no_candidates }
  leader = standings.first_where(it => it.rank == 1) else return :too_few_trials
  gain = leader.comparison.average_gain() else panic("a ranked variety has shared trials")
  if gain > tie_margin { :change(leader, gain) } else { :stay }
}

// The ranked variety that gained the most in the driest years, if any did better than a tie.
pub fn best_in_dry_years(report: Report) -> (Variety, Int)? {
  gains =
    report.ranked().filter_map(it => report.dry_gain(it.variety).map(gain => (it.variety, gain)))
  gains.filter(it => it.1 > tie_margin).max_by(it => it.1)
}
