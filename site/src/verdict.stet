// The short answer that the page leads with.
import ./comparison { mean_gain, shared_count, tie_margin }
import ./drought { holds_up_in_drought, safe_dry_gain }
import ./meeting { head_to_head }
import ./ranking { Standing, ranking_gain }
import ./report { Report }
import ./varieties { Variety }

// In a `trade_off`, the current variety fails the filters, but nothing that passes them beats it.
pub type Verdict =
  | no_candidates
  | too_few_trials
  | stay
  | trade_off
  | change(leader: Standing, gain: Int)

spec fn has_met_often(report: Report, variety: Variety) -> Bool {
  shared_count(report.trials, variety, report.current) >= 5
}

spec fn none_gains_more_than(report: Report, limit: Int) -> Bool {
  every it in report.standings {
    if has_met_often(report, it.variety) {
      mean_gain(report.trials, it.variety, report.current) <= limit
    }
  }
}

pub fn verdict_of(report: Report) -> Verdict {
  // A family is only refused an answer when there isn't one to give.
  spec has_evidence = any it in report.standings { has_met_often(report, it.variety) }
  claim (result == :no_candidates) == report.standings.is_empty()
  claim (result == :too_few_trials) == (not report.standings.is_empty() and not has_evidence)

  // It's never told to stay when a well-tried variety gains more than a tie.
  spec is_unbeaten = has_evidence and none_gains_more_than(report, 10)
  claim (result is :stay | :trade_off) == is_unbeaten
  claim if result == :trade_off { not report.needs.are_met_by(report.current) }

  // It's never told to change on thin evidence, for a gain that would count as a tie, or to a
  // variety that another beats.
  claim if result is :change(leader, gain) {
    report.standings.has(leader)
      and leader.rank == 1
      and has_met_often(report, leader.variety)
      and gain == mean_gain(report.trials, leader.variety, report.current)
      and gain > 10
      and none_gains_more_than(report, gain)
  }

  // Of equal leaders, the headline goes to the one that's listed first.
  claim if result is :change(leader, _) { leader == report.standings[0] }

  // It's never advised to grow a wheat that fails its filters, whether that's a new one or its own.
  claim if result is :change(leader, _) { report.needs.are_met_by(leader.variety) }
  claim if result == :stay { report.needs.are_met_by(report.current) }

  // If any variety is ranked, the one at the top of the list is ranked first.
  prove if has_evidence { report.standings[0].rank == 1 }

  if report.standings.is_empty() { return :no_candidates }
  leader = report.standings.first_where(it => it.rank == 1) else return :too_few_trials
  gain = leader.comparison.average_gain() else panic("a ranked variety has shared trials")
  if gain > tie_margin { return :change(leader, gain) }
  if report.needs.allow(report.current) { :stay } else { :trade_off }
}

spec fn is_dry_contender(report: Report, standing: Standing) -> Bool {
  standing.rank is not none
    and report.has_dry_figure(standing.variety)
    and mean_gain(report.dry_trials, standing.variety, report.current) > 10
}

// The ranked varieties that gained the most in the driest years, if any did better than a tie.
pub fn best_in_dry_years(report: Report) -> (List<Variety>, Int)? {
  claim (result is not none) == any it in report.standings { is_dry_contender(report, it) }
  claim if result is some((varieties, gain)) {
    not varieties.is_empty() and every variety in varieties {
      gain == mean_gain(report.dry_trials, variety, report.current)
        and any it in report.standings { it.variety == variety and is_dry_contender(report, it) }
    }
  }

  // A contender is only passed over for one that did better.
  claim if result is some((varieties, gain)) {
    every it in report.standings {
      if is_dry_contender(report, it) {
        varieties.has(it.variety) or mean_gain(report.dry_trials, it.variety, report.current) < gain
      }
    }
  }

  gains =
    report.ranked().filter_map(it => report.dry_gain(it.variety).map(gain => (it.variety, gain)))
  prove every it in report.standings {
    if is_dry_contender(report, it) {
      gains.has((it.variety, mean_gain(report.dry_trials, it.variety, report.current)))
    }
  }

  (_, most) = try gains.filter(it => it.1 > tie_margin).max_by(it => it.1)
  (gains.filter(it => it.1 == most).map(it => it.0), most)
}

spec fn beats_current(report: Report, variety: Variety) -> Bool {
  mean_gain(report.trials, variety, report.current) > 10
}

spec fn could_be_fallback(report: Report, variety: Variety) -> Bool {
  has_met_often(report, variety)
    and beats_current(report, variety)
    and holds_up_in_drought(report, variety)
}

// Its figures are against the current variety.
pub data Fallback { variety: Variety, gain: Int, shared: Int, dry_gain: Int }

// What to grow in place of a leader that's untried in a drought, or that fell behind in one.
pub fn fallback_for(report: Report, leader: Variety) -> Fallback? {
  spec first = report.standings.first_where(it => could_be_fallback(report, it.variety))
  claim (result is none) == (holds_up_in_drought(report, leader) or first is none)
  claim if result is some(it) {
    first?.variety == it.variety
      and it.gain == mean_gain(report.trials, it.variety, report.current)
      and it.shared == shared_count(report.trials, it.variety, report.current)
      and it.dry_gain == mean_gain(report.dry_trials, it.variety, report.current)
  }

  // A family that falls back never gets the leader again, a wheat that fails its filters, or one
  // that did worse in the driest years than the leader did.
  claim if result is some(it) {
    it.variety != leader
      and report.needs.are_met_by(it.variety)
      and if report.has_dry_figure(leader) {
        it.dry_gain > mean_gain(report.dry_trials, leader, report.current)
      }
  }

  if safe_dry_gain(report, leader) is not none { return none }
  for standing in report.standings {
    gain = ranking_gain(standing.comparison) else continue
    if gain > tie_margin and safe_dry_gain(report, standing.variety) is some(dry_gain) {
      return Fallback {
        variety: standing.variety,
        gain,
        shared: standing.comparison.shared(),
        dry_gain,
      }
    }
  }

  none
}

// A variety's average gain over another, and the number of trials that grew both.
pub data Margin { variety: Variety, gain: Int, shared: Int }

spec fn is_margin_over(margin: Margin, report: Report, other: Variety) -> Bool {
  margin.gain == mean_gain(report.trials, margin.variety, other)
    and margin.shared == shared_count(report.trials, margin.variety, other)
}

spec fn is_rival(report: Report, variety: Variety, leader: Variety) -> Bool {
  has_met_often(report, variety)
    and shared_count(report.trials, variety, leader) >= 5
    and mean_gain(report.trials, variety, leader) > 10
}

// The ranked varieties that beat the leader head to head, each with its margin over the leader.
pub fn rivals_of(report: Report, leader: Variety) -> List<Margin> {
  claim result.map(it => it.variety)
    == report.standings.filter(it => is_rival(report, it.variety, leader)).map(it => it.variety)
  claim every it in result { is_margin_over(it, report, leader) }

  // The family is never left to find out from the Finalists tab that the leader was beaten.
  claim every it in report.standings {
    if it.rank is not none
        and head_to_head(report, it.variety, leader).gain is some(gain)
        and gain > 10 {
      any rival in result { rival.variety == it.variety and rival.gain == gain }
    }
  }

  var rivals = List<Margin>()
  for standing in report.standings {
    meeting = head_to_head(report, standing.variety, leader)
    if standing.rank is not none and meeting.gain is some(gain) and gain > tie_margin {
      rivals.push(Margin { variety: standing.variety, gain, shared: meeting.record.shared() })
    }
  }

  rivals
}

spec fn is_promising(report: Report, variety: Variety) -> Bool {
  0 < shared_count(report.trials, variety, report.current) < 5 and beats_current(report, variety)
}

// The first unranked variety that gains more than a tie, with its margin over the current one.
pub fn newcomer_in(report: Report) -> Margin? {
  spec first = report.standings.first_where(it => is_promising(report, it.variety))
  claim result?.variety == first?.variety
  claim if result is some(it) { is_margin_over(it, report, report.current) }

  // A family is never tempted by a wheat that fails its filters.
  claim if result is some(it) { report.needs.are_met_by(it.variety) }

  for standing in report.standings {
    gain = standing.comparison.average_gain() else continue
    if standing.rank is none and gain > tie_margin {
      return Margin { variety: standing.variety, gain, shared: standing.comparison.shared() }
    }
  }

  none
}
