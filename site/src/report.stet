// Puts the rules together, to go from a family's choices to the figures for one of its fields.
import ./choices { Choices }
import ./comparison { Comparison, compare, is_drawn_from, mean_gain, shared_count }
import ./field { Field }
import ./needs { Needs }
import ./ranking { Standing, has_enough, has_right_ranks, is_in_order, standings }
import ./seasons { in_years }
import ./trials { Archive, Trial, Year }
import ./varieties { Variety }

// There are only a few dry years, so they're held to a lower bar than a rank is.
pub const fewest_dry_trials = 3

pub type Report {
  pub readonly current: Variety,
  pub readonly needs: Needs,
  pub readonly trials: List<Trial>,
  pub readonly dry_trials: List<Trial>,
  pub readonly standings: List<Standing>,
}
  // Whatever is given a report can rely on its ranking.
  claim every it in @standings { is_drawn_from(it.comparison, @trials, it.variety, @current) }
  claim every it in @standings { @needs.are_met_by(it.variety) }
  claim has_right_ranks(@standings)
  claim is_in_order(@standings)
  claim every later in 0..@standings.size {
    every earlier in 0..later { @standings[earlier].variety != @standings[later].variety }
  }

pub fn Report.new(archive: Archive, dry_years: [Year], choices: Choices, field: Field) -> Report {
  claim result.current == choices.current and result.needs == choices.needs
  claim result.trials
    == archive.trials.filter(trial => choices.conditions_on(field).is_like(trial, choices.likeness))
  claim result.dry_trials == result.trials.filter(trial => dry_years.has(trial.year))

  // No figure in the ranking comes from a trial that's unlike the field.
  claim every it in result.standings {
    it.comparison == compare(result.trials, it.variety, choices.current)
  }

  // A variety is listed if it passes the filters, however few trials it has.
  claim is_permutation(
    result.standings.map(it => it.variety),
    choices.needs.candidates(choices.current),
  )

  trials = choices.conditions_on(field).similar_trials(archive, choices.likeness)
  Report {
    current: choices.current,
    needs: choices.needs,
    dry_trials: in_years(trials, dry_years),
    standings: standings(trials, choices.needs.candidates(choices.current), choices.current),
    trials,
  }
}

pub fn Report.ranked(self) -> List<Standing> {
  claim result == @standings.filter(it => has_enough(it.comparison))

  @standings.filter(it => it.rank is not none)
}

pub fn Report.unranked(self) -> List<Standing> {
  claim result == @standings.filter(it => not has_enough(it.comparison))

  @standings.filter(it => it.rank is none)
}

// This is none for a variety that isn't listed, as well as for one with too few trials.
pub fn Report.rank_of(self, variety: Variety) -> Int? {
  claim every it in @standings {
    if it.variety == variety { result == it.rank }
  }

  claim result is none or any it in @standings { it.variety == variety }

  standing = try @standings.first_where(it => it.variety == variety)
  standing.rank
}

// A finalist has figures even when a filter keeps it out of the standings.
pub fn Report.overall(self, variety: Variety) -> Comparison {
  claim is_drawn_from(result, @trials, variety, @current)

  compare(@trials, variety, @current)
}

pub fn Report.in_dry_years(self, variety: Variety) -> Comparison {
  claim is_drawn_from(result, @dry_trials, variety, @current)

  compare(@dry_trials, variety, @current)
}

pub spec fn Report.has_dry_figure(self, variety: Variety) -> Bool {
  shared_count(@dry_trials, variety, @current) >= 3
}

// The average gain in the dry years, if there are enough trials to say.
pub fn Report.dry_gain(self, variety: Variety) -> Int? {
  claim (result is not none) == @has_dry_figure(variety)
  claim if result is some(gain) { gain == mean_gain(@dry_trials, variety, @current) }

  dry = @in_dry_years(variety)
  if dry.shared() < fewest_dry_trials { none } else { dry.average_gain() }
}

// A family that goes by the ranks is never led to a wheat that did worse beside their own.
pub proof fn a_better_rank_means_a_better_gain(report: Report, one: Standing, other: Standing) {
  require report.standings.has(one) and report.standings.has(other)

  spec gain = mean_gain(report.trials, one.variety, report.current)
  spec other_gain = mean_gain(report.trials, other.variety, report.current)
  claim if one.rank is some(rank) and other.rank is some(other_rank) {
    (rank < other_rank) == (gain > other_gain)
  }
}
