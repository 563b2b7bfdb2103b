// Puts the rules together, to go from a family's choices to the figures that the page shows.
import ./choices { Choices }
import ./comparison { Comparison, compare }
import ./ranking { Standing, standings }
import ./seasons { in_years }
import ./trials { Archive, Trial, Year }
import ./varieties { Variety }

// There are only a few dry years, so they're held to a lower bar than a rank is.
pub const fewest_dry_trials = 3

pub type Report {
  pub readonly current: Variety,
  pub readonly trials: List<Trial>,
  pub readonly dry_trials: List<Trial>,
  pub readonly standings: List<Standing>,
}

pub fn Report.new(archive: Archive, dry_years: [Year], choices: Choices) -> Report {
  claim result.current == choices.current
  claim result.trials
    == archive.trials.filter(trial => choices.farm.is_like(trial, choices.likeness))
  claim result.dry_trials == result.trials.filter(trial => dry_years.has(trial.year))

  // No figure in the ranking comes from a trial that's unlike the farm.
  claim every it in result.standings {
    it.comparison == compare(result.trials, it.variety, choices.current)
  }

  // A variety is listed if it passes the filters, however few trials it has.
  claim is_permutation(
    result.standings.map(it => it.variety),
    choices.needs.candidates(choices.current),
  )
  claim every it in result.standings { (it.rank is none) == (it.comparison.shared() < 5) }

  trials = choices.farm.similar_trials(archive, choices.likeness)
  Report {
    current: choices.current,
    dry_trials: in_years(trials, dry_years),
    standings: standings(trials, choices.needs.candidates(choices.current), choices.current),
    trials,
  }
}

pub fn Report.ranked(self) -> List<Standing> { @standings.filter(it => it.rank is not none) }

pub fn Report.unranked(self) -> List<Standing> { @standings.filter(it => it.rank is none) }

pub fn Report.rank_of(self, variety: Variety) -> Int? {
  standing = try @standings.first_where(it => it.variety == variety)
  standing.rank
}

pub fn Report.overall(self, variety: Variety) -> Comparison { compare(@trials, variety, @current) }

pub fn Report.in_dry_years(self, variety: Variety) -> Comparison {
  compare(@dry_trials, variety, @current)
}

// The average gain in the dry years, if there are enough trials to say.
pub fn Report.dry_gain(self, variety: Variety) -> Int? {
  dry = @in_dry_years(variety)
  if dry.shared() < fewest_dry_trials { none } else { dry.average_gain() }
}
