// Small trials for the tests to work out by hand.
import ./choices { Choices }
import ./report { Report }
import ./sites { Site }
import ./trials { Archive, SowingDay, Trial, Year, Yield }
import ./varieties { Variety }

pub fn trial(
  site: Site,
  year: Year,
  plots: List<(Variety, Yield)> = [],
  sown: SowingDay = 20,
  rain: u16 = 600,
) -> Trial {
  Trial { site, year, sown, rain, yields: Map.of(plots, plot => plot) }
}

pub fn archive_of(trials: [Trial]) -> Archive {
  var archive = Archive()
  for each_trial in trials { archive.record(each_trial) }
  archive
}

// Trials like the example farm, one for each of `years`, that all gave the same yields.
pub fn trials_in(years: [Year], plots: List<(Variety, Yield)>) -> List<Trial> {
  years.map(year => trial(:millfield, year, plots))
}

// The example farm's report, which is against Bellwether. Years 1 to 3 are the dry ones.
pub fn report_on(trials: [Trial], choices: Choices = Choices()) -> Report {
  Report(archive_of(trials), [1, 2, 3], choices, choices.fields[0])
}
