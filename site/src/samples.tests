// Small trials for the tests to work out by hand.
import ./sites { Site }
import ./trials { Archive, SowingDay, Trial, Year, Yield }
import ./varieties { Variety }

pub fn trial(
  site: Site,
  year: Year,
  plots: List<(Variety, Yield)> = [],
  sown: SowingDay = 20,
  rain: u16 = 600,
) -> Trial {
  Trial { site, year, sown, rain, yields: Map.of(plots, plot => plot) }
}

pub fn archive_of(trials: [Trial]) -> Archive {
  var archive = Archive()
  for each_trial in trials { archive.record(each_trial) }
  archive
}
