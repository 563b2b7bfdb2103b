// What each year was like, and which years were the driest.
import ./comparison { nearest, rounded_average }
import ./trials { Archive, Trial, Year }

pub const dry_year_count = 3

// `rain_percent` compares the year's rain with what's usual at the same sites.
pub data Season { year: Year, rain_percent: Int, average_yield: Int }

spec fn percent_of_usual(trials: [Trial]) -> Int {
  nearest(100 * trials.sum(trial => Int(trial.rain)), trials.sum(trial => trial.site.usual_rain))
}

spec fn rain_in(archive: Archive, year: Year) -> Int {
  percent_of_usual(archive.trials.filter(trial => trial.year == year))
}

// Every year that had a trial, from the earliest.
pub fn seasons_of(archive: Archive) -> List<Season> {
  claim every trial in archive.trials {
    any season in result { season.year == trial.year }
  }

  claim every season in result {
    any trial in archive.trials { trial.year == season.year }
  }

  claim every season in result { season.rain_percent == rain_in(archive, season.year) }
  claim every later in 0..result.size {
    every earlier in 0..later { result[earlier].year < result[later].year }
  }

  archive.trials
    .group_by(trial => trial.year)
    .map((year, trials) => Season {
      year,
      rain_percent: rain_percent(trials),
      average_yield: average_yield(trials),
    })
    .sorted_by(season => season.year)
}

fn rain_percent(trials: [Trial]) -> Int {
  claim result == percent_of_usual(trials)

  fell = trials.sum(trial => Int(trial.rain))
  rounded_average(100 * fell, trials.sum(trial => trial.site.usual_rain))
}

fn average_yield(trials: [Trial]) -> Int {
  plots = trials.flat_map(trial => trial.yields.values())
  if plots.is_empty() {
    0
  } else {
    rounded_average(plots.sum(harvest => Int(harvest)), plots.size)
  }
}

// These are the same years for every variety. If each were judged by the driest of its own trials,
// one that had only seen good years would seem to shrug off a drought.
pub fn driest(seasons: [Season]) -> List<Season> {
  claim result.size == min(3, seasons.size)
  claim every dry in result {
    seasons.has(dry)
      and every other in seasons { result.has(other) or other.rain_percent >= dry.rain_percent }
  }

  // No season is taken twice.
  claim every dry in result { result.count_of(dry) <= seasons.count_of(dry) }

  seasons.sorted_by(season => season.rain_percent).first_items(dry_year_count)
}

// The years that the page calls the driest, from the earliest.
pub fn driest_years(archive: Archive) -> List<Year> {
  // They're different years, and each had a trial.
  claim result.size <= 3
  claim every later in 0..result.size {
    every earlier in 0..later { result[earlier] < result[later] }
  }

  claim every year in result {
    any trial in archive.trials { trial.year == year }
  }

  // A year is only left out for three that were at least as dry.
  claim every trial in archive.trials {
    result.has(trial.year)
      or (result.size == 3
        and every year in result { rain_in(archive, year) <= rain_in(archive, trial.year) })
  }

  driest(seasons_of(archive)).map(season => season.year).sorted()
}

pub fn in_years(trials: [Trial], years: [Year]) -> List<Trial> {
  trials.filter(trial => years.has(trial.year))
}
