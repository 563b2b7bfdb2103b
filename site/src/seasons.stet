// What each year was like, and which years were the driest.
import ./comparison { rounded_average }
import ./trials { Archive, Trial, Year }

pub const dry_year_count = 3

// `rain_percent` compares the year's rain with what's usual at the same sites.
pub data Season { year: Year, rain_percent: Int, average_yield: Int }

// Every year that had a trial, from the earliest.
pub fn seasons_of(archive: Archive) -> List<Season> {
  archive.trials
    .group_by(trial => trial.year)
    .map((year, trials) => Season {
      year,
      rain_percent: rain_percent(trials),
      average_yield: average_yield(trials),
    })
    .sorted_by(season => season.year)
}

fn rain_percent(trials: [Trial]) -> Int {
  fell = trials.sum(trial => Int(trial.rain))
  rounded_average(100 * fell, trials.sum(trial => trial.site.usual_rain))
}

fn average_yield(trials: [Trial]) -> Int {
  plots = trials.flat_map(trial => trial.yields.values())
  if plots.is_empty() {
    0
  } else {
    rounded_average(plots.sum(harvest => Int(harvest)), plots.size)
  }
}

// These are the same years for every variety. If each were judged by the driest of its own trials,
// one that had only seen good years would seem to shrug off a drought.
pub fn driest(seasons: [Season]) -> List<Season> {
  claim result.size == min(dry_year_count, seasons.size)
  claim every dry in result {
    seasons.has(dry)
      and every other in seasons { result.has(other) or other.rain_percent >= dry.rain_percent }
  }

  seasons.sorted_by(season => season.rain_percent).first_items(dry_year_count)
}

pub fn in_years(trials: [Trial], years: [Year]) -> List<Trial> {
  trials.filter(trial => years.has(trial.year))
}
