// The conditions that a wheat grows in on one field, and which trials resemble them.
import ./sites { Site, Soil }
import ./trials { Archive, SowingDay, Trial }

pub const least_rain = 450
pub const most_rain = 950

// Millimeters in a usual year. The range covers every trial site.
pub type Rainfall = Int where least_rain <= it <= most_rain

// One field's soil and sowing time, with the whole farm's rain.
pub data Conditions { soil: Soil, rain: Rainfall, sown: SowingDay }

// How far a trial may be from a field, in each of the three ways, and still count.
pub table Likeness | label: Str | soil_steps: Int | rain_gap: Int | day_gap: Int {
  close            | "Close"    | 0               | 75            | 10
  similar          | "Similar"  | 0               | 125           | 15
  broad            | "Broad"    | 1               | 175           | 20
}

claim every it: Likeness {
  (it.soil_steps, it.rain_gap, it.day_gap) == match it {
    :close => (0, 75, 10)
    :similar => (0, 125, 15)
    :broad => (1, 175, 20)
  }
}

// "The next soil" goes by this order, in the code and in the claims alike.
claim Soil.all == [Soil.sand, :loam, :clay_loam, :clay]

pub fn Conditions.is_like_soil(self, soil: Soil, likeness: Likeness) -> Bool {
  (Int(soil) - Int(@soil)).abs() <= likeness.soil_steps
}

// A site is matched by its usual rain, and not by the rain of one year. Otherwise a drought would
// look unlike the field, and the years that matter most would be left out.
pub fn Conditions.is_like_site(self, site: Site, likeness: Likeness) -> Bool {
  @is_like_soil(site.soil, likeness) and (site.usual_rain - @rain).abs() <= likeness.rain_gap
}

pub fn Conditions.is_like(self, trial: Trial, likeness: Likeness) -> Bool {
  claim result
    == (Int(@soil) - likeness.soil_steps <= Int(trial.site.soil) <= Int(@soil) + likeness.soil_steps
      and @rain - likeness.rain_gap <= trial.site.usual_rain <= @rain + likeness.rain_gap
      and @sown - likeness.day_gap <= trial.sown <= @sown + likeness.day_gap)

  @is_like_site(trial.site, likeness) and (trial.sown - @sown).abs() <= likeness.day_gap
}

pub fn Conditions.similar_trials(self, archive: Archive, likeness: Likeness) -> List<Trial> {
  archive.trials.filter(trial => @is_like(trial, likeness))
}

// Loosening the match never loses a trial.
pub proof fn a_looser_match_keeps_every_trial(conditions: Conditions, trial: Trial) {
  claim if conditions.is_like(trial, :close) { conditions.is_like(trial, :similar) }
  claim if conditions.is_like(trial, :similar) { conditions.is_like(trial, :broad) }
}

// A trial is never picked or dropped for how its year turned out.
pub proof fn the_harvest_has_no_say(
  conditions: Conditions,
  likeness: Likeness,
  one: Trial,
  other: Trial,
) {
  claim if one.site == other.site and one.sown == other.sown {
    conditions.is_like(one, likeness) == conditions.is_like(other, likeness)
  }
}

claim every site: Site { least_rain <= site.usual_rain <= most_rain }
