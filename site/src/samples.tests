// Small trials and farms for the tests to work out by hand.
import ./choices { Choices }
import ./field { Field, FieldChange }
import ./report { Report }
import ./sites { Site }
import ./trials { Archive, SowingDay, Trial, Year, Yield }
import ./varieties { Variety }

pub fn trial(
  site: Site,
  year: Year,
  plots: List<(Variety, Yield)> = [],
  sown: SowingDay = 20,
  rain: u16 = 600,
) -> Trial {
  Trial { site, year, sown, rain, yields: Map.of(plots, plot => plot) }
}

pub fn archive_of(trials: [Trial]) -> Archive {
  var archive = Archive()
  for each_trial in trials { archive.record(each_trial) }
  archive
}

// Trials like the example farm, one for each of `years`, that all gave the same yields.
pub fn trials_in(years: [Year], plots: List<(Variety, Yield)>) -> List<Trial> {
  years.map(year => trial(:millfield, year, plots))
}

// The example farm's report, which is against Bellwether. Years 1 to 3 are the dry ones.
pub fn report_on(trials: [Trial], choices: Choices = Choices()) -> Report {
  Report(archive_of(trials), [1, 2, 3], choices, choices.fields[0])
}

// Each field's id is its position.
pub fn farm_of(fields: List<Field>) -> Choices {
  var choices = Choices()
  for id, field in fields {
    if id > 0 { choices.add_field(0, id) }
    changes: List<FieldChange> = [
      :name(field.name),
      :area(field.area),
      :soil(field.soil),
      :sown(field.sown),
    ]
    for change in changes { choices.change_field(id, change) }
  }

  choices
}

// They're sown on Oct 15, Nov 5, Oct 25 and Oct 20.
pub fn four_fields() -> Choices {
  farm_of([
    Field { id: 0, name: "Home", area: 20, soil: :loam, sown: 25 },
    Field { id: 1, name: "Heath", area: 25, soil: :sand, sown: 46 },
    Field { id: 2, name: "Brook", area: 40, soil: :clay, sown: 35 },
    Field { id: 3, name: "Church", area: 30, soil: :loam, sown: 30 },
  ])
}
