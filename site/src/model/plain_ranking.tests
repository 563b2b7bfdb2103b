// A slow, plain model of the ranking, which the rest of the model builds on. The model shares no
// code with the page's rules, so that one slip can't change both.
import ../conditions { Conditions, Likeness }
import ../made_up { made_up_archive }
import ../needs { Needs }
import ../sites { Site }
import ../varieties { Variety }

pub data Plot { site: Site, year: Int, rain: Int, variety: Variety, harvest: Int }

fn plots_like(conditions: Conditions, likeness: Likeness) -> List<Plot> {
  (steps, millimeters, days) = match likeness {
    :close => (0, 75, 10)
    :similar => (0, 125, 15)
    :broad => (1, 175, 20)
  }

  var plots = List<Plot>()
  for trial in made_up_archive().trials {
    if (Int(trial.site.soil) - Int(conditions.soil)).abs() > steps { continue }
    if (trial.site.usual_rain - conditions.rain).abs() > millimeters { continue }
    if (trial.sown - conditions.sown).abs() > days { continue }
    for variety, harvest in trial.yields {
      plots.push(Plot { site: trial.site, year: trial.year, rain: trial.rain, variety, harvest })
    }
  }

  plots
}

pub fn gaps(plots: [Plot], variety: Variety, current: Variety) -> List<Int> {
  var found = List<Int>()
  ours = plots.filter(plot => plot.variety == current)
  for theirs in plots.filter(plot => plot.variety == variety) {
    for plot in ours {
      if plot.site == theirs.site and plot.year == theirs.year {
        found.push(theirs.harvest - plot.harvest)
      }
    }
  }

  found
}

pub fn mean(numbers: [Int]) -> F64 { (F64(numbers.sum()) / F64(numbers.size)).round() }

pub fn unsigned(hundredths: F64) -> Text { (hundredths.abs() / 100.0).to_fixed(2) }

pub fn shown(hundredths: F64) -> Text {
  sign = if hundredths > 0.0 { "+" } else if hundredths < 0.0 { "−" } else { "" }
  "{sign}{unsigned(hundredths)}"
}

pub fn wins(all: [Int]) -> Int { all.count(gap => gap > 10) }

pub fn ties(all: [Int]) -> Int { all.count(gap => gap.abs() <= 10) }

pub fn losses(all: [Int]) -> Int { all.count(gap => gap < -10) }

pub fn record(all: [Int]) -> Text { "{wins(all)}–{ties(all)}–{losses(all)}" }

pub fn dry_figure(dry: [Int]) -> Text {
  match dry.size {
    0 => "No trials"
    1 => "Only 1 trial"
    2 => "Only 2 trials"
    else => "{shown(mean(dry))} in {dry.size} trials"
  }
}

pub fn passes(variety: Variety, needs: Needs) -> Bool {
  if needs.rust is some(least) and variety.rust < least { return false }
  if needs.septoria is some(least) and variety.septoria < least { return false }
  if needs.fusarium is some(least) and variety.fusarium < least { return false }
  if needs.tallest is some(most) and variety.height > most { return false }
  needs.ripening is none or needs.ripening == variety.ripening
}

pub data Setup {
  conditions: Conditions,
  likeness: Likeness,
  current: Variety,
  needs: Needs = Needs {},
}

// A variety's gaps over the current one, in all the trials and in the dry ones.
pub data Tried { variety: Variety, all: List<Int>, dry: List<Int> }

pub data Model { setup: Setup, plots: List<Plot>, ranked: List<Tried>, unranked: List<Tried> }

pub fn tried(plots: [Plot], variety: Variety, current: Variety) -> Tried {
  dry_plots = plots.filter(plot => plot.year is 2018 | 2020 | 2022)
  Tried { variety, all: gaps(plots, variety, current), dry: gaps(dry_plots, variety, current) }
}

pub fn model_of(setup: Setup) -> Model {
  plots = plots_like(setup.conditions, setup.likeness)
  others = Variety.all
    .filter(it => it != setup.current and passes(it, setup.needs))
    .map(it => tried(plots, it, setup.current))
  Model {
    setup,
    plots,
    ranked: others
      .filter(it => it.all.size >= 5)
      .sorted_by(it => (-mean(it.all), -it.all.size, copy it.variety.label)),
    unranked: others
      .filter(it => it.all.size < 5)
      .sorted_by(it => (-it.all.size, copy it.variety.label)),
  }
}

pub fn Model.rank(self, one: Tried) -> Int {
  1 + @ranked.count(other => mean(other.all) > mean(one.all))
}
