// Checks the ranking on the page against a slow, plain model, which shares no code with it.
import test_tabs { BrowserTab, css, open_tab }
import ./farm { Farm, Likeness, Rainfall }
import ./made_up { made_up_archive }
import ./sites { Site, Soil }
import ./trials { SowingDay }
import ./varieties { Variety }

data Plot { site: Site, year: Int, variety: Variety, harvest: Int }

fn plots_like(farm: Farm, likeness: Likeness) -> List<Plot> {
  (steps, millimeters, days) = match likeness {
    :close => (0, 75, 10)
    :similar => (0, 125, 15)
    :broad => (1, 175, 20)
  }

  var plots = List<Plot>()
  for trial in made_up_archive().trials {
    if (Int(trial.site.soil) - Int(farm.soil)).abs() > steps { continue }
    if (trial.site.usual_rain - farm.rain).abs() > millimeters { continue }
    if (trial.sown - farm.sown).abs() > days { continue }
    for variety, harvest in trial.yields {
      plots.push(Plot { site: trial.site, year: trial.year, variety, harvest })
    }
  }

  plots
}

fn gaps(plots: [Plot], variety: Variety, current: Variety) -> List<Int> {
  var found = List<Int>()
  ours = plots.filter(plot => plot.variety == current)
  for theirs in plots.filter(plot => plot.variety == variety) {
    for plot in ours {
      if plot.site == theirs.site and plot.year == theirs.year {
        found.push(theirs.harvest - plot.harvest)
      }
    }
  }

  found
}

fn mean(numbers: [Int]) -> F64 { (F64(numbers.sum()) / F64(numbers.size)).round() }

fn shown(hundredths: F64) -> Text {
  sign = if hundredths > 0.0 { "+" } else if hundredths < 0.0 { "−" } else { "" }
  "{sign}{(hundredths.abs() / 100.0).to_fixed(2)}"
}

fn record(all: [Int]) -> Text {
  "{all.count(gap => gap > 10)}–{all.count(gap => gap.abs() <= 10)}–{all.count(gap => gap < -10)}"
}

fn dry_figure(dry: [Int]) -> Text {
  match dry.size {
    0 => "No trials"
    1 => "Only 1 trial"
    2 => "Only 2 trials"
    else => "{shown(mean(dry))} in {dry.size} trials"
  }
}

fn expect_modeled_ranking(tab: BrowserTab, farm: Farm, likeness: Likeness, current: Variety) {
  tab.click(farm.soil.label)
  tab.type("Rain in a usual year", "{farm.rain}")
  tab.type("Sowing time", "{farm.sown}")
  tab.type("The wheat you grow now", current.label)
  tab.click(likeness.label)

  plots = plots_like(farm, likeness)
  dry_plots = plots.filter(plot => plot.year is 2018 | 2020 | 2022)
  others = Variety.all.filter(it => it != current).map(it => (it, gaps(plots, it, current)))
  ranked = others.filter(it => it.1.size >= 5).sorted_by(it => -mean(it.1))
  listed = ranked + others.filter(it => it.1.size < 5).sorted_by(it => -it.1.size)

  expect tab.texts(css("td .name")) == listed.map(it => copy it.0.label)
  expect tab.texts(css("td .rank"))
    == ranked.map(it => "{1 + ranked.count(other => mean(other.1) > mean(it.1))}")
  expect tab.texts(css("td .spread .gain"))
    == listed.filter(it => it.1.size > 0).map(it => shown(mean(it.1)))
  expect tab.texts(css("td .tally")) == listed.map(it => record(it.1))
  expect tab.texts(css("td .shared")) == listed.map(it => "{it.1.size}")
  expect tab.texts(css("td .dry")) == listed.map(it => dry_figure(gaps(dry_plots, it.0, current)))
  expect tab.count(css(".unranked .name")) == listed.size - ranked.size
}

// Between them, the three tests try every soil with every match, and every variety as the current
// one. The farms include the far corners, where there are few trials.
fn try_eight_farms(likeness: Likeness) {
  climates: List<(Rainfall, SowingDay)> = [(450, 0), (600, 25), (950, 60), (740, 42), (860, 10)]
  tab = open_tab("/")
  for i in Int(likeness)..24 by 3 {
    (rain, sown) = climates[i % 5]
    farm = Farm { soil: Soil.all[i % 4], rain, sown }
    expect_modeled_ranking(tab, farm, likeness, Variety.all[i % 18])
  }
}

test "with a close match, every figure in the ranking agrees with the model" with test_tabs {
  set_time_limit(120s)
  try_eight_farms(:close)
}

test "with a similar match, every figure in the ranking agrees with the model" with test_tabs {
  set_time_limit(120s)
  try_eight_farms(:similar)
}

test "with a broad match, every figure in the ranking agrees with the model" with test_tabs {
  set_time_limit(120s)
  try_eight_farms(:broad)
}
