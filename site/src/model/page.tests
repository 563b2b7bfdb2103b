// Reads the page back on each of the farms, and compares it with the plain model.
import test_tabs { BrowserTab, css, open_tab }
import ../conditions { Conditions, Likeness }
import ../needs { Needs }
import ../varieties { Resistance, Variety }
import ../views/steps { describe_farm, store_choices }
import ./farms { farms, finalists_for, planned_farms }
import ./plain_finalists { best_marks, card_figures, meeting_line, place_line, trial_lines }
import ./plain_plan { plan_lines }
import ./plain_ranking { Model, Setup, dry_figure, mean, model_of, record, shown, tried }
import ./plain_verdict { about_leader, caveats_of, headline_of, mentions_of }

with test_tabs

fn enter_setup(tab: BrowserTab, setup: Setup) {
  Conditions { soil, rain, sown } = setup.conditions
  describe_farm(tab, soil.label, rain, sown, setup.current.label)
  tab.click(setup.likeness.label)
}

fn set_filters(tab: BrowserTab, needs: Needs) {
  diseases: List<(Str, Resistance?)> = [
    ("Yellow rust", needs.rust),
    ("Septoria", needs.septoria),
    ("Fusarium", needs.fusarium),
  ]
  for (disease, least) in diseases {
    if least is some(score) {
      tab.type(disease, if score == 9 { "9 only" } else { "{score} or better" })
    }
  }

  if needs.tallest is some(height) { tab.type("Height", "Up to {height} cm") }
  if needs.ripening is some(ripening) { tab.type("Ripening", ripening.label) }
}

fn expect_modeled_ranking(tab: BrowserTab, model: Model) {
  listed = model.ranked + model.unranked
  expect tab.texts(css("td .name")) == listed.map(it => copy it.variety.label)
  expect tab.texts(css("td .rank")) == model.ranked.map(it => "{model.rank(it)}")
  gains = listed.filter(it => it.all.size > 0).map(it => mean(it.all))
  expect tab.texts(css("td .spread .gain")) == gains.map(shown)
  expect tab.texts(css("td .spread .up")) == gains.filter(gain => gain > 10.0).map(shown)
  expect tab.texts(css("td .spread .down")) == gains.filter(gain => gain < -10.0).map(shown)
  expect tab.texts(css("td .tally")) == listed.map(it => record(it.all))
  expect tab.texts(css("td .shared")) == listed.map(it => "{it.all.size}")
  expect tab.texts(css("td .dry")) == listed.map(it => dry_figure(it.dry))
  expect tab.count(css(".unranked .name")) == model.unranked.size
}

fn expect_modeled_verdict(tab: BrowserTab, model: Model) {
  answer = tab.texts(css(".answer > *"))
  expect answer[0] == headline_of(model)
  if headline_of(model).ends_with("leads") {
    expect answer[1] == "{shown(mean(model.ranked[0].all))} t/ha over {model.setup.current.label}"
    expect answer[2] == about_leader(model)
    expect answer[3..] == mentions_of(model)
  } else {
    expect tab.texts(css(".answer > p"))[1..] == mentions_of(model)
  }

  expect tab.texts(css(".verdict li")) == caveats_of(model)
}

// Each farm is checked without its filters, and then with them.
fn try_farms(likeness: Likeness) {
  tab = open_tab("/")
  for setup in farms().filter(it => it.likeness == likeness) {
    enter_setup(tab, setup)
    for needs in [Needs {}, setup.needs] {
      set_filters(tab, needs)
      model = model_of(Setup { ..setup, needs })
      expect_modeled_ranking(tab, model)
      expect_modeled_verdict(tab, model)
    }

    tab.click("Clear filters")
  }
}

test "with a close match, the ranking and the verdict agree with the model" {
  set_time_limit(120s)
  try_farms(:close)
}

test "with a similar match, the ranking and the verdict agree with the model" {
  set_time_limit(120s)
  try_farms(:similar)
}

test "with a broad match, the ranking and the verdict agree with the model" {
  set_time_limit(120s)
  try_farms(:broad)
}

fn expect_modeled_finalists(tab: BrowserTab, model: Model, picked: [Variety]) {
  finalists = picked.map(it => tried(model.plots, it, model.setup.current))
  expect tab.texts(css(".finalist h3")) == picked.map(it => copy it.label)
  expect tab.texts(css(".place")) == finalists.map(it => place_line(model, it))
  for it in finalists {
    card = "[data-variety={it.variety.name}]"
    expect tab.texts(css("{card} .figures dd")) == card_figures(it)
    expect tab.texts(css("{card} dt:has(.best)")) == best_marks(it, finalists)
    expect tab.count(css("{card} .plot circle")) == it.all.size
  }

  expect tab.texts(css(".matchups li")) == [
    meeting_line(model, picked[0], picked[1]),
    meeting_line(model, picked[0], picked[2]),
    meeting_line(model, picked[1], picked[2]),
  ]
}

fn expect_modeled_trials(tab: BrowserTab, model: Model, variety: Variety) {
  tab.click("See {variety.label}'s trials")
  expect tab.texts(css("dialog tbody tr:has(.gain)")) == trial_lines(model, variety)
  tab.click("Close dialog")
}

fn try_finalists_of_farms(likeness: Likeness) {
  tab = open_tab("/")
  for setup in farms().filter(it => it.likeness == likeness) {
    (model, picked) = (model_of(setup), finalists_for(setup))
    enter_setup(tab, setup)
    for variety in picked { tab.click("Make {variety.label} a finalist") }
    set_filters(tab, setup.needs)
    tab.click("Compare finalists")
    expect_modeled_finalists(tab, model, picked)
    expect_modeled_trials(tab, model, picked[0])

    for variety in picked { tab.click("Remove {variety.label}") }
    tab.click("Ranking")
    tab.click("Clear filters")
  }
}

test "with a close match, the finalists and their trials agree with the model" {
  set_time_limit(300s)
  try_finalists_of_farms(:close)
}

test "with a similar match, the finalists and their trials agree with the model" {
  set_time_limit(300s)
  try_finalists_of_farms(:similar)
}

test "with a broad match, the finalists and their trials agree with the model" {
  set_time_limit(300s)
  try_finalists_of_farms(:broad)
}

test "the sowing plan agrees with the model" {
  set_time_limit(300s)
  tab = open_tab("/")
  tab.click("Sowing plan")
  for choices in planned_farms() {
    store_choices(tab, choices)
    expect tab.texts(css(".totals :is(h2, p, li), .sowings tbody tr")) == plan_lines(choices)
  }
}
