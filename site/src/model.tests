// Checks the figures on the page against a slow, plain model, which shares no code with it.
import test_tabs { BrowserTab, css, open_tab }
import ./choices { Choices }
import ./conditions { Conditions, Likeness, Rainfall }
import ./field { Field, FieldName, Hectares }
import ./made_up { made_up_archive }
import ./needs { Needs }
import ./samples { farm_of, four_fields }
import ./sites { Site, Soil }
import ./terms { GrainPrice, SeedCost, Terms, WheatLimit }
import ./trials { SowingDay }
import ./varieties { Resistance, Variety }
import ./views/steps { describe_farm, store_choices }

data Plot { site: Site, year: Int, rain: Int, variety: Variety, harvest: Int }

fn plots_like(conditions: Conditions, likeness: Likeness) -> List<Plot> {
  (steps, millimeters, days) = match likeness {
    :close => (0, 75, 10)
    :similar => (0, 125, 15)
    :broad => (1, 175, 20)
  }

  var plots = List<Plot>()
  for trial in made_up_archive().trials {
    if (Int(trial.site.soil) - Int(conditions.soil)).abs() > steps { continue }
    if (trial.site.usual_rain - conditions.rain).abs() > millimeters { continue }
    if (trial.sown - conditions.sown).abs() > days { continue }
    for variety, harvest in trial.yields {
      plots.push(Plot { site: trial.site, year: trial.year, rain: trial.rain, variety, harvest })
    }
  }

  plots
}

fn gaps(plots: [Plot], variety: Variety, current: Variety) -> List<Int> {
  var found = List<Int>()
  ours = plots.filter(plot => plot.variety == current)
  for theirs in plots.filter(plot => plot.variety == variety) {
    for plot in ours {
      if plot.site == theirs.site and plot.year == theirs.year {
        found.push(theirs.harvest - plot.harvest)
      }
    }
  }

  found
}

fn mean(numbers: [Int]) -> F64 { (F64(numbers.sum()) / F64(numbers.size)).round() }

fn unsigned(hundredths: F64) -> Text { (hundredths.abs() / 100.0).to_fixed(2) }

fn shown(hundredths: F64) -> Text {
  sign = if hundredths > 0.0 { "+" } else if hundredths < 0.0 { "−" } else { "" }
  "{sign}{unsigned(hundredths)}"
}

fn wins(all: [Int]) -> Int { all.count(gap => gap > 10) }

fn ties(all: [Int]) -> Int { all.count(gap => gap.abs() <= 10) }

fn losses(all: [Int]) -> Int { all.count(gap => gap < -10) }

fn record(all: [Int]) -> Text { "{wins(all)}–{ties(all)}–{losses(all)}" }

fn dry_figure(dry: [Int]) -> Text {
  match dry.size {
    0 => "No trials"
    1 => "Only 1 trial"
    2 => "Only 2 trials"
    else => "{shown(mean(dry))} in {dry.size} trials"
  }
}

fn passes(variety: Variety, needs: Needs) -> Bool {
  if needs.rust is some(least) and variety.rust < least { return false }
  if needs.septoria is some(least) and variety.septoria < least { return false }
  if needs.fusarium is some(least) and variety.fusarium < least { return false }
  if needs.tallest is some(most) and variety.height > most { return false }
  needs.ripening is none or needs.ripening == variety.ripening
}

data Setup { conditions: Conditions, likeness: Likeness, current: Variety, needs: Needs = Needs {} }

// A variety's gaps over the current one, in all the trials and in the dry ones.
data Tried { variety: Variety, all: List<Int>, dry: List<Int> }

data Model { setup: Setup, plots: List<Plot>, ranked: List<Tried>, unranked: List<Tried> }

fn tried(plots: [Plot], variety: Variety, current: Variety) -> Tried {
  dry_plots = plots.filter(plot => plot.year is 2018 | 2020 | 2022)
  Tried { variety, all: gaps(plots, variety, current), dry: gaps(dry_plots, variety, current) }
}

fn model_of(setup: Setup) -> Model {
  plots = plots_like(setup.conditions, setup.likeness)
  others = Variety.all
    .filter(it => it != setup.current and passes(it, setup.needs))
    .map(it => tried(plots, it, setup.current))
  Model {
    setup,
    plots,
    ranked: others
      .filter(it => it.all.size >= 5)
      .sorted_by(it => (-mean(it.all), -it.all.size, copy it.variety.label)),
    unranked: others
      .filter(it => it.all.size < 5)
      .sorted_by(it => (-it.all.size, copy it.variety.label)),
  }
}

fn Model.rank(self, one: Tried) -> Int {
  1 + @ranked.count(other => mean(other.all) > mean(one.all))
}

fn enter_setup(tab: BrowserTab, setup: Setup) {
  Conditions { soil, rain, sown } = setup.conditions
  describe_farm(tab, soil.label, rain, sown, setup.current.label)
  tab.click(setup.likeness.label)
}

fn set_filters(tab: BrowserTab, needs: Needs) {
  diseases: List<(Str, Resistance?)> = [
    ("Yellow rust", needs.rust),
    ("Septoria", needs.septoria),
    ("Fusarium", needs.fusarium),
  ]
  for (disease, least) in diseases {
    if least is some(score) {
      tab.type(disease, if score == 9 { "9 only" } else { "{score} or better" })
    }
  }

  if needs.tallest is some(height) { tab.type("Height", "Up to {height} cm") }
  if needs.ripening is some(ripening) { tab.type("Ripening", ripening.label) }
}

fn expect_modeled_ranking(tab: BrowserTab, model: Model) {
  listed = model.ranked + model.unranked
  expect tab.texts(css("td .name")) == listed.map(it => copy it.variety.label)
  expect tab.texts(css("td .rank")) == model.ranked.map(it => "{model.rank(it)}")
  gains = listed.filter(it => it.all.size > 0).map(it => mean(it.all))
  expect tab.texts(css("td .spread .gain")) == gains.map(shown)
  expect tab.texts(css("td .spread .up")) == gains.filter(gain => gain > 10.0).map(shown)
  expect tab.texts(css("td .spread .down")) == gains.filter(gain => gain < -10.0).map(shown)
  expect tab.texts(css("td .tally")) == listed.map(it => record(it.all))
  expect tab.texts(css("td .shared")) == listed.map(it => "{it.all.size}")
  expect tab.texts(css("td .dry")) == listed.map(it => dry_figure(it.dry))
  expect tab.count(css(".unranked .name")) == model.unranked.size
}

fn Model.headline(self) -> Text {
  if @ranked.is_empty() and @unranked.is_empty() { return "Nothing fits" }
  if @ranked.is_empty() { return "Too few trials to say" }
  if mean(@ranked[0].all) > 10.0 { return "{@ranked[0].variety.label} leads" }
  if not passes(@setup.current, @setup.needs) { return "No gain within your filters" }
  "Stay with {@setup.current.label}"
}

fn Model.years_with_both(self, one: Variety, other: Variety) -> List<Int> {
  List
    .filled_by(12, i => 2015 + i)
    .filter(year => not gaps(@plots.filter(plot => plot.year == year), one, other).is_empty())
}

fn Model.about_leader(self) -> Text {
  (all, dry) = (@ranked[0].all, @ranked[0].dry)
  years = @years_with_both(@ranked[0].variety, @setup.current)
  span = if years.size == 1 { "all in {years[0]}" } else { "in {years.size} different years" }
  var text = "That's the average of {all.size} trials side by side, {span}."
  text.add(" It won {wins(all)}, tied {ties(all)} and lost {losses(all)}.")
  equals = @ranked[1..].filter(it => @rank(it) == 1).map(it => copy it.variety.label)
  if not equals.is_empty() {
    text.add(" It shares first place with {equals.join(" and ")}.")
  }

  if dry.size < 3 {
    text.add(" But too few were in dry years to say how it takes a drought.")
  } else if mean(dry) < -10.0 {
    text.add(" But it fell {unsigned(mean(dry))} t/ha behind in the driest years.")
  }

  text
}

fn Model.fallback(self) -> Text? {
  leader = @ranked[0]
  if leader.dry.size >= 3 and mean(leader.dry) >= -10.0 { return none }
  it = try @ranked.first_where(
    it => mean(it.all) > 10.0 and it.dry.size >= 3 and mean(it.dry) >= -10.0
  )
  "The fallback is {it.variety.label}: {shown(mean(it.all))} t/ha in {it.all.size} trials, and {shown(mean(it.dry))} in the driest years."
}

fn Model.rivals(self) -> Text? {
  leader = @ranked[0].variety
  var defeats = List<Text>()
  for it in @ranked[1..] {
    met = gaps(@plots, it.variety, leader)
    if met.size >= 5 and mean(met) > 10.0 {
      beaten = if defeats.is_empty() { leader.label } else { "it" }
      defeats.push(
        "{it.variety.label} beat {beaten} by {unsigned(mean(met))} t/ha in {met.size} trials."
      )
    }
  }

  if defeats.is_empty() { none } else { "Head to head, {defeats.join(" ")}" }
}

fn Model.newcomer(self) -> Text? {
  it = try @unranked.first_where(it => it.all.size > 0 and mean(it.all) > 10.0)
  trials = if it.all.size == 1 { "1 trial" } else { "{it.all.size} trials" }
  "{it.variety.label} averaged {shown(mean(it.all))} t/ha in just {trials}, which may be luck."
}

// The lines that follow the answer itself, and name other wheats.
fn Model.mentions(self) -> List<Text> {
  if @ranked.is_empty() { return [] }
  if not @headline().ends_with("leads") { return [@newcomer()].filter_map(it => it) }
  [@fallback(), @rivals()].filter_map(it => it)
}

fn Model.caveats(self) -> List<Text> {
  var lines = List<Text>()
  hardy = @ranked.filter(it => it.dry.size >= 3).sorted_by(it => -mean(it.dry))
  if hardy.first() is some(it) and mean(it.dry) > 10.0 {
    equals = hardy.filter(other => mean(other.dry) == mean(it.dry))
    names = equals.map(other => copy other.variety.label).join(" and ")
    lines.push(
      "Of those with a rank and 3 or more trials in the driest years, {names} gained the most there: {shown(mean(it.dry))} t/ha."
    )
  }

  if @ranked.first_where(it => it.variety == :sunspire) is some(it) {
    lines.push("Sunspire tops the published averages. Here it ranks {@rank(it)} of {@ranked.size}.")
  }

  if @unranked.size >= 3 and not @ranked.is_empty() {
    lines.push(
      "{@unranked.size} more varieties have too few trials to rank, and one of those could be better."
    )
  }

  lines
}

fn expect_modeled_verdict(tab: BrowserTab, model: Model) {
  answer = tab.texts(css(".answer > *"))
  expect answer[0] == model.headline()
  if model.headline().ends_with("leads") {
    expect answer[1] == "{shown(mean(model.ranked[0].all))} t/ha over {model.setup.current.label}"
    expect answer[2] == model.about_leader()
    expect answer[3..] == model.mentions()
  } else {
    expect tab.texts(css(".answer > p"))[1..] == model.mentions()
  }

  expect tab.texts(css(".verdict li")) == model.caveats()
}

const filter_sets = [
  Needs { rust: 7 },
  Needs { septoria: 7, tallest: 90 },
  Needs { fusarium: 7 },
  Needs { ripening: :late },
  Needs { rust: 9, ripening: :mid },
  Needs { tallest: 85 },
  Needs { rust: 5, septoria: 5, fusarium: 6, tallest: 100, ripening: :early },
  Needs { septoria: 8, fusarium: 8 },
  Needs { rust: 6, septoria: 6, fusarium: 6 },
  Needs { fusarium: 5, tallest: 80 },
  Needs { septoria: 6, ripening: :mid },
]

// Between them, these have every soil with every match, and every variety as the current one. They
// include the far corners, where there are few trials.
fn farms() -> List<Setup> {
  climates: List<(Rainfall, SowingDay)> = [(450, 0), (600, 25), (950, 60), (740, 42), (860, 10)]
  spread = List.filled_by(24, i => Setup {
    conditions: Conditions {
      soil: Soil.all[i % 4],
      rain: climates[i % 5].0,
      sown: climates[i % 5].1,
    },
    likeness: Likeness.all[i % 3],
    current: Variety.all[i % 18],
    needs: filter_sets[i % filter_sets.size],
  })

  // Nothing beats the current wheat on these two. It passes the filters on the first alone.
  sandy = Conditions { soil: :sand, rain: 450, sown: 25 }
  wet = Conditions { soil: :loam, rain: 900, sown: 30 }
  spread + [
    Setup { conditions: sandy, likeness: :similar, current: :fieldfare, needs: Needs { rust: 8 } },
    Setup { conditions: wet, likeness: :similar, current: :bellwether, needs: Needs { rust: 9 } },
  ]
}

test "the filtered farms reach every verdict" {
  headlines = farms().map(setup => model_of(setup).headline())
  for words in ["leads", "Stay", "No gain", "Too few", "Nothing"] {
    expect headlines.count(it => it.contains(words)) >= 2
  }
}

test "the farms reach each kind of mention" {
  lines = farms()
    .flat_map(it => model_of(it).mentions() + model_of(Setup { ..it, needs: Needs {} }).mentions())
  for words in ["The fallback", "Head to head", "may be luck"] {
    expect lines.count(it => it.contains(words)) >= 2
  }
}

// Each farm is checked without its filters, and then with them.
fn try_farms(likeness: Likeness) {
  tab = open_tab("/")
  for setup in farms().filter(it => it.likeness == likeness) {
    enter_setup(tab, setup)
    for needs in [Needs {}, setup.needs] {
      set_filters(tab, needs)
      model = model_of(Setup { ..setup, needs })
      expect_modeled_ranking(tab, model)
      expect_modeled_verdict(tab, model)
    }

    tab.click("Clear filters")
  }
}

test "with a close match, the ranking and the verdict agree with the model" with test_tabs {
  set_time_limit(120s)
  try_farms(:close)
}

test "with a similar match, the ranking and the verdict agree with the model" with test_tabs {
  set_time_limit(120s)
  try_farms(:similar)
}

test "with a broad match, the ranking and the verdict agree with the model" with test_tabs {
  set_time_limit(120s)
  try_farms(:broad)
}

// Three varieties that differ from farm to farm, whatever their ranks, and whatever the filters.
fn finalists_for(setup: Setup) -> List<Variety> {
  [Int(4), 13, 7].map(step => Variety.all[(Int(setup.current) + step) % 18])
}

fn Model.place(self, one: Tried) -> Text {
  if not passes(one.variety, @setup.needs) {
    return "Fails your filters{if one.all.size < 5 { ", with too few trials to rank" } else { "" }}"
  }

  if one.all.size < 5 { return "Too few trials to rank" }
  "Rank {@rank(one)} of {@ranked.size}"
}

fn card_figures(one: Tried) -> List<Text> {
  worst = one.all.min() else return ["No trials", "0–0–0", "No trials"]
  [shown(mean(one.all)), record(one.all), dry_figure(one.dry), shown(F64(worst))]
}

fn card_score(one: Tried, label: Str) -> F64? {
  if one.all.size < 5 { return none }
  if label == "Average gain" { return mean(one.all) }
  if label == "Won–tied–lost" {
    return F64(wins(one.all) - losses(one.all)) / F64(one.all.size)
  }

  if one.dry.size < 3 { none } else { mean(one.dry) }
}

fn best_marks(one: Tried, finalists: [Tried]) -> List<Text> {
  var marks = List<Text>()
  for label in ["Average gain", "Won–tied–lost", "Driest years"] {
    own = card_score(one, label) else continue
    rivals =
      finalists.filter(it => it.variety != one.variety).filter_map(it => card_score(it, label))
    if not rivals.is_empty() and rivals.all(rival => own >= rival) { marks.push("{label} Best") }
  }

  marks
}

fn Model.meeting(self, one: Variety, other: Variety) -> Text {
  met = gaps(@plots, one, other)
  trials = if met.size == 1 { "1 trial" } else { "{met.size} trials" }
  if met.size < 5 {
    return "{one.label} and {other.label} shared {trials}, which is too few to say."
  }

  direction = if mean(met) > 0.0 { "more" } else { "less" }
  margin = if mean(met) == 0.0 {
    "the same as"
  } else {
    "{unsigned(mean(met))} t/ha {direction} than"
  }

  "{one.label} averaged {margin} {other.label} in {trials}. It won {wins(met)}, tied {ties(met)} and lost {losses(met)}."
}

fn Model.trial_lines(self, variety: Variety) -> List<Text> {
  var lines = List<Text>()
  for theirs in @plots.filter(plot => plot.variety == variety) {
    for ours in @plots.filter(plot => plot.variety == @setup.current) {
      if ours.site != theirs.site or ours.year != theirs.year { continue }
      gap = theirs.harvest - ours.harvest
      outcome = if gap > 10 { "Win" } else if gap < -10 { "Loss" } else { "Tie" }
      yields = "{unsigned(F64(theirs.harvest))} {unsigned(F64(ours.harvest))}"
      lines.push(
        "{ours.year} {ours.site.label} {shown(F64(gap))} {yields} {outcome} {ours.rain} mm"
      )
    }
  }

  lines
}

fn expect_modeled_finalists(tab: BrowserTab, model: Model, picked: [Variety]) {
  finalists = picked.map(it => tried(model.plots, it, model.setup.current))
  expect tab.texts(css(".finalist h3")) == picked.map(it => copy it.label)
  expect tab.texts(css(".place")) == finalists.map(it => model.place(it))
  for it in finalists {
    card = "[data-variety={it.variety.name}]"
    expect tab.texts(css("{card} .figures dd")) == card_figures(it)
    expect tab.texts(css("{card} dt:has(.best)")) == best_marks(it, finalists)
    expect tab.count(css("{card} .plot circle")) == it.all.size
  }

  expect tab.texts(css(".matchups li")) == [
    model.meeting(picked[0], picked[1]),
    model.meeting(picked[0], picked[2]),
    model.meeting(picked[1], picked[2]),
  ]
}

fn expect_modeled_trials(tab: BrowserTab, model: Model, variety: Variety) {
  tab.click("See {variety.label}'s trials")
  expect tab.texts(css("dialog tbody tr:has(.gain)")) == model.trial_lines(variety)
  tab.click("Close dialog")
}

test "the farms' finalists reach every kind of place, mark and meeting" {
  var seen = List<Text>()
  for setup in farms() {
    (model, picked) = (model_of(setup), finalists_for(setup))
    finalists = picked.map(it => tried(model.plots, it, setup.current))
    seen.append(finalists.map(it => model.place(it)))
    seen.append(finalists.flat_map(it => best_marks(it, finalists)))
    seen.push(model.meeting(picked[0], picked[1]))
  }

  for words in [
    "Rank ", "Too few trials", "Fails", "with too few", "gain Best", "lost Best", "years Best",
    "more than", "less than", "too few to say",
  ] {
    expect seen.count(it => it.contains(words)) >= 3
  }
}

fn try_finalists_of_farms(likeness: Likeness) {
  tab = open_tab("/")
  for setup in farms().filter(it => it.likeness == likeness) {
    (model, picked) = (model_of(setup), finalists_for(setup))
    enter_setup(tab, setup)
    for variety in picked { tab.click("Make {variety.label} a finalist") }
    set_filters(tab, setup.needs)
    tab.click("Compare finalists")
    expect_modeled_finalists(tab, model, picked)
    expect_modeled_trials(tab, model, picked[0])

    for variety in picked { tab.click("Remove {variety.label}") }
    tab.click("Ranking")
    tab.click("Clear filters")
  }
}

test "with a close match, the finalists and their trials agree with the model" with test_tabs {
  set_time_limit(300s)
  try_finalists_of_farms(:close)
}

test "with a similar match, the finalists and their trials agree with the model" with test_tabs {
  set_time_limit(300s)
  try_finalists_of_farms(:similar)
}

test "with a broad match, the finalists and their trials agree with the model" with test_tabs {
  set_time_limit(300s)
  try_finalists_of_farms(:broad)
}

data Qualifier { wheat: Tried, rank: Int, extra: F64, worth: Int }
data Prospect { field: Field, model: Model, has_ranks: Bool, qualifiers: List<Qualifier> }

fn prospect_of(field: Field, choices: Choices) -> Prospect {
  conditions = Conditions { soil: field.soil, rain: choices.rain, sown: field.sown }
  model = model_of(Setup {
    conditions,
    likeness: choices.likeness,
    current: choices.current,
    needs: choices.needs,
  })

  var qualifiers = List<Qualifier>()
  for wheat in model.ranked {
    extra = F64(field.area) * mean(wheat.all)
    income = extra * F64(choices.terms.grain_price) / 100.0
    worth = (income - F64(field.area * choices.terms.seed_cost) + 0.5).floor().to_int()
      else panic("it's finite")
    is_proven = wheat.dry.size >= 3 and mean(wheat.dry) >= -10.0
    if mean(wheat.all) > 10.0 and worth > 0 and (is_proven or not choices.terms.only_proven) {
      qualifiers.push(Qualifier { wheat, rank: model.rank(wheat), extra, worth })
    }
  }

  Prospect { field, has_ranks: not model.ranked.is_empty(), qualifiers, model }
}

// A position in each field's qualifiers, where one past the end keeps the current wheat.
data Attempt { positions: List<Int> = [], wheats: List<Variety> = [], worth: Int = 0 }

// Tries every way to sow the remaining fields, in their lists' order, and keeps the first of
// equals.
fn best_after(so_far: Attempt, remaining: [Prospect], limit: Int) -> Attempt {
  next = remaining.first() else return so_far
  var best = Attempt { worth: -1 }
  for position in 0..=next.qualifiers.size {
    var longer = Attempt { ..so_far, positions: so_far.positions + [position] }
    if next.qualifiers.get(position) is some(it) {
      longer.worth += it.worth
      if not longer.wheats.has(it.wheat.variety) { longer.wheats.push(it.wheat.variety) }
    }

    if longer.wheats.size > limit { continue }
    whole = best_after(longer, remaining[1..], limit)
    if whole.worth > best.worth
        or (whole.worth == best.worth and whole.wheats.size < best.wheats.size) {
      best = whole
    }
  }

  best
}

// The line about the leader, with a space before it, or nothing.
fn Prospect.given_up(self, sown: Variety) -> Text {
  if not @model.headline().ends_with("leads") { return "" }
  leader = @model.ranked[0].variety
  if leader == sown { return "" }
  start = " {leader.label} leads here"
  met = gaps(@model.plots, leader, sown)
  trials = if met.size == 1 { "1 trial" } else { "{met.size} trials" }
  if met.size < 5 {
    return "{start}. It shared {trials} with {sown.label}, which is too few to say how their yields differ."
  }

  (rate, whole) = (unsigned(mean(met)), unsigned(mean(met) * F64(@field.area)))
  figures = if mean(met) == 0.0 {
    "but yields the same as {sown.label}, with a gap of 0.00 t/ha: 0.00 t"
  } else if mean(met) < 0.0 {
    "but yields {rate} t/ha less than {sown.label}: {whole} t less"
  } else {
    "and yields {rate} t/ha more than {sown.label}: {whole} t"
  }

  basis = if sown == @model.setup.current { "" } else { " That's head to head, in {trials}." }
  "{start}, {figures} on this field.{basis}"
}

fn Prospect.line(self, position: Int, choices: Choices) -> Text {
  start = "{@field.name} {@field.area} ha"
  if @qualifiers.get(position) is some(it) {
    (all, dry) = (it.wheat.all, it.wheat.dry)
    (warning, figure) = if dry.size < 3 {
      (" It has no dry-year figure here.", "None")
    } else {
      (
        if mean(dry) < -10.0 { " It fell behind in the driest years." } else { "" },
        shown(mean(dry)),
      )
    }

    return "{start} {it.wheat.variety.label}{warning}{@given_up(it.wheat.variety)} {it.rank} {shown(mean(all))} {all.size} {unsigned(it.extra)} t €{it.worth.with_commas()} {figure}"
  }

  reason = if not @has_ranks {
    "Nothing has a rank here."
  } else if @qualifiers.is_empty() {
    "Nothing qualifies here."
  } else {
    "What qualifies here would go over your limit of {choices.terms.limit.with_noun("new wheat", "new wheats")}."
  }

  ours = choices.current
  failing = if passes(ours, choices.needs) { "" } else { " {ours.label} fails your filters." }
  "{start} Keep {ours.label} {reason}{failing}{@given_up(ours)}"
}

// The totals, the orders, and then a line for each field.
fn plan_lines(choices: Choices) -> List<Text> {
  prospects = choices.fields.map(it => prospect_of(it, choices))
  best = best_after(Attempt {}, prospects, choices.terms.limit)
  var rows = List<Text>(), areas = Map<Text, Int>(), extra = 0.0
  for i, prospect in prospects {
    rows.push(prospect.line(best.positions[i], choices))
    it = prospect.qualifiers.get(best.positions[i]) else continue
    areas.get_or_insert(it.wheat.variety.label, 0) += prospect.field.area
    extra += it.extra
  }

  totals: List<Text> = if areas.is_empty() {
    [
      "There's nothing to order",
      "Every field keeps {choices.current.label}, so the plan is worth €0.",
    ]
  } else {
    [
      "This plan is worth €{best.worth.with_commas()}",
      "That's from {unsigned(extra)} t of extra grain, after paying for the seed.",
    ]
  }

  notice: List<Text> = if choices.needs == Needs {} {
    []
  } else {
    ["Filters are set, so a new wheat has to pass them. They're in the Ranking tab."]
  }

  totals
    + notice
    + areas.keys().sorted().map(wheat => "Order {areas[wheat].with_commas()} ha of {wheat}")
    + rows
}

// Each of the farms above, with 1 to 8 fields and its own settings.
fn planned_farms() -> List<Choices> {
  var all = List<Choices>()
  for i, setup in farms() {
    var choices = farm_of(List.filled_by(1 + i % 8, id => Field {
      id,
      name: FieldName("Strip {id}"),
      area: Hectares(1 + (37 * i + 111 * id) % 500),
      soil: Soil.all[(i + id) % 4],
      sown: SowingDay((setup.conditions.sown + 17 * id) % 61),
    }))

    (choices.rain, choices.likeness) = (setup.conditions.rain, setup.likeness)
    choices.grow(setup.current)
    if i % 5 < 2 { choices.needs = setup.needs }
    choices.terms = Terms {
      limit: WheatLimit(1 + i / 2 % 3),
      grain_price: GrainPrice(500 - 17 * i),
      seed_cost: SeedCost(13 * i % 70),
      only_proven: i % 7 == 3,
    }

    all.push(choices)
  }

  // On these, some field's wheat beat its leader, was level with it, or seldom met it.
  all.push(four_fields())
  rains: List<(Rainfall, WheatLimit)> = [(450, 1), (550, 2), (600, 1)]
  for (rain, limit) in rains {
    var choices = four_fields()
    (choices.rain, choices.terms) = (rain, Terms { limit, only_proven: true })
    all.push(choices)
  }

  all
}

test "the planned farms reach every reason and warning" {
  set_time_limit(120s)
  lines = planned_farms().flat_map(plan_lines)
  for words in [
    "nothing to order", "has a rank", "Nothing qualifies", "your limit", "your filters",
    "no dry-year", "fell behind", "more than", "less than", "the same as", "head to head",
    "too few to say",
  ] {
    expect lines.count(it => it.contains(words)) >= 2
  }
}

test "the sowing plan agrees with the model" with test_tabs {
  set_time_limit(300s)
  tab = open_tab("/")
  tab.click("Sowing plan")
  for choices in planned_farms() {
    store_choices(tab, choices)
    expect tab.texts(css(".totals :is(h2, p, li), .sowings tbody tr")) == plan_lines(choices)
  }
}
