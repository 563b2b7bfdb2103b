// What the plain model expects the verdict to say.
import ../varieties { Variety }
import ./plain_ranking { Model, gaps, losses, mean, passes, shown, ties, unsigned, wins }

pub fn headline_of(model: Model) -> Text {
  if model.ranked.is_empty() and model.unranked.is_empty() { return "Nothing fits" }
  if model.ranked.is_empty() { return "Too few trials to say" }
  if mean(model.ranked[0].all) > 10.0 { return "{model.ranked[0].variety.label} leads" }
  if not passes(model.setup.current, model.setup.needs) { return "No gain within your filters" }
  "Stay with {model.setup.current.label}"
}

fn years_with_both(model: Model, one: Variety, other: Variety) -> List<Int> {
  List
    .filled_by(12, i => 2015 + i)
    .filter(year => not gaps(model.plots.filter(plot => plot.year == year), one, other).is_empty())
}

pub fn about_leader(model: Model) -> Text {
  (all, dry) = (model.ranked[0].all, model.ranked[0].dry)
  years = years_with_both(model, model.ranked[0].variety, model.setup.current)
  span = if years.size == 1 { "all in {years[0]}" } else { "in {years.size} different years" }
  var text = "That's the average of {all.size} trials side by side, {span}."
  text.add(" It won {wins(all)}, tied {ties(all)} and lost {losses(all)}.")
  equals = model.ranked[1..].filter(it => model.rank(it) == 1).map(it => copy it.variety.label)
  if not equals.is_empty() {
    text.add(" It shares first place with {equals.join(" and ")}.")
  }

  if dry.size < 3 {
    text.add(" But too few were in dry years to say how it takes a drought.")
  } else if mean(dry) < -10.0 {
    text.add(" But it fell {unsigned(mean(dry))} t/ha behind in the driest years.")
  }

  text
}

fn fallback_line(model: Model) -> Text? {
  leader = model.ranked[0]
  if leader.dry.size >= 3 and mean(leader.dry) >= -10.0 { return none }
  it = try model.ranked.first_where(
    it => mean(it.all) > 10.0 and it.dry.size >= 3 and mean(it.dry) >= -10.0
  )
  "The fallback is {it.variety.label}: {shown(mean(it.all))} t/ha in {it.all.size} trials, and {shown(mean(it.dry))} in the driest years."
}

fn rivals_line(model: Model) -> Text? {
  leader = model.ranked[0].variety
  var defeats = List<Text>()
  for it in model.ranked[1..] {
    met = gaps(model.plots, it.variety, leader)
    if met.size >= 5 and mean(met) > 10.0 {
      beaten = if defeats.is_empty() { leader.label } else { "it" }
      defeats.push(
        "{it.variety.label} beat {beaten} by {unsigned(mean(met))} t/ha in {met.size} trials."
      )
    }
  }

  if defeats.is_empty() { none } else { "Head to head, {defeats.join(" ")}" }
}

fn newcomer_line(model: Model) -> Text? {
  it = try model.unranked.first_where(it => it.all.size > 0 and mean(it.all) > 10.0)
  trials = if it.all.size == 1 { "1 trial" } else { "{it.all.size} trials" }
  "{it.variety.label} averaged {shown(mean(it.all))} t/ha in just {trials}, which may be luck."
}

// The lines that follow the answer itself, and name other wheats.
pub fn mentions_of(model: Model) -> List<Text> {
  if model.ranked.is_empty() { return [] }
  if not headline_of(model).ends_with("leads") {
    return [newcomer_line(model)].filter_map(it => it)
  }

  [fallback_line(model), rivals_line(model)].filter_map(it => it)
}

pub fn caveats_of(model: Model) -> List<Text> {
  var lines = List<Text>()
  hardy = model.ranked.filter(it => it.dry.size >= 3).sorted_by(it => -mean(it.dry))
  if hardy.first() is some(it) and mean(it.dry) > 10.0 {
    equals = hardy.filter(other => mean(other.dry) == mean(it.dry))
    names = equals.map(other => copy other.variety.label).join(" and ")
    lines.push(
      "Of those with a rank and 3 or more trials in the driest years, {names} gained the most there: {shown(mean(it.dry))} t/ha."
    )
  }

  if model.ranked.first_where(it => it.variety == :sunspire) is some(it) {
    lines.push(
      "Sunspire tops the published averages. Here it ranks {model.rank(it)} of {model.ranked.size}."
    )
  }

  if model.unranked.size >= 3 and not model.ranked.is_empty() {
    lines.push(
      "{model.unranked.size} more varieties have too few trials to rank, and one of those could be better."
    )
  }

  lines
}
