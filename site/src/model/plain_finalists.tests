// What the plain model expects of the finalists' cards, their meetings and their lists of trials.
import ../varieties { Variety }
import ./plain_ranking {
  Model, Tried, dry_figure, gaps, losses, mean, passes, record, shown, ties, unsigned, wins,
}

pub fn place_line(model: Model, one: Tried) -> Text {
  if not passes(one.variety, model.setup.needs) {
    return "Fails your filters{if one.all.size < 5 { ", with too few trials to rank" } else { "" }}"
  }

  if one.all.size < 5 { return "Too few trials to rank" }
  "Rank {model.rank(one)} of {model.ranked.size}"
}

pub fn card_figures(one: Tried) -> List<Text> {
  worst = one.all.min() else return ["No trials", "0–0–0", "No trials"]
  [shown(mean(one.all)), record(one.all), dry_figure(one.dry), shown(F64(worst))]
}

fn card_score(one: Tried, label: Str) -> F64? {
  if one.all.size < 5 { return none }
  if label == "Average gain" { return mean(one.all) }
  if label == "Won–tied–lost" {
    return F64(wins(one.all) - losses(one.all)) / F64(one.all.size)
  }

  if one.dry.size < 3 { none } else { mean(one.dry) }
}

pub fn best_marks(one: Tried, finalists: [Tried]) -> List<Text> {
  var marks = List<Text>()
  for label in ["Average gain", "Won–tied–lost", "Driest years"] {
    own = card_score(one, label) else continue
    rivals =
      finalists.filter(it => it.variety != one.variety).filter_map(it => card_score(it, label))
    if not rivals.is_empty() and rivals.all(rival => own >= rival) { marks.push("{label} Best") }
  }

  marks
}

pub fn meeting_line(model: Model, one: Variety, other: Variety) -> Text {
  met = gaps(model.plots, one, other)
  trials = if met.size == 1 { "1 trial" } else { "{met.size} trials" }
  if met.size < 5 {
    return "{one.label} and {other.label} shared {trials}, which is too few to say."
  }

  direction = if mean(met) > 0.0 { "more" } else { "less" }
  margin = if mean(met) == 0.0 {
    "the same as"
  } else {
    "{unsigned(mean(met))} t/ha {direction} than"
  }

  "{one.label} averaged {margin} {other.label} in {trials}. It won {wins(met)}, tied {ties(met)} and lost {losses(met)}."
}

pub fn trial_lines(model: Model, variety: Variety) -> List<Text> {
  var lines = List<Text>()
  for theirs in model.plots.filter(plot => plot.variety == variety) {
    for ours in model.plots.filter(plot => plot.variety == model.setup.current) {
      if ours.site != theirs.site or ours.year != theirs.year { continue }
      gap = theirs.harvest - ours.harvest
      outcome = if gap > 10 { "Win" } else if gap < -10 { "Loss" } else { "Tie" }
      yields = "{unsigned(F64(theirs.harvest))} {unsigned(F64(ours.harvest))}"
      lines.push(
        "{ours.year} {ours.site.label} {shown(F64(gap))} {yields} {outcome} {ours.rain} mm"
      )
    }
  }

  lines
}
