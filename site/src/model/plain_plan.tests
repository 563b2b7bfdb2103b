// What the plain model expects the sowing plan to say. It tries every way to sow the fields.
import ../choices { Choices }
import ../conditions { Conditions }
import ../field { Field }
import ../needs { Needs }
import ../varieties { Variety }
import ./plain_ranking { Model, Setup, Tried, gaps, mean, model_of, passes, shown, unsigned }
import ./plain_verdict { headline_of }

data Qualifier { wheat: Tried, rank: Int, extra: F64, worth: Int }
data Prospect { field: Field, model: Model, has_ranks: Bool, qualifiers: List<Qualifier> }

fn prospect_of(field: Field, choices: Choices) -> Prospect {
  conditions = Conditions { soil: field.soil, rain: choices.rain, sown: field.sown }
  model = model_of(Setup {
    conditions,
    likeness: choices.likeness,
    current: choices.current,
    needs: choices.needs,
  })

  var qualifiers = List<Qualifier>()
  for wheat in model.ranked {
    extra = F64(field.area) * mean(wheat.all)
    income = extra * F64(choices.terms.grain_price) / 100.0
    worth = (income - F64(field.area * choices.terms.seed_cost) + 0.5).floor().to_int()
      else panic("it's finite")
    is_proven = wheat.dry.size >= 3 and mean(wheat.dry) >= -10.0
    if mean(wheat.all) > 10.0 and worth > 0 and (is_proven or not choices.terms.only_proven) {
      qualifiers.push(Qualifier { wheat, rank: model.rank(wheat), extra, worth })
    }
  }

  Prospect { field, has_ranks: not model.ranked.is_empty(), qualifiers, model }
}

// A position in each field's qualifiers, where one past the end keeps the current wheat.
data Attempt { positions: List<Int> = [], wheats: List<Variety> = [], worth: Int = 0 }

// Tries every way to sow the remaining fields, in their lists' order, and keeps the first of
// equals.
fn best_after(so_far: Attempt, remaining: [Prospect], limit: Int) -> Attempt {
  next = remaining.first() else return so_far
  var best = Attempt { worth: -1 }
  for position in 0..=next.qualifiers.size {
    var longer = Attempt { ..so_far, positions: so_far.positions + [position] }
    if next.qualifiers.get(position) is some(it) {
      longer.worth += it.worth
      if not longer.wheats.has(it.wheat.variety) { longer.wheats.push(it.wheat.variety) }
    }

    if longer.wheats.size > limit { continue }
    whole = best_after(longer, remaining[1..], limit)
    if whole.worth > best.worth
        or (whole.worth == best.worth and whole.wheats.size < best.wheats.size) {
      best = whole
    }
  }

  best
}

// The line about the leader, with a space before it, or nothing.
fn Prospect.given_up(self, sown: Variety) -> Text {
  if not headline_of(@model).ends_with("leads") { return "" }
  leader = @model.ranked[0].variety
  if leader == sown { return "" }
  start = " {leader.label} leads here"
  met = gaps(@model.plots, leader, sown)
  trials = if met.size == 1 { "1 trial" } else { "{met.size} trials" }
  if met.size < 5 {
    return "{start}. It shared {trials} with {sown.label}, which is too few to say how their yields differ."
  }

  (rate, whole) = (unsigned(mean(met)), unsigned(mean(met) * F64(@field.area)))
  figures = if mean(met) == 0.0 {
    "but yields the same as {sown.label}, with a gap of 0.00 t/ha: 0.00 t"
  } else if mean(met) < 0.0 {
    "but yields {rate} t/ha less than {sown.label}: {whole} t less"
  } else {
    "and yields {rate} t/ha more than {sown.label}: {whole} t"
  }

  basis = if sown == @model.setup.current { "" } else { " That's head to head, in {trials}." }
  "{start}, {figures} on this field.{basis}"
}

fn Prospect.line(self, position: Int, choices: Choices) -> Text {
  start = "{@field.name} {@field.area} ha"
  if @qualifiers.get(position) is some(it) {
    (all, dry) = (it.wheat.all, it.wheat.dry)
    (warning, figure) = if dry.size < 3 {
      (" It has no dry-year figure here.", "None")
    } else {
      (
        if mean(dry) < -10.0 { " It fell behind in the driest years." } else { "" },
        shown(mean(dry)),
      )
    }

    return "{start} {it.wheat.variety.label}{warning}{@given_up(it.wheat.variety)} {it.rank} {shown(mean(all))} {all.size} {unsigned(it.extra)} t €{it.worth.with_commas()} {figure}"
  }

  reason = if not @has_ranks {
    "Nothing has a rank here."
  } else if @qualifiers.is_empty() {
    "Nothing qualifies here."
  } else {
    "What qualifies here would go over your limit of {choices.terms.limit.with_noun("new wheat", "new wheats")}."
  }

  ours = choices.current
  failing = if passes(ours, choices.needs) { "" } else { " {ours.label} fails your filters." }
  "{start} Keep {ours.label} {reason}{failing}{@given_up(ours)}"
}

// The totals, the orders, and then a line for each field.
pub fn plan_lines(choices: Choices) -> List<Text> {
  prospects = choices.fields.map(it => prospect_of(it, choices))
  best = best_after(Attempt {}, prospects, choices.terms.limit)
  var rows = List<Text>(), areas = Map<Text, Int>(), extra = 0.0
  for i, prospect in prospects {
    rows.push(prospect.line(best.positions[i], choices))
    it = prospect.qualifiers.get(best.positions[i]) else continue
    areas.get_or_insert(it.wheat.variety.label, 0) += prospect.field.area
    extra += it.extra
  }

  totals: List<Text> = if areas.is_empty() {
    [
      "There's nothing to order",
      "Every field keeps {choices.current.label}, so the plan is worth €0.",
    ]
  } else {
    [
      "This plan is worth €{best.worth.with_commas()}",
      "That's from {unsigned(extra)} t of extra grain, after paying for the seed.",
    ]
  }

  notice: List<Text> = if choices.needs == Needs {} {
    []
  } else {
    ["Filters are set, so a new wheat has to pass them. They're in the Ranking tab."]
  }

  totals
    + notice
    + areas.keys().sorted().map(wheat => "Order {areas[wheat].with_commas()} ha of {wheat}")
    + rows
}
