// Every way that the page changes the farm. Each setter changes only its own part, since another
// tab may just have saved the rest.
import widgets/toasts
import ../choices { Choices, Displaced, FieldRefusal }
import ../conditions { Likeness, Rainfall }
import ../field { FieldChange }
import ../needs { Needs }
import ../sites { Soil }
import ../terms { GrainPrice, SeedCost, WheatLimit }
import ../varieties { Disease, Resistance, Ripening, Variety }
import ../wording { refusal_sentence }
import ./finder
import ./same_farm
import ./saves

// Says why, and returns false, if the change is refused.
fn try_change(make_change: pure fn(edit Choices) fails FieldRefusal) -> Bool {
  saves.change(make_change) catch refusal {
    toasts.show(refusal_sentence(refusal), kind: :error)
    return false
  }

  true
}

pub fn add_field() {
  (original, id) = (finder.chosen_field.id, same_farm.new_field_id())
  if try_change(it => it.add_field(original, id)) { finder.choose_field(id) }
}

pub fn remove_field(id: Int) { _ = try_change(it => it.remove_field(id)) }

pub fn change_field(id: Int, part: FieldChange) { _ = try_change(it => it.change_field(id, part)) }

pub fn set_rain(rain: Rainfall) { saves.change(it => it.rain = rain) }

pub fn move_farm(soil: Soil, rain: Rainfall) {
  id = finder.chosen_field.id
  _ = try_change(it => {
    it.change_field(id, :soil(soil))
    it.rain = rain
  })
}

pub fn match_by(likeness: Likeness) { saves.change(it => it.likeness = likeness) }

pub fn ask_for_resistance(disease: Disease, least: Resistance?) {
  saves.change(it => it.needs = it.needs.with_resistance(disease, least))
}

pub fn ask_for_height(tallest: Int?) { saves.change(it => it.needs.tallest = tallest) }

pub fn ask_for_ripening(ripening: Ripening?) { saves.change(it => it.needs.ripening = ripening) }

pub fn clear_filters() { saves.change(it => it.needs = Needs {}) }

pub fn limit_wheats(limit: WheatLimit) { saves.change(it => it.terms.limit = limit) }

// A price that was typed for this farm isn't for one that another tab has just put in its place.
pub fn set_grain_price(price: GrainPrice) { same_farm.change(it => it.terms.grain_price = price) }

pub fn set_seed_cost(cost: SeedCost) { same_farm.change(it => it.terms.seed_cost = cost) }

pub fn ask_for_proven(is_asked: Bool) { saves.change(it => it.terms.only_proven = is_asked) }

// `displaced` is what the last call returned, if its wheat was only picked on the way to this one.
pub fn grow(variety: Variety, displaced: Displaced?) -> Displaced? {
  saves.change(it => it.grow_instead(variety, displaced))
}

pub fn set_finalist(variety: Variety, is_picked: Bool) {
  saves.change(it => if is_picked { it.add_finalist(variety) } else { it.drop_finalist(variety) })
}

// Fills the free places with the best of the ranked varieties.
pub fn pick_leaders() {
  ranked = finder.report.ranked()
  saves.change(it => for standing in ranked { it.add_finalist(standing.variety) })
}

// Makes the linked farm the family's own. Returns false if the browser wouldn't save it.
pub fn keep_visited_farm() -> Bool {
  own = saves.own_choices()
  kept = if own.looks_like(finder.chosen) { own } else { same_farm.as_replacement(finder.chosen) }
  if not saves.replace_own(kept) { return false }

  if kept.fields.first_where(it => it.name == finder.chosen_field.name) is some(it) {
    finder.choose_field(it.id)
  }

  saves.go_home()
  true
}
