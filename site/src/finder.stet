// The page's state: the family's choices, which are saved in the browser, and what follows from
// them.
import json
import router
import storage
import widgets/toasts
import ./choices { Choices, Displaced, FieldRefusal, most_fields }
import ./conditions { Likeness, Rainfall }
import ./field { Field, FieldChange }
import ./made_up { made_up_archive }
import ./needs { Needs }
import ./published { published_table }
import ./report { Report }
import ./seasons { driest_years, seasons_of }
import ./sites { Soil }
import ./terms { GrainPrice, SeedCost, Terms, WheatLimit }
import ./varieties { Disease, Resistance, Ripening, Variety }

pub live archive = made_up_archive()
pub live years = seasons_of(@archive)
pub live dry_years = driest_years(@archive)
pub live listings = published_table(@archive)

const saved_key = "choices"

live saved = storage.slot(saved_key, Choices())

// Each tab has its own chosen field, so that one can't turn another's form to a different field.
live chosen_id = storage.slot("field", Int(0), area: :session, shows_notice: false)

// A farm from someone's link is kept in the address, along with any changes to it. So it never
// overwrites the family's own, and it outlasts a reload.
live visited = linked_choices()

pub live is_visiting = @visited is not none
pub live is_link_broken = router.query("farm") is not none and @visited is none
pub live is_saved_unreadable = @saved.is_unreadable

pub live chosen = @visited else @saved.value
pub live chosen_field = @chosen.field(@chosen_id.value) else @chosen.fields[0]
pub live has_several_fields = @chosen.fields.size > 1

// What to call the chosen field. A farm's only field needs no naming.
pub live field_name: Text? = if @has_several_fields { @chosen_field.name } else { none }
pub live on_field = if @field_name is some(name) { " on {name}" } else { "" }

pub live conditions = @chosen.conditions_on(@chosen_field)
pub live report = Report(@archive, @dry_years, @chosen, @chosen_field)

// This goes up whenever the page turns to another farm, so that a control can drop what it holds.
pub var turns = 0

task count_moves {
  restart on router.url

  // Only a change to a linked farm replaces the address.
  if router.arrival != :replaced { @turns += 1 }
}

// "Save it as mine" in another tab leaves none of the fields that were here.
task count_replacements {
  loop {
    shown = copy @chosen
    await until @chosen != shown
    if not @chosen.shares_a_field(shown) { @turns += 1 }
  }
}

fn linked_choices() -> Choices? { json.try_decode<Choices>(try router.query("farm")) }

pub fn link_to(choices: Choices) -> Href { "/?farm={json.encode(choices)}" }

// The browser's Back button returns to the linked farm.
pub fn go_home() { router.step("/") }

// The saved choices that keeping the linked farm would replace, if they're readable and differ.
pub fn choices_at_stake() -> Choices? {
  // The slot may hold what it failed to save, or not have heard of another tab's save.
  own = try json.try_decode<Choices>(try Storage.get(:local, saved_key))
  if own.looks_like(@chosen) { none } else { own }
}

// Returns false if the browser wouldn't save it.
pub fn keep_visited_farm() -> Bool {
  own = copy @saved.value

  // With new ids, another tab can't take one of these fields for one that they replace.
  kept = if own.looks_like(@chosen) { copy own } else { @chosen.with_ids_from(new_id()) }
  @saved.set(kept)
  if @saved.has_failed {
    // A slot holds on to what it failed to save, which would hide the family's own farm.
    @saved.set(own)
    return false
  }

  // A slot leaves unreadable text in place if it's given the value that it already shows.
  if @saved.is_unreadable and not Storage.set(:local, saved_key, json.encode(kept)) { return false }

  if kept.fields.first_where(it => it.name == @chosen_field.name) is some(it) {
    choose_field(it.id)
  }

  go_home()
  true
}

fn change<R: Owned, E>(make_change: pure fn(edit Choices) -> R fails E) -> R fails E {
  var theirs = copy @visited else return @saved.change(make_change)
  answer = make_change(edit theirs)
  router.replace(link_to(theirs))
  answer
}

table sentence_for(refusal: FieldRefusal) -> Text {
  :gone       => "That field was removed in another tab."
  :name_taken => "Another field already has that name."
  :no_room    => "A farm can't have more than {most_fields} fields."
  :only_field => "A farm's only field can't be removed."
}

// Says why, and returns false, if the change is refused.
fn try_change(make_change: pure fn(edit Choices) fails FieldRefusal) -> Bool {
  change(make_change) catch refusal {
    toasts.show(sentence_for(refusal), kind: :error)
    return false
  }

  true
}

// Ids are random, so that a new field never gets that of one which another tab still shows.
fn new_id() -> Int { Random.below(1_000_000_000_000_000) }

pub fn choose_field(id: Int) { @chosen_id.set(id) }

// This sees what another tab has saved, even if this one hasn't yet heard of it.
pub fn newest_field(id: Int) -> Field? {
  @saved.read_again()
  @chosen.field(id)
}

pub fn add_field() {
  (original, id) = (@chosen_field.id, new_id())
  if try_change(it => it.add_field(original, id)) { choose_field(id) }
}

pub fn remove_field(id: Int) { _ = try_change(it => it.remove_field(id)) }

// Each of these sets only its own part, since another tab may just have saved the rest.
pub fn change_field(id: Int, part: FieldChange) { _ = try_change(it => it.change_field(id, part)) }

pub fn set_rain(rain: Rainfall) { change(it => it.rain = rain) }

pub fn move_farm(soil: Soil, rain: Rainfall) {
  id = @chosen_field.id
  _ = try_change(it => {
    it.change_field(id, :soil(soil))
    it.rain = rain
  })
}

pub fn match_by(likeness: Likeness) { change(it => it.likeness = likeness) }

pub fn ask_for_resistance(disease: Disease, least: Resistance?) {
  change(it => it.needs = it.needs.with_resistance(disease, least))
}

pub fn ask_for_height(tallest: Int?) { change(it => it.needs.tallest = tallest) }

pub fn ask_for_ripening(ripening: Ripening?) { change(it => it.needs.ripening = ripening) }

pub fn clear_filters() { change(it => it.needs = Needs {}) }

pub fn limit_wheats(limit: WheatLimit) { change(it => it.terms.limit = limit) }

// A price that was typed for this farm isn't for one that another tab has just put in its place.
fn change_price(make_change: pure fn(edit Terms)) {
  shown = copy @chosen
  change(it => if it.shares_a_field(shown) { make_change(edit it.terms) })
}

pub fn set_grain_price(price: GrainPrice) { change_price(it => it.grain_price = price) }

pub fn set_seed_cost(cost: SeedCost) { change_price(it => it.seed_cost = cost) }

pub fn ask_for_proven(is_asked: Bool) { change(it => it.terms.only_proven = is_asked) }

pub fn grow(variety: Variety, passed: Displaced?) -> Displaced? {
  change(it => it.grow(variety, passed: passed))
}

pub fn set_finalist(variety: Variety, is_picked: Bool) {
  change(it => if is_picked { it.add_finalist(variety) } else { it.drop_finalist(variety) })
}

// Fills the free places with the best of the ranked varieties.
pub fn pick_leaders() {
  ranked = @report.ranked()
  change(it => for standing in ranked { it.add_finalist(standing.variety) })
}
