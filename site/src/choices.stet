// A family's farm: its fields, and everything else that the family has told the page.
import json { Json }
import unicode
import ./conditions { Conditions, Likeness, Rainfall }
import ./field { Field, FieldChange, home_field, is_same_name, unused_name }
import ./needs { Needs }
import ./terms { Terms }
import ./varieties { Variety }

pub const most_fields = 8
pub const most_finalists = 3

claim most_fields == 8
claim most_finalists == 3

// The first visit starts from an example farm, so that there's something to see.
pub type Choices {
  pub readonly fields: List<Field> = [home_field(:loam, 25)],
  pub rain: Rainfall = 600,
  pub likeness: Likeness = :similar,
  pub needs: Needs = Needs {},
  pub readonly current: Variety = :bellwether,
  pub readonly finalists: List<Variety> = [],
  pub terms: Terms = Terms {},
}
  claim 1 <= @fields.size <= most_fields
  // allow(slow-guard): there are at most eight fields.
  claim every later in 0..@fields.size {
    every earlier in 0..later {
      @fields[earlier].id != @fields[later].id
        and not unicode.equals_no_case(@fields[earlier].name, @fields[later].name)
    }
  }
  claim @finalists.size <= most_finalists
  claim not @finalists.has(@current)
  // allow(slow-guard): there are at most three finalists.
  claim every later in 0..@finalists.size {
    every earlier in 0..later { @finalists[earlier] != @finalists[later] }
  }

pub Choices is Json {
  is_saved = true
  version = 2

  fn upgrade(take old: ChoicesV1) -> Choices {
    Choices {
      fields: [home_field(old.farm.soil, old.farm.sown)],
      rain: old.farm.rain,
      likeness: old.likeness,
      needs: old.needs,
      current: old.current,
      finalists: old.finalists,
      terms: Terms {},
    }
  }
}

// What saves and links held before a farm had fields.
type ChoicesV1 {
  farm: Conditions = Conditions { soil: :loam, rain: 600, sown: 25 },
  likeness: Likeness = :similar,
  needs: Needs = Needs {},
  current: Variety = :bellwether,
  finalists: List<Variety> = [],
  // This was never written. No list reads as it, so a link that has fields but has lost its version
  // is refused, and doesn't open without them.
  fields: Bool? = none,
}
  claim @finalists.size <= most_finalists
  claim not @finalists.has(@current)
  // allow(slow-guard): there are at most three finalists.
  claim every later in 0..@finalists.size {
    every earlier in 0..later { @finalists[earlier] != @finalists[later] }
  }

pub ChoicesV1 is Json

pub fn Choices.new() -> Choices { Choices {} }

pub fn Choices.conditions_on(self, field: Field) -> Conditions {
  claim result.soil == field.soil and result.sown == field.sown and result.rain == @rain

  Conditions { soil: field.soil, rain: @rain, sown: field.sown }
}

pub fn Choices.field(self, id: Int) -> Field? { @fields.first_where(it => it.id == id) }

pub type FieldRefusal = gone | name_taken | no_room | only_field

spec fn has_field(fields: [Field], id: Int) -> Bool {
  any it in fields { it.id == id }
}

pub fn Choices.change_field(edit self, id: Int, change: FieldChange) {
  spec is_taken = change is :name(name)
    and any it in old @fields { it.id != id and is_same_name(it.name, name) }
  claim succeeds == (has_field(old @fields, id) and not is_taken)
  claim if fails { self == old self }
  claim @fields.size == old @fields.size and self == Choices { ..old self, fields: @fields }
  claim every i, it in old @fields {
    if succeeds and it.id == id { @fields[i] == it.changed(change) }
  }

  // Changing one field never alters another.
  claim every i, it in old @fields {
    if it.id != id { @fields[i] == it }
  }

  position = @fields.find_where(it => it.id == id) else fail FieldRefusal.gone
  if change is :name(name) and @fields.any(it => it.id != id and is_same_name(it.name, name)) {
    fail FieldRefusal.name_taken
  }

  @fields[position] = @fields[position].changed(change)
}

// Adds a copy of the field whose id is `original`.
pub fn Choices.add_field(edit self, original: Int, id: Int) {
  require not @fields.any(it => it.id == id)
  claim succeeds == (has_field(old @fields, original) and old @fields.size < 8)
  claim if fails { self == old self }
  claim self == Choices { ..old self, fields: @fields }
  claim if succeeds {
    added = @fields[@fields.size - 1]
    @fields == old @fields + [added] and any it in old @fields {
      it.id == original and added == Field { ..it, id, name: added.name }
    }
  }

  copied = @field(original) else fail FieldRefusal.gone
  if @fields.size == most_fields { fail FieldRefusal.no_room }
  @fields.push(Field { ..copied, id, name: unused_name(@fields) })
}

pub fn Choices.remove_field(edit self, id: Int) {
  claim succeeds == (has_field(old @fields, id) and old @fields.size > 1)
  claim if fails { self == old self } else { @fields == (old @fields).filter(it => it.id != id) }
  claim self == Choices { ..old self, fields: @fields }

  position = @fields.find_where(it => it.id == id) else fail FieldRefusal.gone
  if @fields.size == 1 { fail FieldRefusal.only_field }
  _ = @fields.remove(position)
}

pub fn Choices.with_ids_from(self, first: Int) -> Choices {
  claim result == Choices { ..self, fields: result.fields } and result.fields.size == @fields.size
  claim every i, it in @fields { result.fields[i] == Field { ..it, id: result.fields[i].id } }

  Choices {
    ..self,
    fields: List.filled_by(@fields.size, i => Field { ..@fields[i], id: first + i }),
  }
}

// Nobody sees a field's id, so it doesn't make two farms differ.
pub fn Choices.looks_like(self, other: Choices) -> Bool {
  @with_ids_from(0) == other.with_ids_from(0)
}

// Whether these are one farm at two moments, however much has changed between them. A farm is known
// by its fields' ids: no one edit takes them all away, and a farm that's saved over another is
// given new ones, by `as_replacement` in state/same_farm.stet.
pub fn Choices.is_same_farm(self, other: Choices) -> Bool {
  @fields.any(it => other.field(it.id) is not none)
}

// Everything but the current wheat and the finalists is the same.
spec fn differ_only_in_wheats(one: Choices, other: Choices) -> Bool {
  one.fields == other.fields
    and one.rain == other.rain
    and one.likeness == other.likeness
    and one.needs == other.needs
    and one.terms == other.terms
}

// Does nothing if there's no room, or if the variety is already a finalist or is grown now.
pub fn Choices.add_finalist(edit self, variety: Variety) {
  spec is_welcome =
    old (@finalists.size < 3 and variety != @current and not @finalists.has(variety))
  claim @finalists == if is_welcome { old @finalists + [variety] } else { old @finalists }
  claim @current == old @current and differ_only_in_wheats(self, old self)

  if @finalists.size < most_finalists and variety != @current and not @finalists.has(variety) {
    @finalists.push(variety)
  }
}

pub fn Choices.drop_finalist(edit self, variety: Variety) {
  claim @finalists == (old @finalists).filter(it => it != variety)
  claim @current == old @current and differ_only_in_wheats(self, old self)

  _ = withdraw(edit @finalists, variety)
}

// A finalist that has lost its place, with the finalists that were ahead of it.
pub data Displaced { variety: Variety, ahead: List<Variety> }

fn withdraw(edit finalists: List<Variety>, variety: Variety) -> Displaced? {
  place = try finalists.find(variety)
  _ = finalists.remove(place)
  Displaced { variety, ahead: finalists[..place] }
}

fn reinstated(finalists: [Variety], displaced: Displaced) -> List<Variety> {
  place = finalists.find_where(it => not displaced.ahead.has(it)) else finalists.size
  finalists[..place] + [displaced.variety] + finalists[place..]
}

// Makes this the current wheat. A variety can't be a finalist against itself, so if it was one,
// it's withdrawn and returned.
pub fn Choices.grow(edit self, variety: Variety) -> ignorable Displaced? {
  claim @current == variety
  claim @finalists == (old @finalists).filter(it => it != variety)
  claim differ_only_in_wheats(self, old self)

  @current = variety
  withdraw(edit @finalists, variety)
}

// Another tab may have changed the wheat since, or filled the places.
fn Choices.can_take_back(self, displaced: Displaced) -> Bool {
  displaced.variety == @current and @finalists.size < most_finalists
}

// This is `grow` for when the last wheat was only picked on the way to this one. The finalist that
// it displaced first gets its place back, if it can.
pub fn Choices.grow_instead(edit self, variety: Variety, displaced: Displaced?) -> Displaced? {
  claim @current == variety
  claim if displaced is none { @finalists == (old @finalists).filter(it => it != variety) }
  claim @finalists.filter(it => it != old @current) == (old @finalists).filter(it => it != variety)
  claim differ_only_in_wheats(self, old self)

  earlier = displaced else return @grow(variety)
  if not @can_take_back(earlier) { return @grow(variety) }
  @finalists = reinstated(@finalists, earlier)
  @current = variety
  withdraw(edit @finalists, variety)
}

spec fn grown(start: Choices, variety: Variety, earlier: Displaced?) -> (Choices, Displaced?) {
  var choices = start
  displaced = choices.grow_instead(variety, earlier)
  (choices, displaced)
}

// However many wheats are picked on the way, it's as if the last had been picked at once.
pub proof fn a_wheat_on_the_way_leaves_no_trace(start: Choices, first: Variety, last: Variety) {
  midway = grown(start, first, none)
  claim grown(midway.0, last, midway.1) == grown(start, last, none)

  if start.finalists.find(first) is some(place) {
    (ahead, left) = (start.finalists[..place], midway.0.finalists)
    prove left[..place] + [first] + left[place..] == start.finalists
    prove midway.1 == Displaced { variety: first, ahead }
    prove reinstated(left, Displaced { variety: first, ahead }) == start.finalists
  }

  prove grown(midway.0, last, midway.1).1 == grown(start, last, none).1
}
