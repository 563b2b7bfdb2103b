// The page's state: the family's choices, which are saved in the browser, and what follows from
// them.
import json
import router
import storage
import ./choices { Choices }
import ./farm { Farm, Likeness }
import ./made_up { made_up_archive }
import ./needs { Needs }
import ./published { published_table }
import ./report { Report }
import ./seasons { driest_years, seasons_of }
import ./varieties { Variety }

pub live archive = made_up_archive()
pub live years = seasons_of(@archive)
pub live dry_years = driest_years(@archive)
pub live listings = published_table(@archive)

live saved = storage.slot("choices", Choices())

// A farm from someone's link is kept in the address, along with any changes to it. So it never
// overwrites the family's own, and it outlasts a reload.
live visited = linked_choices()

pub live is_visiting = @visited is not none
pub live is_link_broken = router.query("farm") is not none and @visited is none

pub live chosen = @visited else @saved.value
pub live found = Report(@archive, @dry_years, @chosen)

fn linked_choices() -> Choices? { json.try_decode<Choices>(try router.query("farm")) }

pub fn link_to(choices: Choices) -> Href { "/?farm={json.encode(choices)}" }

// The browser's Back button returns to the linked farm.
pub fn go_home() { router.step("/") }

// Returns false if the browser wouldn't save it.
pub fn keep_visited_farm() -> Bool {
  own = copy @saved.value
  @saved.set(@chosen)
  if @saved.has_failed {
    // A slot holds on to what it failed to save, which would hide the family's own farm.
    @saved.set(own)
    return false
  }

  go_home()
  true
}

fn change(make_change: pure fn(edit Choices)) {
  var theirs = copy @visited else return @saved.change(make_change)
  make_change(edit theirs)
  router.replace(link_to(theirs))
}

pub fn describe(described: Farm) { change(it => it.farm = described) }

pub fn match_by(likeness: Likeness) { change(it => it.likeness = likeness) }

pub fn ask_for(wanted: Needs) { change(it => it.needs = wanted) }

pub fn grow(variety: Variety) { change(it => it.grow(variety)) }

pub fn set_finalist(variety: Variety, is_picked: Bool) {
  change(it => if is_picked { it.add_finalist(variety) } else { it.drop_finalist(variety) })
}

// Fills the free places with the best of the ranked varieties.
pub fn pick_leaders() {
  ranked = @found.ranked()
  change(it => for standing in ranked { it.add_finalist(standing.variety) })
}
