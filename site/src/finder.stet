// The page's state: the family's choices, which are saved in the browser, and what follows from
// them.
import storage
import ./choices { Choices }
import ./farm { Farm, Likeness }
import ./made_up { made_up_archive }
import ./needs { Needs }
import ./published { published_table }
import ./report { Report }
import ./seasons { driest, seasons_of }
import ./varieties { Variety }

pub live archive = made_up_archive()
pub live years = seasons_of(@archive)
pub live dry_years = driest(@years).map(season => season.year).sorted()
pub live listings = published_table(@archive)

live saved = storage.slot("choices", Choices())

pub live chosen = @saved.value
pub live found = Report(@archive, @dry_years, @chosen)

pub fn describe(described: Farm) { @saved.change(it => it.farm = described) }

pub fn match_by(likeness: Likeness) { @saved.change(it => it.likeness = likeness) }

pub fn ask_for(wanted: Needs) { @saved.change(it => it.needs = wanted) }

pub fn grow(variety: Variety) { @saved.change(it => it.grow(variety)) }

pub fn set_finalist(variety: Variety, is_picked: Bool) {
  @saved.change(it => if is_picked { it.add_finalist(variety) } else { it.drop_finalist(variety) })
}

// Fills the free places with the best of the ranked varieties.
pub fn pick_leaders() {
  ranked = @found.ranked()
  @saved.change(it => for standing in ranked { it.add_finalist(standing.variety) })
}
