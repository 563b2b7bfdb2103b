// Everything that a family has told the page.
import json { Json }
import ./farm { Farm, Likeness }
import ./needs { Needs }
import ./varieties { Variety }

pub const most_finalists = 3

claim most_finalists == 3

// The first visit starts from an example farm, so that there's something to see.
pub type Choices {
  pub farm: Farm = Farm { soil: :loam, rain: 600, sown: 25 },
  pub likeness: Likeness = :similar,
  pub needs: Needs = Needs {},
  pub readonly current: Variety = :bellwether,
  pub readonly finalists: List<Variety> = [],
}
  claim @finalists.size <= most_finalists
  claim not @finalists.has(@current)
  // allow(slow-guard): there are at most three finalists.
  claim every later in 0..@finalists.size {
    every earlier in 0..later { @finalists[earlier] != @finalists[later] }
  }

pub Choices is Json

pub fn Choices.new() -> Choices { Choices {} }

spec fn has_same_search(one: Choices, other: Choices) -> Bool {
  one.farm == other.farm and one.likeness == other.likeness and one.needs == other.needs
}

// A variety can't be a finalist against itself.
pub fn Choices.grow(edit self, variety: Variety) {
  claim @current == variety
  claim @finalists == (old @finalists).filter(it => it != variety)
  claim has_same_search(self, old self)

  @drop_finalist(variety)
  @current = variety
}

// Does nothing if there's no room, or if the variety is already a finalist or is grown now.
pub fn Choices.add_finalist(edit self, variety: Variety) {
  spec is_welcome =
    old (@finalists.size < 3 and variety != @current and not @finalists.has(variety))
  claim @finalists == if is_welcome { old @finalists + [variety] } else { old @finalists }
  claim @current == old @current and has_same_search(self, old self)

  if @finalists.size < most_finalists and variety != @current and not @finalists.has(variety) {
    @finalists.push(variety)
  }
}

pub fn Choices.drop_finalist(edit self, variety: Variety) {
  claim not @finalists.has(variety)
  claim @finalists == (old @finalists).filter(it => it != variety)
  claim @current == old @current and has_same_search(self, old self)

  if @finalists.find(variety) is some(position) { _ = @finalists.remove(position) }
}
