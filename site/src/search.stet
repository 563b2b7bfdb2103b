// Finds the best wheat for each field, within a limit on how many are bought.
//
// Once a basket of wheats has been bought, each field simply takes the best of them. So it's enough
// to try every basket, of which there are under a thousand.
import ./offers { Offer }
import ./terms { WheatLimit }
import ./varieties { Variety }

// A field's pick is one of the offers on its menu, or none if it keeps the current wheat.
pub fn worth_of(pick: Offer?) -> Int { pick?.worth else 0 }

// Keeping comes after every place in the list.
fn place_of(pick: Offer?) -> Int {
  if pick is some(offer) { offer.place } else { Int.max_value() }
}

pub fn wheats_in(picks: [Offer?]) -> List<Variety> {
  Variety.all.filter(variety => picks.any(pick => pick?.variety == variety))
}

pub spec fn wheat_count(picks: [Offer?]) -> Int {
  Variety.all.count(variety => picks.any(pick => pick?.variety == variety))
}

pub spec fn is_allowed(picks: [Offer?], menus: [List<Offer>], limit: Int) -> Bool {
  picks.size == menus.size
    and (every i in 0..picks.size {
      if picks[i] is some(offer) { menus[i].has(offer) }
    })
    and wheat_count(picks) <= limit
}

// At the first field where the two differ, if any, `one` has the wheat that's higher in the list.
spec fn is_listed_first(one: [Offer?], other: [Offer?]) -> Bool {
  one.size == other.size and every i in 0..one.size {
    if (every earlier in 0..i { place_of(one[earlier]) == place_of(other[earlier]) }) {
      place_of(one[i]) <= place_of(other[i])
    }
  }
}

pub spec fn is_as_good(one: [Offer?], other: [Offer?]) -> Bool {
  if one.sum(worth_of) != other.sum(worth_of) {
    one.sum(worth_of) > other.sum(worth_of)
  } else if wheat_count(one) != wheat_count(other) {
    wheat_count(one) < wheat_count(other)
  } else {
    is_listed_first(one, other)
  }
}

pub spec fn is_best(picks: [Offer?], menus: [List<Offer>], limit: Int) -> Bool {
  is_allowed(picks, menus, limit) and every rival: List<Offer?> {
    if is_allowed(rival, menus, limit) { is_as_good(picks, rival) }
  }
}

pub fn best_picks(menus: [List<Offer>], limit: WheatLimit) -> List<Offer?> {
  claim is_best(result, menus, limit)

  candidates = baskets(limit).map(basket => menus.map(menu => pick_from(menu, basket)))
  candidates.min_by(plan_order) else panic("there's always the empty basket")
}

fn plan_order(picks: List<Offer?>) -> (Int, Int, List<Int>) {
  (-picks.sum(worth_of), wheats_in(picks).size, picks.map(place_of))
}

// Every set of up to `limit` wheats.
fn baskets(limit: WheatLimit) -> List<List<Variety>> {
  var found: List<List<Variety>> = [[]]
  for variety in Variety.all {
    found += found.filter(basket => basket.size < limit).map(basket => basket + [variety])
  }

  found
}

fn pick_from(menu: [Offer], basket: [Variety]) -> Offer? {
  menu.filter(it => basket.has(it.variety)).min_by(it => (-it.worth, it.place))
}
