// Finds the best wheat for each field, within a limit on how many are bought.
//
// Once a basket of wheats has been bought, each field simply takes the best of them. So it's enough
// to try every basket, of which there are under a thousand.
import ./offers { Offer }
import ./terms { WheatLimit }
import ./varieties { Variety }

// A field's pick is one of the offers on its menu, or none if it keeps the current wheat.
pub fn worth_of_pick(pick: Offer?) -> Int { pick?.worth else 0 }

// Keeping comes after every place in the list.
fn place_of_pick(pick: Offer?) -> Int {
  if pick is some(offer) { offer.place } else { Int.max_value() }
}

pub fn wheats_in(picks: [Offer?]) -> List<Variety> {
  claim result == used_of(Variety.all, picks)
  claim every variety: Variety {
    result.has(variety) == picks.any(pick => pick?.variety == variety)
  }

  Variety.all.filter(variety => picks.any(pick => pick?.variety == variety))
}

spec fn used_of(varieties: [Variety], picks: [Offer?]) -> [Variety] {
  varieties.filter(variety => picks.any(pick => pick?.variety == variety))
}

pub spec fn wheat_count(picks: [Offer?]) -> Int { used_of(Variety.all, picks).size }

pub spec fn is_allowed(picks: [Offer?], menus: [List<Offer>], limit: Int) -> Bool {
  picks.size == menus.size
    and (every i in 0..picks.size {
      if picks[i] is some(offer) { menus[i].has(offer) }
    })
    and wheat_count(picks) <= limit
}

spec fn agree_before(end: Int, one: [Offer?], other: [Offer?]) -> Bool {
  end <= min(one.size, other.size)
    and every i in 0..end { place_of_pick(one[i]) == place_of_pick(other[i]) }
}

// At the first field where the two differ, if any, `one` has the wheat that's higher in the list.
spec fn is_listed_first(one: [Offer?], other: [Offer?]) -> Bool {
  one.size == other.size and every i in 0..one.size {
    if agree_before(i, one, other) { place_of_pick(one[i]) <= place_of_pick(other[i]) }
  }
}

pub spec fn is_as_good(one: [Offer?], other: [Offer?]) -> Bool {
  if one.sum(worth_of_pick) != other.sum(worth_of_pick) {
    one.sum(worth_of_pick) > other.sum(worth_of_pick)
  } else if wheat_count(one) != wheat_count(other) {
    wheat_count(one) < wheat_count(other)
  } else {
    is_listed_first(one, other)
  }
}

pub spec fn is_best(picks: [Offer?], menus: [List<Offer>], limit: Int) -> Bool {
  is_allowed(picks, menus, limit) and every rival: List<Offer?> {
    if is_allowed(rival, menus, limit) { is_as_good(picks, rival) }
  }
}

pub fn best_picks(menus: [List<Offer>], limit: WheatLimit) -> List<Offer?> {
  claim is_best(result, menus, limit)

  all = baskets(limit)
  candidates = all.map(basket => picks_from(menus, basket))
  best = candidates.min_by(plan_order) else panic("there's always the empty basket")
  prove every it in candidates { is_allowed(it, menus, limit) }
  prove every it in candidates { is_as_good(best, it) } by { the_order_is_the_rule(best, it) }

  // Any other plan's wheats make up a basket, whose own picks are at least as good.
  prove every rival: List<Offer?> {
    if is_allowed(rival, menus, limit) { is_as_good(best, rival) }
  } by {
    if is_allowed(rival, menus, limit) {
      basket = wheats_in(rival)
      prove all.has(basket)
      prove is_as_good(best, picks_from(menus, basket))
      a_basket_is_used_well(rival, menus, limit)
      as_good_carries_over(best, picks_from(menus, basket), rival)
    }
  }

  best
}

fn plan_order(picks: List<Offer?>) -> (Int, Int, List<Int>) {
  (-picks.sum(worth_of_pick), wheats_in(picks).size, picks.map(place_of_pick))
}

// Every set of up to `limit` wheats.
fn baskets(limit: WheatLimit) -> List<List<Variety>> {
  claim every basket in result { basket.size <= limit }
  claim every picks: List<Offer?> {
    if wheat_count(picks) <= limit { result.has(used_of(Variety.all, picks)) }
  }

  var found: List<List<Variety>> = [[]]
  for done, variety in Variety.all {
    invariant every picks: List<Offer?> {
      used = used_of(Variety.all[..done], picks)
      if used.size <= limit { found.has(used) }
    }

    found += found.filter(basket => basket.size < limit).map(basket => basket + [variety])
  }

  found
}

fn picks_from(menus: [List<Offer>], basket: [Variety]) -> List<Offer?> {
  claim is_allowed(result, menus, basket.size)
  claim every pick in result {
    if pick is some(it) { basket.has(it.variety) }
  }

  claim every i, menu in menus {
    every offer in menu {
      if basket.has(offer.variety) { is_no_worse(result[i], offer) }
    }
  }

  picks = menus.map(menu => pick_from(menu, basket))
  proof only_the_basket_is_used(Variety.all, picks, basket)
  proof a_basket_holds_no_more_than_its_size(basket)
  picks
}

fn pick_from(menu: [Offer], basket: [Variety]) -> Offer? {
  claim if result is some(it) { menu.has(it) and basket.has(it.variety) }
  claim every offer in menu {
    if basket.has(offer.variety) { is_no_worse(result, offer) }
  }

  menu.filter(it => basket.has(it.variety)).min_by(it => (-it.worth, it.place))
}

spec fn is_no_worse(one: Offer?, other: Offer?) -> Bool {
  worth_of_pick(one) > worth_of_pick(other)
    or (worth_of_pick(one) == worth_of_pick(other) and place_of_pick(one) <= place_of_pick(other))
}

proof fn the_order_is_the_rule(one: List<Offer?>, other: List<Offer?>) {
  require one.size == other.size and plan_order(one) <= plan_order(other)
  claim is_as_good(one, other)
}

proof fn as_good_carries_over(first: [Offer?], second: [Offer?], third: [Offer?]) {
  require is_as_good(first, second) and is_as_good(second, third)
  claim is_as_good(first, third)

  if is_listed_first(first, second) and is_listed_first(second, third) {
    prove every end in 0..=first.size {
      if agree_before(end, first, third) { agree_before(end, first, second) }
    }
  }
}

proof fn only_the_basket_is_used(varieties: [Variety], picks: [Offer?], basket: [Variety]) {
  require every pick in picks {
    if pick is some(it) { basket.has(it.variety) }
  }

  claim used_of(varieties, picks).size <= varieties.count(it => basket.has(it))

  if varieties.size > 0 {
    only_the_basket_is_used(varieties[..varieties.size - 1], picks, basket)
  }
}

proof fn a_basket_holds_no_more_than_its_size(basket: [Variety]) {
  claim Variety.all.count(it => basket.has(it)) <= basket.size

  if basket.size > 0 {
    a_basket_holds_no_more_than_its_size(basket[1..])
    count_differs_at(Variety.all, Int(basket[0]), it => basket.has(it), it => basket[1..].has(it))
  }
}

proof fn a_basket_is_used_well(rival: [Offer?], menus: [List<Offer>], limit: Int) {
  require is_allowed(rival, menus, limit)

  spec picks = picks_from(menus, wheats_in(rival))
  claim is_as_good(picks, rival)

  prove every i in 0..rival.size { is_no_worse(picks[i], rival[i]) }
  worths_add_up(picks, rival)
}

proof fn worths_add_up(one: [Offer?], other: [Offer?]) {
  require one.size == other.size
  require every i in 0..one.size { worth_of_pick(one[i]) >= worth_of_pick(other[i]) }
  claim one.sum(worth_of_pick) >= other.sum(worth_of_pick)
  claim if one.sum(worth_of_pick) == other.sum(worth_of_pick) {
    every i in 0..one.size { worth_of_pick(one[i]) == worth_of_pick(other[i]) }
  }

  if one.size > 0 { worths_add_up(one[..one.size - 1], other[..one.size - 1]) }
}
