fn menu_of(worths: List<(Variety, Int)>) -> List<Offer> {
  List.filled_by(worths.size, place => {
    (variety, worth) = worths[place]
    Offer { variety, place, rank: 1, gain: 11, shared: 5, dry_gain: none, extra: 11, worth }
  })
}

fn sown(menus: List<List<Offer>>, limit: WheatLimit) -> Text {
  best_picks(menus, limit).map(pick => "{pick?.variety.name else "keep"}").join(" ")
}

test "the best pair needn't include the best single wheat" {
  menus: List<List<Offer>> = [
    menu_of([(:quern, 10), (:drover, 6)]),
    menu_of([(:marlpit, 10), (:drover, 6)]),
  ]
  expect sown(menus, 1) == "drover drover" and sown(menus, 2) == "quern marlpit"
}

test "of equal plans, the one with fewer wheats wins, even from lower in a list" {
  expect sown([menu_of([(:quern, 5), (:drover, 5)]), menu_of([(:drover, 5)])], 2) == "drover drover"
}

test "then the first field decides by its list, with keeping last" {
  expect sown([menu_of([(:quern, 5), (:drover, 5)]), menu_of([(:drover, 5), (:quern, 5)])], 2)
    == "quern quern"
  expect sown([[], menu_of([(:quern, 5)]), menu_of([(:drover, 5)])], 1) == "keep quern keep"
}

// With so few wheats and worths, there are many ties.
type Wheat = Int where 0 <= it <= 4
type Worth = Int where 1 <= it <= 3
type Drawn = List<(Wheat, Worth)> where it.size <= 4
type DrawnFields = List<Drawn> where it.size <= 4

test "it finds the plan that trying every one would" (drawn: DrawnFields, limit: WheatLimit) {
  set_time_limit(120s)
  menus = drawn.map(
    worths => menu_of(
      Map
        .of(worths, it => it)
        .map((wheat, worth) => (Variety.all[4 * wheat], Int(worth)))
        .sorted_by(it => -it.1)
    )
  )

  var plans: List<List<Offer?>> = [[]]
  for menu in menus {
    options: List<Offer?> = menu.map(it => some(it)) + [none]
    plans = plans.flat_map(plan => options.map(pick => plan + [pick]))
  }

  // They're already in the order of the fields' lists.
  var best = plans[0], most = -1, fewest = 0
  for plan in plans {
    taken = plan.filter_map(it => it)
    (worth, wheats) = (taken.sum(it => it.worth), Set.of(taken.map(it => it.variety)).size)
    if wheats <= limit and (worth > most or (worth == most and wheats < fewest)) {
      (best, most, fewest) = (plan, worth, wheats)
    }
  }

  expect best_picks(menus, limit) == best
}
