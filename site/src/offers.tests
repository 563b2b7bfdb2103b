import ./samples { report_on, trials_in }

test "worth goes to the nearest euro, and a half goes up" {
  expect worth_of_gain(62, 25, Terms { grain_price: 185, seed_cost: 100 }) == 368
  expect worth_of_gain(11, 1, Terms { grain_price: 59, seed_cost: 6 }) == 0
  expect worth_of_gain(11, 1, Terms { grain_price: 50, seed_cost: 5 }) == 1
}

fn offered(report: Report, terms: Terms) -> List<Variety> {
  offers_on(report, 1, terms).map(it => it.variety)
}

test "a wheat needs a rank, more than a tie, and a rounded worth above nothing" {
  report = report_on(
    trials_in([4, 5, 6, 7, 8], [(:bellwether, 600), (:drover, 611), (:quern, 610)])
      + trials_in([9, 10, 11, 12], [(:bellwether, 600), (:nightjar, 900)])
  )
  expect offered(report, Terms { seed_cost: 0 }) == [:drover]
  expect offered(report, Terms { seed_cost: 22 }) == []
  expect offered(report, Terms { grain_price: 59, seed_cost: 6 }) == []
}

test "proven in a drought takes a dry-year figure of −0.10 or better" {
  report = report_on(
    trials_in([1, 2, 3], [(:bellwether, 600), (:drover, 590), (:quern, 589)]) + trials_in(
      [4, 5, 6, 7, 8],
      [(:bellwether, 600), (:drover, 700), (:quern, 700), (:goldspur, 700)],
    )
  )
  expect offered(report, Terms {}) == [:goldspur, :drover, :quern]
  expect offered(report, Terms { only_proven: true }) == [:drover]
}
