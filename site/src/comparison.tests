import ./samples { trial }

test "a good year that only one variety saw doesn't count" {
  trials = [
    trial(:millfield, 2018, [(:bellwether, 600)]),
    trial(:millfield, 2019, [(:bellwether, 1000), (:sunspire, 970)]),
    trial(:millfield, 2020, [(:sunspire, 1100)]),
  ]
  comparison = compare(trials, :sunspire, :bellwether)
  expect comparison.pairs.map(pair => pair.year) == [2019]
  expect comparison.average_gain() == -30
}

test "the same year at another site isn't shared, and nor is the same site in another year" {
  trials = [
    trial(:millfield, 2019, [(:bellwether, 800)]),
    trial(:long_acre, 2019, [(:sunspire, 900)]),
    trial(:millfield, 2020, [(:sunspire, 900)]),
  ]
  comparison = compare(trials, :sunspire, :bellwether)
  expect comparison.shared() == 0 and comparison.average_gain() is none
}

test "a gap of 0.10 t/ha is a tie, and 0.11 isn't" {
  yields: List<Yield> = [811, 810, 800, 790, 789, 900]
  trials = yields.map(theirs => trial(:millfield, theirs, [(:bellwether, 800), (:drover, theirs)]))
  comparison = compare(trials, :drover, :bellwether)
  expect (comparison.wins, comparison.ties, comparison.losses) == (2, 3, 1)
  expect comparison.average_gain() == 17
}

test "halves round away from zero" {
  expect [3, -3, 1, -1, 0].map(total => rounded_average(total, 2)) == [2, -2, 1, -1, 0]
  expect rounded_average(-1, 3) == 0
}
