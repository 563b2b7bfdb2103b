import ./samples { archive_of, trial }

test "missing a bad year puts the weaker variety at the top" {
  archive = archive_of([
    trial(:millfield, 2019, [(:bellwether, 1000), (:sunspire, 970)]),
    trial(:millfield, 2018, [(:bellwether, 600)]),
    trial(:long_acre, 2018, [(:bellwether, 650)]),
  ])
  expect published_table(archive) == [
    Listing { variety: :sunspire, average: 970, years: [2019], place: 1 },
    Listing { variety: :bellwether, average: 750, years: [2018, 2019], place: 2 },
  ]
}

test "equal averages share a place, and an empty archive lists nothing" {
  archive = archive_of([trial(:millfield, 2019, [(:amberley, 700), (:drover, 800), (:quern, 800)])])
  expect published_table(archive).map(it => (it.variety, it.place))
    == [(:drover, 1), (:quern, 1), (:amberley, 3)]
  expect published_table(Archive()).is_empty()
}
