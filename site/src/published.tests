import ./samples { archive_of, trial }

test "missing a bad year puts the weaker variety at the top" {
  archive = archive_of([
    trial(:millfield, 2019, [(:bellwether, 1000), (:sunspire, 970)]),
    trial(:millfield, 2018, [(:bellwether, 600)]),
    trial(:long_acre, 2018, [(:bellwether, 650)]),
  ])
  expect published_table(archive) == [
    Listing { variety: :sunspire, average: 970, years: [2019], place: 1 },
    Listing { variety: :bellwether, average: 750, years: [2018, 2019], place: 2 },
  ]
}
