import ./samples { archive_of, trial }

// Millfield is a loam with 675 mm of rain.
test "a trial at the very edge of the match counts, and one just past it doesn't" {
  at_millfield = trial(:millfield, 2020, sown: 20)
  for (rain, sown, counts) in [
    (600, 10, true), (750, 30, true), (599, 20, false), (751, 20, false), (675, 9, false),
    (675, 31, false),
  ] {
    expect Conditions { soil: :loam, rain, sown }.is_like(at_millfield, :close) == counts
  }
}

test "only a broad match takes in the next soil, and none goes further" {
  archive = archive_of([
    trial(:fir_covert, 2020), trial(:millfield, 2020), trial(:hare_park, 2020),
    trial(:stiff_furlong, 2020),
  ])
  conditions = Conditions { soil: :sand, rain: 670, sown: 20 }
  expect conditions.similar_trials(archive, :similar).map(it => it.site) == [:fir_covert]
  expect conditions.similar_trials(archive, :broad).map(it => it.site) == [:fir_covert, :millfield]
}

test "a drought at a similar site still counts" {
  expect Conditions { soil: :loam, rain: 675, sown: 20 }.is_like(
    trial(:millfield, 2018, rain: 300),
    :close,
  )
}
