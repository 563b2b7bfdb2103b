import ./samples { archive_of, trial }

// Gorse Hill usually has 470 mm of rain, and Whin Moor 925.
test "a year is dry by what's usual at its sites, and not by millimeters" {
  seasons = seasons_of(archive_of([
    trial(:gorse_hill, 2021, rain: 517),
    trial(:whin_moor, 2019, rain: 555),
    trial(:gorse_hill, 2020, rain: 470),
    trial(:whin_moor, 2020, rain: 646),
    trial(:whin_moor, 2018, rain: 925),
  ]))
  expect seasons.map(it => (it.year, it.rain_percent))
    == [(2018, 100), (2019, 60), (2020, 80), (2021, 110)]
  expect driest(seasons).map(it => it.year) == [2019, 2020, 2018]
}

test "an empty archive has no dry years" { expect driest(seasons_of(Archive())).is_empty() }

test "a year with several dry trials is one dry year, and of two equally dry the earlier counts" {
  archive = archive_of([
    trial(:millfield, 2022, rain: 600),
    trial(:millfield, 2021, rain: 300),
    trial(:long_acre, 2021, rain: 300),
    trial(:gorse_hill, 2021, rain: 300),
    trial(:millfield, 2020, rain: 600),
    trial(:millfield, 2019, rain: 500),
  ])
  expect driest_years(archive) == [2019, 2020, 2021]
  expect driest_years(archive_of(archive.trials[..4])) == [2021, 2022]
}
