import ./samples { archive_of, trial }

test "a site has only one trial in a year" {
  var archive =
    archive_of([trial(:millfield, 2020), trial(:millfield, 2021), trial(:long_acre, 2020)])
  expect archive.record(trial(:millfield, 2020, sown: 40)) fails AlreadyRecorded {}
  expect archive.trials.size == 3
}
