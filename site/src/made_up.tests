import ./comparison { compare }
import ./published { published_table }
import ./seasons { driest, seasons_of }

test "every site has a trial in each of twelve years, with believable yields" {
  trials = made_up_archive().trials
  expect trials.size == 40 * 12
  expect trials.all(trial => trial.yields.size >= 4)
  expect trials.all(trial => trial.yields.all((_, harvest) => 300 <= harvest <= 1300))
}

test "the driest years are found from the rain that fell" {
  expect driest(seasons_of(made_up_archive())).map(it => it.year) == [2018, 2022, 2020]
}

test "Sunspire tops the published table, though it loses to Bellwether side by side" {
  archive = made_up_archive()
  expect published_table(archive)[0].variety == :sunspire
  expect compare(archive.trials, :sunspire, :bellwether).total_gain < 0
}
