import ./samples { report_on, trial, trials_in }
import ./trials { Trial, Year, Yield }

// Trials in which `variety` beats Bellwether `wins` times, and ties in the rest.
fn winning(variety: Variety, wins: Int, out_of: Int) -> List<Trial> {
  List.filled_by(out_of, i => {
    harvest: Yield = if i < wins { 900 } else { 800 }
    trial(:millfield, Year(100 * Int(variety) + i), [(:bellwether, 800), (variety, harvest)])
  })
}

// Both of these are 52% when they're rounded.
test "11 wins in 21 is a better share than 12 in 23" {
  report = report_on(winning(:corncrake, 11, 21) + winning(:drover, 12, 23))
  expect best_at(:net_wins, report, [:drover, :corncrake]) == [:corncrake]
  (corncrake, drover) = (report.overall(:corncrake), report.overall(:drover))
  expect corncrake.net_wins() is some(more) and drover.net_wins() is some(less) and more > less
}

test "equal shares are both the best, however many trials are behind them" {
  report = report_on(winning(:drover, 4, 6) + winning(:quern, 6, 9) + winning(:marlpit, 7, 20))
  expect best_at(:net_wins, report, [:quern, :marlpit, :drover]) == [:quern, :drover]
}

test "nobody is the best unless two finalists have enough trials" {
  report = report_on(winning(:drover, 1, 5) + winning(:quern, 4, 4))
  measure = each(Measure.average_gain, Measure.net_wins, Measure.dry_gain)
  expect best_at(measure, report, [:drover, :quern]).is_empty()
  expect best_at(measure, report, []).is_empty()
}

test "the best in dry years needs a rank too, and may be the one that lost the least" {
  report = report_on(
    trials_in([1, 2, 3], [(:bellwether, 600), (:drover, 590), (:marlpit, 550), (:quern, 900)])
      + trials_in([4, 5], [(:bellwether, 900), (:drover, 800), (:marlpit, 990)])
  )
  expect best_at(:dry_gain, report, [:quern, :marlpit, :drover]) == [:drover]
  expect best_at(:average_gain, report, [:quern, :marlpit, :drover]) == [:marlpit]
}

test "a lone finalist meets nobody" {
  expect matchups([]).is_empty() and matchups([:quern]).is_empty()
}
