import ./samples { trial }
import ./trials { Yield }

// Trials in which Bellwether yields 8.00 t/ha, and `variety` yields `theirs`.
fn beside_bellwether(variety: Variety, theirs: Yield, count: u16) -> List<Trial> {
  List.filled_by(count, i => trial(:millfield, theirs + u16(i), [
    (:bellwether, 800),
    (variety, theirs),
  ]))
}

fn ranks(trials: [Trial], candidates: [Variety]) -> List<(Variety, Int?)> {
  standings(trials, candidates, :bellwether).map(it => (it.variety, it.rank))
}

test "five shared trials earn a rank, and four don't, however good they were" {
  trials = beside_bellwether(:sunspire, 1200, 4) + beside_bellwether(:drover, 700, 5)
  expect ranks(trials, [:quern, :sunspire, :drover])
    == [(:drover, 1), (:sunspire, none), (:quern, none)]
}

test "the rank goes by the average gain, and not by the total" {
  trials = beside_bellwether(:drover, 830, 20) + beside_bellwether(:quern, 860, 5)
  expect ranks(trials, [:drover, :quern]) == [(:quern, 1), (:drover, 2)]
}

test "equal gains share a rank, and the next rank is skipped" {
  trials = beside_bellwether(:drover, 830, 5)
    + beside_bellwether(:quern, 830, 6)
    + beside_bellwether(:amberley, 810, 5)
  expect ranks(trials, [:amberley, :drover, :quern]) == [(:quern, 1), (:drover, 1), (:amberley, 3)]
}

test "the alphabet parts those that are level in gain and in trials, ranked or not" {
  trials = beside_bellwether(:quern, 830, 5)
    + beside_bellwether(:drover, 830, 5)
    + beside_bellwether(:tollgate, 900, 2)
    + beside_bellwether(:amberley, 700, 2)
  expect ranks(trials, [:tollgate, :quern, :drover, :amberley])
    == [(:drover, 1), (:quern, 1), (:amberley, none), (:tollgate, none)]
}

test "with no trials, everything is listed and nothing is ranked" {
  expect ranks([], [:drover, :quern]) == [(:drover, none), (:quern, none)]
}
