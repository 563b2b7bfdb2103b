import ./samples { report_on, trials_in }
import ./trials { Year }

// Goldspur leads. It meets Drover only in `together`, and is 0.05 t/ha behind it there.
fn meeting_in(together: [Year]) -> Report {
  report_on(
    trials_in([1, 2, 3, 4, 5], [(:bellwether, 600), (:goldspur, 700)])
      + trials_in([6, 7, 8, 9, 10], [(:bellwether, 600), (:drover, 630)])
      + trials_in(together, [(:goldspur, 800), (:drover, 805)])
  )
}

test "a field that keeps its wheat gives up the leader's gain" {
  expect forgone_on(meeting_in([]), 25, :bellwether) == Forgone {
    leader: :goldspur,
    sown: :bellwether,
    shared: 5,
    difference: Difference { gain: 100, extra: 2500 },
  }
}

test "another new wheat is compared where it grew beside the leader, and not by their gains" {
  expect forgone_on(meeting_in([11, 12, 13, 14, 15]), 25, :drover) == Forgone {
    leader: :goldspur,
    sown: :drover,
    shared: 5,
    difference: Difference { gain: -5, extra: -125 },
  }
}

test "under five shared trials, the leader is named without a difference" {
  together: List<Year> = each([], [11, 12, 13, 14])
  expect forgone_on(meeting_in(together), 25, :drover)
    == Forgone { leader: :goldspur, sown: :drover, shared: together.size, difference: none }
}

test "of two that share first place, only the one in the headline gives up nothing" {
  report =
    report_on(trials_in([4, 5, 6, 7, 8], [(:bellwether, 600), (:drover, 650), (:quern, 650)]))
  expect forgone_on(report, 25, :drover) is none
  expect forgone_on(report, 25, :quern) == Forgone {
    leader: :drover,
    sown: :quern,
    shared: 5,
    difference: Difference { gain: 0, extra: 0 },
  }
}

test "a wheat that ranks first with only a tie, or has no rank, isn't a leader" {
  tied = trials_in([4, 5, 6, 7, 8], [(:bellwether, 600), (:drover, 610)])
  unranked = trials_in([4, 5, 6, 7], [(:bellwether, 600), (:drover, 900)])
  expect forgone_on(report_on(each(tied, unranked, [])), 25, :bellwether) is none
}
