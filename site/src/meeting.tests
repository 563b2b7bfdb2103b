import ./samples { report_on, trial, trials_in }
import ./trials { Year }

// Drover gained 1.00 t/ha over Bellwether and Quern only 0.20, but not in the same trials.
fn drover_against_quern(years: [Year]) -> Meeting {
  report = report_on(
    trials_in([10, 11, 12, 13, 14], [(:bellwether, 800), (:drover, 900)])
      + trials_in([20, 21, 22, 23, 24], [(:bellwether, 800), (:quern, 820)])
      + trials_in(years, [(:drover, 700), (:quern, 730)])
      + [trial(:brick_kiln, 1, [(:drover, 1200), (:quern, 500)])]
  )
  head_to_head(report, :drover, :quern)
}

test "two varieties meet in the similar trials that grew both, with or without the current wheat" {
  meeting = drover_against_quern([1, 2, 3, 4, 5])
  expect meeting.gain == -30 and meeting.record.losses == 5
  expect drover_against_quern([1, 2, 3, 4]).gain is none
}
