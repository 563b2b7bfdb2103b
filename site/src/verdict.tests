import ./ranking { standings }
import ./samples { trial }
import ./trials { Yield }

fn verdict_when_drover_yields(harvest: Yield, count: u16) -> Verdict {
  trials =
    List.filled_by(count, i => trial(:millfield, u16(i), [(:bellwether, 800), (:drover, harvest)]))
  verdict_of(standings(trials, [:quern, :drover], :bellwether))
}

test "a change takes enough trials, and more than a tie" {
  expect verdict_when_drover_yields(811, 5) is :change(Standing { variety: :drover, .. }, 11)
  expect verdict_when_drover_yields(810, 5) == :stay
  expect verdict_when_drover_yields(700, 5) == :stay
  expect verdict_when_drover_yields(1100, 4) == :too_few_trials
  expect verdict_of([]) == :no_candidates
}
