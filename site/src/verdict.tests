import ./choices { Choices }
import ./needs { Needs }
import ./samples { report_on, trial, trials_in }
import ./sites { Site }
import ./trials { Trial, Yield }

fn verdict_when_drover_yields(harvest: Yield, count: u16) -> Verdict {
  years = List.filled_by(count, i => u16(i))
  verdict_of(report_on(trials_in(years, [(:bellwether, 800), (:drover, harvest)])))
}

test "a change takes enough trials, and more than a tie" {
  expect verdict_when_drover_yields(811, 5) is :change(Standing { variety: :drover, .. }, 11)
  expect verdict_when_drover_yields(810, 5) == :stay
  expect verdict_when_drover_yields(700, 5) == :stay
  expect verdict_when_drover_yields(1100, 4) == :too_few_trials
}

test "nothing fits only if the filters leave no variety" {
  var choices = Choices()
  expect verdict_of(report_on([], choices)) == :too_few_trials
  choices.needs = Needs { fusarium: 9 }
  expect verdict_of(report_on([], choices)) == :no_candidates
}

// Quern has no rank and Marlpit has only two dry trials, though both gained more there than Drover.
fn dry_leader_when_drover_yields(harvest: Yield) -> (List<Variety>, Int)? {
  best_in_dry_years(
    report_on(
      trials_in([1, 2], [(:bellwether, 600), (:drover, harvest), (:quern, 900), (:marlpit, 900)])
        + trials_in([3], [(:bellwether, 600), (:drover, harvest), (:quern, 900)])
        + trials_in([4, 5, 6], [(:bellwether, 900), (:drover, 700), (:marlpit, 950)])
    )
  )
}

test "the best in dry years takes a rank, three dry trials and more than a tie" {
  expect dry_leader_when_drover_yields(611) is some(([:drover], 11))
  expect dry_leader_when_drover_yields(610) is none
}

// Bellwether scores 5 against yellow rust, and Drover 7.
test "staying takes a current wheat that passes the filters" {
  trials = trials_in([1, 2, 3, 4, 5], [(:bellwether, 800), (:drover, 800)])
  var choices = Choices()
  choices.needs = Needs { rust: 5 }
  expect verdict_of(report_on(trials, choices)) == :stay
  choices.needs = Needs { rust: 6 }
  expect verdict_of(report_on(trials, choices)) == :trade_off
}

// Beside Bellwether's 8.00 t/ha, a variety yields `dry` in the three dry years and `wet` in two
// more.
fn five_years(site: Site, variety: Variety, dry: Yield, wet: Yield) -> List<Trial> {
  List.filled_by(5, i => trial(site, u16(i + 1), [
    (:bellwether, 800),
    (variety, if i < 3 { dry } else { wet }),
  ]))
}

fn fallback_when(leader_dry: Yield, dry: Yield, wet: Yield) -> Fallback? {
  trials =
    five_years(:millfield, :goldspur, leader_dry, 1200) + five_years(:long_acre, :drover, dry, wet)
  fallback_for(report_on(trials), :goldspur)
}

test "a fallback takes a leader that lost in the dry years, and a wheat that gains and didn't" {
  expect fallback_when(789, 790, 900)
    == Fallback { variety: :drover, gain: 34, shared: 5, dry_gain: -10 }
  expect fallback_when(790, 790, 900) is none
  expect fallback_when(789, 789, 900) is none
  expect fallback_when(789, 811, 811)?.gain == 11
  expect fallback_when(789, 810, 810) is none
}

// Goldspur leads by its trials beside Bellwether, and meets Drover in others that lack Bellwether.
fn rivals_when(harvest: Yield, meetings: Size, beside_current: Size = 5) -> List<Margin> {
  trials = five_years(:millfield, :goldspur, 900, 900)
    + five_years(:long_acre, :drover, 700, 700)[..beside_current]
    + List.filled_by(meetings, i => trial(:home_farm, u16(i), [
      (:goldspur, 900),
      (:drover, harvest),
    ]))
    + [trial(:brick_kiln, 1, [(:goldspur, 900), (:drover, 2000)])]
  rivals_of(report_on(trials), :goldspur)
}

test "a rival takes a rank, five similar trials beside the leader, and more than a tie" {
  expect rivals_when(911, 6) == [Margin { variety: :drover, gain: 11, shared: 6 }]
  expect rivals_when(911, 5).size == 1
  expect rivals_when(910, 5).is_empty()
  expect rivals_when(1200, 4).is_empty()
  expect rivals_when(1200, 5, beside_current: 4).is_empty()
}

// Marlpit is ranked. Quern gains more than Drover, but is listed after it for having fewer trials.
fn newcomer_when_drover_yields(harvest: Yield) -> Margin? {
  newcomer_in(
    report_on(
      five_years(:millfield, :marlpit, 900, 900)
        + five_years(:long_acre, :drover, harvest, harvest)[..4]
        + five_years(:home_farm, :quern, 1000, 1000)[..1]
    )
  )
}

test "the newcomer is the first unranked variety in the list that gains more than a tie" {
  expect newcomer_when_drover_yields(811) == Margin { variety: :drover, gain: 11, shared: 4 }
  expect newcomer_when_drover_yields(810) == Margin { variety: :quern, gain: 200, shared: 1 }
  expect newcomer_in(report_on([])) is none
}
