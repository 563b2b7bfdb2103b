// Compares a challenger with the variety that's grown now, where the two grew side by side.
// Every yield difference on the page comes from this file.
//
// Claims, here and in the other rules, spell out the limits that README.md gives, and don't use the
// code's constants. So a slip in a constant fails a proof.
import ./sites { Site }
import ./trials { Trial, Year, Yield }
import ./varieties { Variety }

// Plots of a single variety differ by about this much, so a gap of up to 0.10 t/ha is a tie.
pub const tie_margin = 10

pub table Outcome | label: Str {
  win             | "Win"
  tie             | "Tie"
  loss            | "Loss"
}

// The two yields from one trial. Other files can't make a pair, so they can't mix two trials.
pub type Pair {
  pub readonly site: Site,
  pub readonly year: Year,
  pub readonly rain: u16,
  pub readonly challenger: Yield,
  pub readonly current: Yield,
}

pub fn Pair.gain(self) -> Int {
  claim @current + result == @challenger

  Int(@challenger) - Int(@current)
}

pub fn Pair.outcome(self) -> Outcome {
  claim (result == :win) == (@challenger > @current + 10)
  claim (result == :loss) == (@current > @challenger + 10)

  if @gain().abs() <= tie_margin { :tie } else if @gain() > 0 { :win } else { :loss }
}

pub type Comparison {
  pub readonly pairs: List<Pair> = [],
  pub readonly wins: Int = 0,
  pub readonly ties: Int = 0,
  pub readonly losses: Int = 0,
  pub readonly total_gain: Int = 0,
}
  claim @wins + @ties + @losses == @pairs.size
  claim @wins == @pairs.count(pair => pair.outcome() == :win)
  claim @losses == @pairs.count(pair => pair.outcome() == :loss)
  claim @total_gain == @pairs.sum(pair => pair.gain())

pub fn Comparison.shared(self) -> Size { @pairs.size }

// The different years that the shared trials cover.
pub fn Comparison.years(self) -> List<Year> {
  claim every year: Year {
    result.has(year) == any pair in @pairs { pair.year == year }
  }

  claim every later in 0..result.size {
    every earlier in 0..later { result[earlier] != result[later] }
  }

  var years = List<Year>()
  for pair in @pairs {
    if not years.has(pair.year) { years.push(pair.year) }
  }

  years
}

// The average gain to the nearest hundredth of a tonne, or none if no trial was shared.
pub fn Comparison.average_gain(self) -> Int? {
  claim (result is none) == @pairs.is_empty()
  claim if result is some(average) { average == nearest(@total_gain, @pairs.size) }

  if @pairs.is_empty() { none } else { rounded_average(@total_gain, @pairs.size) }
}

// Wins less losses as a share of the trials, for sorting by. It isn't rounded, so 11 in 21 comes
// above 12 in 23.
pub fn Comparison.net_wins(self) -> F64? {
  if @pairs.is_empty() { none } else { F64(@wins - @losses) / F64(@pairs.size) }
}

// A half rounds away from zero, so that one variety's gain is exactly the other's loss.
pub fn rounded_average(total: Int, count: Int) -> Int {
  require count > 0
  claim 2 * (result * count - total).abs() <= count
  claim result == nearest(total, count)

  size = (2 * total.abs() + count) / (2 * count)
  if total < 0 { -size } else { size }
}

// The whole number nearest to total / count, for claims to use. Of two, it's the further from zero.
pub spec fn nearest(total: Int, count: Int) -> Int {
  opaque
  if count <= 0 { return 0 }
  whole = total / count
  left_over = total - whole * count
  if 2 * left_over >= count {
    whole + 1
  } else if 2 * left_over <= -count {
    whole - 1
  } else {
    whole
  }
}

fn Comparison.add(edit self, pair: Pair) {
  match pair.outcome() {
    :win => @wins += 1
    :tie => @ties += 1
    :loss => @losses += 1
  }

  @total_gain += pair.gain()
  @pairs.push(pair)
}

pub spec fn grew_both(trial: Trial, one: Variety, other: Variety) -> Bool {
  trial.yields.has(one) and trial.yields.has(other)
}

// What a trial adds to the total gain, which is nothing unless it grew both varieties.
pub spec fn gain_in(trial: Trial, challenger: Variety, current: Variety) -> Int {
  match (trial.yields.get(challenger), trial.yields.get(current)) {
    (some(theirs), some(ours)) => Int(theirs) - Int(ours)
    else => 0
  }
}

pub spec fn is_from(pair: Pair, trial: Trial, challenger: Variety, current: Variety) -> Bool {
  pair.site == trial.site
    and pair.year == trial.year
    and pair.rain == trial.rain
    and trial.yields.get(challenger) == pair.challenger
    and trial.yields.get(current) == pair.current
}

pub spec fn shared_count(trials: [Trial], one: Variety, other: Variety) -> Int {
  trials.count(trial => grew_both(trial, one, other))
}

pub spec fn win_count(trials: [Trial], challenger: Variety, current: Variety) -> Int {
  trials.count(trial => gain_in(trial, challenger, current) > 10)
}

pub spec fn loss_count(trials: [Trial], challenger: Variety, current: Variety) -> Int {
  trials.count(trial => gain_in(trial, challenger, current) < -10)
}

pub spec fn summed_gain(trials: [Trial], challenger: Variety, current: Variety) -> Int {
  trials.sum(trial => gain_in(trial, challenger, current))
}

pub spec fn mean_gain(trials: [Trial], challenger: Variety, current: Variety) -> Int {
  nearest(summed_gain(trials, challenger, current), shared_count(trials, challenger, current))
}

// All that a comparison holds, in terms of the trials that it's drawn from.
pub spec fn is_drawn_from(
  comparison: Comparison,
  trials: [Trial],
  challenger: Variety,
  current: Variety,
) -> Bool {
  shared = trials.filter(trial => grew_both(trial, challenger, current))

  // Each shared trial is listed once, with its own two yields, and no other trial is.
  comparison.pairs.size == shared.size
    and (every i in 0..shared.size { is_from(comparison.pairs[i], shared[i], challenger, current) })
    and comparison.wins + comparison.ties + comparison.losses
      == shared_count(trials, challenger, current)
    and comparison.wins == win_count(trials, challenger, current)
    and comparison.losses == loss_count(trials, challenger, current)
    and comparison.total_gain == summed_gain(trials, challenger, current)
}

pub fn compare(trials: [Trial], challenger: Variety, current: Variety) -> Comparison {
  claim is_drawn_from(result, trials, challenger, current)

  // Both yields of a pair come from the same site in the same year.
  claim every pair in result.pairs {
    any trial in trials { is_from(pair, trial, challenger, current) }
  }

  var comparison = Comparison {}
  for trial in trials {
    if pair_in(trial, challenger, current) is some(pair) { comparison.add(pair) }
  }

  comparison
}

fn pair_in(trial: Trial, challenger: Variety, current: Variety) -> Pair? {
  Pair {
    site: trial.site,
    year: trial.year,
    rain: trial.rain,
    challenger: try trial.yields.get(challenger),
    current: try trial.yields.get(current),
  }
}

// The harm that the page is there to prevent: a variety gets no credit for a bumper harvest that
// the other one missed, and no blame for a drought.
pub proof fn an_unshared_trial_changes_nothing(
  trials: [Trial],
  extra: Trial,
  challenger: Variety,
  current: Variety,
) {
  require trials.size < Size.max_items()

  spec without = compare(trials, challenger, current)
  spec including = compare(trials + [extra], challenger, current)
  claim if not grew_both(extra, challenger, current) {
    including.total_gain == without.total_gain
      and including.wins == without.wins
      and including.ties == without.ties
      and including.losses == without.losses
  }
}

// It makes no difference which of the two a family happens to grow now.
pub proof fn a_comparison_reads_the_same_from_both_sides(
  trials: [Trial],
  one: Variety,
  other: Variety,
) {
  spec forward = compare(trials, one, other)
  spec backward = compare(trials, other, one)
  claim forward.wins == backward.losses and forward.ties == backward.ties
  claim forward.total_gain == -backward.total_gain
  claim mean_gain(trials, one, other) == -mean_gain(trials, other, one)

  prove shared_count(trials, one, other) == shared_count(trials, other, one)
  prove summed_gain(trials, one, other) == -summed_gain(trials, other, one)
  prove win_count(trials, one, other) == loss_count(trials, other, one)
  prove loss_count(trials, one, other) == win_count(trials, other, one)
  rounding_favors_neither_side(summed_gain(trials, other, one), shared_count(trials, one, other))
}

proof fn rounding_favors_neither_side(total: Int, count: Int) {
  claim nearest(-total, count) == -nearest(total, count)
}
