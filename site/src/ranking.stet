// Ranks varieties by their average gain over the one that's grown now.
import ./comparison { Comparison, compare, is_drawn_from, nearest }
import ./trials { Trial }
import ./varieties { Variety }

// With fewer shared trials than this, one lucky plot could decide a variety's place.
pub const fewest_to_rank = 5

data Entry { variety: Variety, comparison: Comparison }

pub spec fn has_enough(comparison: Comparison) -> Bool { comparison.pairs.size >= 5 }

pub spec fn gain_of(comparison: Comparison) -> Int {
  nearest(comparison.total_gain, comparison.pairs.size)
}

// The average gain, if there are enough trials behind it.
pub fn ranking_gain(comparison: Comparison) -> Int? {
  claim (result is none) == not has_enough(comparison)
  claim if result is some(gain) { gain == gain_of(comparison) }

  if comparison.shared() < fewest_to_rank { none } else { comparison.average_gain() }
}

pub data Standing { variety: Variety, comparison: Comparison, rank: Int? }

fn is_ahead(one: Comparison, other: Comparison) -> Bool {
  claim result == (has_enough(one) and has_enough(other) and gain_of(one) > gain_of(other))

  ranking_gain(one) is some(first) and ranking_gain(other) is some(second) and first > second
}

// Just those with too few shared trials go without a rank. Any other's is one more than the number
// of ranked varieties that gained more.
pub spec fn has_right_ranks(listed: [Standing]) -> Bool {
  every it in listed {
    (it.rank is not none) == has_enough(it.comparison)
      and if it.rank is some(rank) {
        rank
          == 1 + listed.count(
            other => has_enough(other.comparison)
              and gain_of(other.comparison) > gain_of(it.comparison)
          )
      }
  }
}

pub spec fn is_in_order(listed: [Standing]) -> Bool {
  every later in 0..listed.size {
    every earlier in 0..later {
      (upper, lower) = (listed[earlier], listed[later])
      may_be_above(upper.comparison, lower.comparison)
        and if are_level(upper.comparison, lower.comparison) {
          upper.variety.label <= lower.variety.label
        }
    }
  }
}

// Nothing is listed above a ranked variety unless it's ranked too, and gained more, or the same in
// at least as many trials. Nothing is listed above an unranked one unless it shared at least as
// many.
spec fn may_be_above(upper: Comparison, lower: Comparison) -> Bool {
  if has_enough(lower) {
    has_enough(upper)
      and gain_of(upper) >= gain_of(lower)
      and if gain_of(upper) == gain_of(lower) { upper.pairs.size >= lower.pairs.size }
  } else {
    upper.pairs.size >= lower.pairs.size
  }
}

// Only the alphabet can part these two.
spec fn are_level(one: Comparison, other: Comparison) -> Bool {
  one.pairs.size == other.pairs.size and if has_enough(one) { gain_of(one) == gain_of(other) }
}

// The ranked varieties come first, from the best down, and then the rest. More shared trials break
// a tie, and then the alphabet. Varieties whose gains look the same on the page have the same rank.
pub fn standings(trials: [Trial], candidates: [Variety], current: Variety) -> List<Standing> {
  // Every candidate is listed once, with its own figures.
  claim is_permutation(result.map(it => it.variety), candidates)
  claim every it in result { it.comparison == compare(trials, it.variety, current) }
  claim every it in result { is_drawn_from(it.comparison, trials, it.variety, current) }
  claim has_right_ranks(result)
  claim is_in_order(result)

  entries = candidates
    .map(variety => Entry { variety, comparison: compare(trials, variety, current) })
    .sorted_by(listing_order)

  prove every later in 0..entries.size {
    every earlier in 0..later {
      (upper, lower) = (entries[earlier], entries[later])
      may_be_above(upper.comparison, lower.comparison)
        and if are_level(upper.comparison, lower.comparison) {
          Int(upper.variety) <= Int(lower.variety)
        }
    }
  }

  entries.map(entry => Standing {
    variety: entry.variety,
    comparison: entry.comparison,
    rank: rank_among(entries, entry.comparison),
  })
}

fn listing_order(entry: Entry) -> (Int, Int, Int, Int) {
  (group, shortfall) = if ranking_gain(entry.comparison) is some(gain) {
    (0, -gain)
  } else {
    (1, 0)
  }

  (group, shortfall, -entry.comparison.shared(), Int(entry.variety))
}

fn rank_among(entries: [Entry], comparison: Comparison) -> Int? {
  claim (result is not none) == has_enough(comparison)
  claim if result is some(rank) {
    rank
      == 1 + entries.count(
        other => has_enough(other.comparison) and gain_of(other.comparison) > gain_of(comparison)
      )
  }

  if ranking_gain(comparison) is none { return none }
  1 + entries.count(other => is_ahead(other.comparison, comparison))
}
