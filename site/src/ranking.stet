// Ranks varieties by their average gain over the one that's grown now.
import ./comparison { Comparison, compare, grew_both }
import ./trials { Trial }
import ./varieties { Variety }

// With fewer shared trials than this, one lucky plot could decide a variety's place.
pub const fewest_to_rank = 5

data Entry { variety: Variety, comparison: Comparison }

// The average gain, if there are enough trials behind it.
pub fn ranking_gain(comparison: Comparison) -> Int? {
  if comparison.shared() < fewest_to_rank { none } else { comparison.average_gain() }
}

pub data Standing { variety: Variety, comparison: Comparison, rank: Int? }

fn is_ahead(one: Comparison, other: Comparison) -> Bool {
  ranking_gain(one) is some(first) and ranking_gain(other) is some(second) and first > second
}

// The ranked varieties come first, from the best down, and then the rest, by how many trials they
// shared. Varieties whose gains look the same on the page have the same rank.
pub fn standings(trials: [Trial], candidates: [Variety], current: Variety) -> List<Standing> {
  // Every candidate is listed once, with its own figures.
  claim is_permutation(result.map(it => it.variety), candidates)
  claim every it in result { it.comparison == compare(trials, it.variety, current) }

  // Just those with too few shared trials go without a rank.
  claim every it in result {
    (it.rank is none) == (trials.count(trial => grew_both(trial, it.variety, current)) < 5)
  }

  claim every it in result {
    if it.rank is some(rank) {
      rank == 1 + result.count(other => is_ahead(other.comparison, it.comparison))
    }
  }

  // Nothing is listed above a ranked variety unless it's ranked too, and gained at least as much.
  claim every later in 0..result.size {
    every earlier in 0..later {
      if result[later].rank is not none {
        result[earlier].rank is not none
          and (result[earlier].comparison.average_gain() else 0)
            >= (result[later].comparison.average_gain() else 0)
      }
    }
  }

  entries = candidates
    .map(variety => Entry { variety, comparison: compare(trials, variety, current) })
    .sorted_by(entry => listing_order(entry.comparison))

  entries.map(entry => Standing {
    variety: entry.variety,
    comparison: entry.comparison,
    rank: rank_among(entries, entry.comparison),
  })
}

fn listing_order(comparison: Comparison) -> (Int, Int) {
  if ranking_gain(comparison) is some(gain) { (0, -gain) } else { (1, -comparison.shared()) }
}

fn rank_among(entries: [Entry], comparison: Comparison) -> Int? {
  if ranking_gain(comparison) is none { return none }
  1 + entries.count(other => is_ahead(other.comparison, comparison))
}
