// The usual published table, which averages each variety over whatever trials it happened to be in.
// The page shows it as a warning, and never subtracts one of these averages from another.
import ./comparison { nearest, rounded_average }
import ./trials { Archive, Trial, Year }
import ./varieties { Variety }

pub data Listing { variety: Variety, average: Int, years: List<Year>, place: Int = 1 }

spec fn plot_count(trials: [Trial], variety: Variety) -> Int {
  trials.count(trial => trial.yields.has(variety))
}

spec fn total_yield(trials: [Trial], variety: Variety) -> Int {
  trials.sum(trial => Int(trial.yields.get(variety) else 0))
}

// From the highest average down. A variety that was never grown is left out.
pub fn published_table(archive: Archive) -> List<Listing> {
  spec grown = Variety.all.filter(variety => plot_count(archive.trials, variety) > 0)
  claim is_permutation(result.map(it => it.variety), grown)
  claim every it in result {
    it.average
      == nearest(total_yield(archive.trials, it.variety), plot_count(archive.trials, it.variety))
  }

  claim every it in result {
    it.place == 1 + result.count(other => other.average > it.average)
  }

  claim every i in 1..result.size { result[i - 1].average >= result[i].average }

  listings = Variety.all.filter_map(variety => listing_for(archive, variety))
  prove listings.map(it => it.variety) == grown
  listings.sorted_by(listing => -listing.average).map(listing => Listing {
    ..listing,
    place: 1 + listings.count(it => it.average > listing.average),
  })
}

fn listing_for(archive: Archive, variety: Variety) -> Listing? {
  claim (result is none) == (plot_count(archive.trials, variety) == 0)
  claim if result is some(it) {
    it.variety == variety
      and it.average
        == nearest(total_yield(archive.trials, variety), plot_count(archive.trials, variety))
  }

  var total = 0, plots = 0, years = List<Year>()
  for at, trial in archive.trials {
    invariant total == total_yield(archive.trials[..at], variety)

    harvest = trial.yields.get(variety) else continue
    total += harvest
    plots += 1
    if not years.has(trial.year) { years.push(trial.year) }
  }

  if plots == 0 { return none }
  Listing { variety, average: rounded_average(total, plots), years: years.sorted() }
}
