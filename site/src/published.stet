// The usual published table, which averages each variety over whatever trials it happened to be in.
// The page shows it as a warning, and never subtracts one of these averages from another.
import ./comparison { rounded_average }
import ./trials { Archive, Year }
import ./varieties { Variety }

pub data Listing { variety: Variety, average: Int, years: List<Year>, place: Int = 1 }

// From the highest average down. A variety that was never grown is left out.
pub fn published_table(archive: Archive) -> List<Listing> {
  listings = Variety.all.filter_map(variety => listing_for(archive, variety))
  listings.sorted_by(listing => -listing.average).map(listing => Listing {
    ..listing,
    place: 1 + listings.count(it => it.average > listing.average),
  })
}

fn listing_for(archive: Archive, variety: Variety) -> Listing? {
  var total = 0, plots = 0, years = List<Year>()
  for trial in archive.trials {
    harvest = trial.yields.get(variety) else continue
    total += harvest
    plots += 1
    if not years.has(trial.year) { years.push(trial.year) }
  }

  if plots == 0 { return none }
  Listing { variety, average: rounded_average(total, plots), years: years.sorted() }
}
