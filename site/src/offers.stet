// Which wheats qualify on a field, and what each is worth there.
import ./comparison { mean_gain, shared_count, tie_margin }
import ./drought { holds_up_in_drought, safe_dry_gain }
import ./field { Hectares }
import ./ranking { ranking_gain }
import ./report { Report }
import ./terms { Terms }
import ./varieties { Variety }

// `place` is the wheat's position in the field's list, which parts those of equal rank. `extra` is
// the whole field's gain in hundredths of a tonne, and `worth` is in euros.
pub data Offer {
  variety: Variety,
  place: Size,
  rank: Int,
  gain: Int,
  shared: Int,
  dry_gain: Int?,
  extra: Int,
  worth: Int,
} where worth > 0

pub spec fn cents_of(gain: Int, area: Int, terms: Terms) -> Int {
  area * (gain * terms.grain_price - 100 * terms.seed_cost)
}

fn worth_of_gain(gain: Int, area: Hectares, terms: Terms) -> Int {
  // It's the nearest euro, with a half rounded up.
  claim 100 * result - 50 <= cents_of(gain, area, terms) < 100 * result + 50

  (area * (gain * terms.grain_price - 100 * terms.seed_cost) + 50).floor_div(100)
}

// 50 cents is the least that rounds to more than €0.
pub spec fn qualifies(variety: Variety, report: Report, area: Int, terms: Terms) -> Bool {
  gain = mean_gain(report.trials, variety, report.current)
  shared_count(report.trials, variety, report.current) >= 5
    and gain > 10
    and cents_of(gain, area, terms) >= 50
    and if terms.only_proven { holds_up_in_drought(report, variety) }
}

spec fn has_right_figures(offer: Offer, report: Report, area: Int, terms: Terms) -> Bool {
  offer.place < report.standings.size
    and report.standings[offer.place].variety == offer.variety
    and report.standings[offer.place].rank == offer.rank
    and offer.gain == mean_gain(report.trials, offer.variety, report.current)
    and offer.shared == shared_count(report.trials, offer.variety, report.current)
    and (offer.dry_gain is not none) == report.has_dry_figure(offer.variety)
    and (if offer.dry_gain is some(dry) {
      dry == mean_gain(report.dry_trials, offer.variety, report.current)
    })
    and offer.extra == area * offer.gain
    and 100 * offer.worth - 50 <= cents_of(offer.gain, area, terms) < 100 * offer.worth + 50
}

pub fn offers_on(report: Report, area: Hectares, terms: Terms) -> List<Offer> {
  claim every it in result {
    qualifies(it.variety, report, area, terms) and has_right_figures(it, report, area, terms)
  }

  claim every place, standing in report.standings {
    if qualifies(standing.variety, report, area, terms) {
      any it in result { it.place == place }
    }
  }

  // A family is never offered seed that loses money, or that fails its filters.
  claim every it in result { it.worth > 0 and report.needs.are_met_by(it.variety) }

  var offers = List<Offer>()
  for place in 0..report.standings.size {
    if offer_at(place, report, area, terms) is some(offer) { offers.push(offer) }
  }

  offers
}

fn offer_at(place: Size, report: Report, area: Hectares, terms: Terms) -> Offer? {
  require place < report.standings.size
  claim (result is not none) == qualifies(report.standings[place].variety, report, area, terms)
  claim if result is some(it) {
    it.place == place and has_right_figures(it, report, area, terms)
  }

  standing = report.standings[place]
  gain = try ranking_gain(standing.comparison)
  worth = worth_of_gain(gain, area, terms)
  if gain <= tie_margin or worth <= 0 { return none }
  if terms.only_proven and safe_dry_gain(report, standing.variety) is none { return none }
  Offer {
    variety: standing.variety,
    place,
    rank: try standing.rank,
    gain,
    shared: standing.comparison.shared(),
    dry_gain: report.dry_gain(standing.variety),
    extra: area * gain,
    worth,
  }
}
