// The sowing plan: what each field gets, and what there is to order.
import ./choices { Choices }
import ./comparison { mean_gain, shared_count }
import ./conditions { Conditions }
import ./field { Field }
import ./forgone { Forgone, forgone_on }
import ./offers { Offer, offers_on }
import ./report { Report }
import ./search { best_picks, is_best, wheat_count, wheats_in, worth_of_pick }
import ./trials { Archive, Year }
import ./varieties { Variety }
import ./verdict { verdict_of }

// `offers` has the wheats that qualify on the field. With no `pick`, it keeps the current one.
pub data Sowing {
  field: Field,
  has_ranks: Bool,
  offers: List<Offer>,
  pick: Offer?,
  forgone: Forgone?,
}

pub data Plan { sowings: List<Sowing> }

pub fn plan_for(archive: Archive, dry_years: [Year], choices: Choices) -> Plan {
  claim result.sowings.map(it => it.field) == choices.fields
  claim every it in result.sowings {
    report = Report(archive, dry_years, choices, it.field)
    it.offers == offers_on(report, it.field.area, choices.terms)
      and it.has_ranks == any standing in report.standings { standing.rank is not none }
  }

  claim every it in result.sowings {
    report = Report(archive, dry_years, choices, it.field)
    it.forgone == forgone_on(report, it.field.area, it.pick?.variety else choices.current)
  }

  claim is_best(
    result.sowings.map(it => it.pick),
    result.sowings.map(it => it.offers),
    choices.terms.limit,
  )

  // No field is given a wheat on thin evidence, by another field's trials, or at a loss.
  claim every it in result.sowings {
    if it.pick is some(offer) {
      conditions = Conditions { soil: it.field.soil, rain: choices.rain, sown: it.field.sown }
      alike = archive.trials.filter(trial => conditions.is_like(trial, choices.likeness))
      gain = mean_gain(alike, offer.variety, choices.current)
      shared_count(alike, offer.variety, choices.current) >= 5
        and gain > 10
        and gain * choices.terms.grain_price > 100 * choices.terms.seed_cost
        and choices.needs.are_met_by(offer.variety)
    }
  }

  // The family is never sent more wheats than it can store.
  claim result.orders().size <= choices.terms.limit

  // No field goes without the wheat that its own verdict leads with, unless the plan says so.
  claim every it in result.sowings {
    if verdict_of(Report(archive, dry_years, choices, it.field)) is :change(leader, _) {
      it.pick?.variety == leader.variety or it.forgone?.leader == leader.variety
    }
  }

  reports = choices.fields.map(field => Report(archive, dry_years, choices, field))
  menus =
    List.filled_by(reports.size, i => offers_on(reports[i], choices.fields[i].area, choices.terms))
  picks = best_picks(menus, choices.terms.limit)
  Plan {
    sowings: List.filled_by(reports.size, i => Sowing {
      field: choices.fields[i],
      has_ranks: reports[i].standings.any(it => it.rank is not none),
      offers: menus[i],
      pick: picks[i],
      forgone: forgone_on(
        reports[i],
        choices.fields[i].area,
        picks[i]?.variety else choices.current,
      ),
    }),
  }
}

pub type Reason = nothing_ranked | nothing_qualifies | limit

pub fn Sowing.reason_to_keep(self) -> Reason {
  if not @has_ranks {
    :nothing_ranked
  } else if @offers.is_empty() {
    :nothing_qualifies
  } else {
    :limit
  }
}

pub fn Plan.worth(self) -> Int { @sowings.map(it => it.pick).sum(worth_of_pick) }

// In hundredths of a tonne.
pub fn Plan.extra(self) -> Int { @sowings.sum(it => it.pick?.extra else 0) }

pub data Order { key variety: Variety, area: Int }

pub fn Plan.orders(self) -> List<Order> {
  claim result.size == wheat_count(@sowings.map(it => it.pick))
  claim every order in result {
    order.area == @sowings.filter(it => it.pick?.variety == order.variety).sum(it => it.field.area)
  }

  // No field is left without its seed, and no seed is bought that no field gets.
  claim every variety: Variety {
    result.any(it => it.variety == variety) == @sowings.any(it => it.pick?.variety == variety)
  }

  wheats_in(@sowings.map(it => it.pick)).map(variety => Order {
    variety,
    area: @sowings.filter(it => it.pick?.variety == variety).sum(it => it.field.area),
  })
}
