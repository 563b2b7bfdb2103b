import ../state/edits
import ../state/finder
import ../terms {
  WheatLimit, highest_limit, least_price, most_price, most_seed_cost, read_grain_price,
  read_seed_cost,
}
import ./entry { Entry, refuse }

fn enter_grain_price(typed: Str) {
  price = read_grain_price(typed) else return refuse(
    "The grain price must be €{least_price} to €{most_price} a tonne, in whole euros."
  )
  edits.set_grain_price(price)
}

fn enter_seed_cost(typed: Str) {
  cost = read_seed_cost(typed) else return refuse(
    "The extra seed cost must be €0 to €{most_seed_cost} a hectare, in whole euros."
  )
  edits.set_seed_cost(cost)
}

pub view TermsForm() {
  live terms = finder.chosen.terms

  <section class="panel terms" aria-label="The plan's settings">
    <fieldset>
      <legend>"Most new wheats to buy"</legend>
      <div class="segmented">
        for limit in 1..=highest_limit {
          <button
            aria-pressed={limit == @terms.limit}
            on.click={edits.limit_wheats(WheatLimit(limit))}
          >
            "{limit}"
          </button>
        }
      </div>
    </fieldset>
    <Entry
      label="Grain price, €/t"
      text="{@terms.grain_price}"
      inputmode="numeric"
      on.entry={enter_grain_price(value)}
    />
    <Entry
      label="Extra seed cost, €/ha"
      text="{@terms.seed_cost}"
      inputmode="numeric"
      on.entry={enter_seed_cost(value)}
    />
    <label class="proven">
      <input
        type="checkbox"
        checked={@terms.only_proven}
        on.change={edits.ask_for_proven(checked)}
      />
      "Only wheats proven in a drought"
    </label>
  </section>
}
