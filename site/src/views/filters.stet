import ../state/edits
import ../state/finder
import ../varieties { Disease, Ripening, Variety }

pub view Filters() {
  live wanted = finder.chosen.needs

  // The current variety is never listed, so it isn't among those that a filter hides.
  live hidden = Variety.all.size - 1 - finder.report.standings.size

  <section class="panel filters" aria-label="Filters" tabindex="-1">
    for disease in Disease.all { <ResistanceFilter disease={disease}/> }
    <label class.is-set={@wanted.tallest is not none}>
      "Height"
      <select value={@wanted.tallest} on.change={edits.ask_for_height(value)}>
        <option value="">"Any"</option>
        for height in offered([80, 85, 90, 95, 100], @wanted.tallest) {
          <option value={height}>"Up to {height} cm"</option>
        }
      </select>
    </label>
    <label class.is-set={@wanted.ripening is not none}>
      "Ripening"
      <select value={@wanted.ripening} on.change={edits.ask_for_ripening(value)}>
        <option value="">"Any"</option>
        for ripening in Ripening.all { <option value={ripening.name}>{ripening.label}</option> }
      </select>
    </label>
    <p class="muted">
      "Disease resistance is scored from 1 to 9, and 9 is the best."
      if @wanted.has_filters() {
        <b class="hidden-count">
          " Your filters hide {@hidden.with_noun("variety", "varieties")}. "
        </b>
        <button class="link" on.click={edits.clear_filters()}>"Clear filters"</button>
      }
    </p>
  </section>
}

view ResistanceFilter(disease: Disease) {
  live least = finder.chosen.needs.least_resistance(disease)

  <label class.is-set={@least is not none}>
    {disease.label}
    <select value={@least} on.change={edits.ask_for_resistance(disease, value)}>
      <option value="">"Any"</option>
      for score in offered([5, 6, 7, 8, 9], @least.map(it => Int(it))) {
        <option value={score}>
          if score == 9 { "9 only" } else { "{score} or better" }
        </option>
      }
    </select>
  </label>
}

// A link may ask for a limit that isn't one of the usual ones, and the field still has to show it.
fn offered(usual: List<Int>, chosen: Int?) -> List<Int> {
  if chosen is some(limit) and not usual.has(limit) { (usual + [limit]).sorted() } else { usual }
}
