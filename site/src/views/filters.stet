import ../finder
import ../needs { Needs }
import ../varieties { Disease, Ripening, Variety }

pub view Filters() {
  live wanted = finder.chosen.needs

  // The current variety is never listed, so it isn't among those that a filter hides.
  live hidden = Variety.all.size - 1 - finder.found.standings.size

  <section class="panel filters" aria-label="Filters" tabindex="-1">
    for disease in Disease.all { <ResistanceFilter disease={disease}/> }
    <label class.is-set={@wanted.tallest is not none}>
      "Height"
      <select value={@wanted.tallest} on.change={finder.ask_for_height(value)}>
        <option value="">"Any"</option>
        for height in 80..=100 by 5 { <option value={height}>"Up to {height} cm"</option> }
      </select>
    </label>
    <label class.is-set={@wanted.ripening is not none}>
      "Ripening"
      <select value={@wanted.ripening} on.change={finder.ask_for_ripening(value)}>
        <option value="">"Any"</option>
        for ripening in Ripening.all { <option value={ripening.name}>{ripening.label}</option> }
      </select>
    </label>
    <p class="muted">
      "Disease resistance is scored from 1 to 9, and 9 is the best."
      if @wanted != Needs {} {
        <b class="hidden-count">
          " Your filters hide {@hidden.with_noun("variety", "varieties")}. "
        </b>
        <button class="link" on.click={finder.clear_filters()}>"Clear filters"</button>
      }
    </p>
  </section>
}

view ResistanceFilter(disease: Disease) {
  live least = finder.chosen.needs.least_resistance(disease)

  <label class.is-set={@least is not none}>
    {disease.label}
    <select value={@least} on.change={finder.ask_for_resistance(disease, value)}>
      <option value="">"Any"</option>
      for score in 5..=8 { <option value={score}>"{score} or better"</option> }
      <option value="9">"9 only"</option>
    </select>
  </label>
}
