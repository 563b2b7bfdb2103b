import ../choices { Displaced }
import ../conditions { Likeness, Rainfall, least_rain, most_rain }
import ../sites { Soil }
import ../state/edits
import ../state/finder
import ../state/same_farm
import ../trials { SowingDay, last_sowing_day }
import ../varieties { Variety }
import ../wording { sowing_date }
import ./field_form { AddField, FieldDetails, FieldPicker }
import ./slider { Slider }

pub view FarmForm() {
  live field = finder.chosen_field
  live rain = finder.chosen.rain

  <section class="panel farm" aria-labelledby="farm-title">
    <header tabindex="-1"><h2 id="farm-title">"Your farm"</h2><AddField/></header>
    if finder.has_several_fields { <FieldPicker/> }
    <FieldDetails/>
    <fieldset>
      <legend>"Soil"</legend>
      <div class="soils">
        for soil in Soil.all {
          <button
            class="plain soil-{soil.name}"
            aria-pressed={soil == @field.soil}
            on.click={edits.change_field(@field.id, :soil(soil))}
          >
            <span class="swatch"></span>
            {soil.label}
          </button>
        }
      </div>
    </fieldset>
    <Slider
      label="Sowing time"
      reading={sowing_date(@field.sown)}
      min="0"
      max={last_sowing_day}
      position={@field.sown}
      on.slide={edits.change_field(@field.id, :sown(SowingDay(value)))}
    />
    if finder.has_several_fields { <h3>"For all your fields"</h3> }
    <Slider
      label="Rain in a usual year"
      reading="{@rain} mm"
      min={least_rain}
      max={most_rain}
      step="10"
      position={@rain}
      on.slide={edits.set_rain(Rainfall(value))}
    />
    <WheatChoice/>
    <LikenessChoice/>
  </section>
}

// A closed list picks each wheat that the keys step to. So a finalist only loses its place for good
// if the focus leaves the list while it's picked.
view WheatChoice() {
  var displaced: Displaced? = none

  task forget_on_another_farm {
    restart on same_farm.switch_count

    @displaced = none
  }

  <label>
    "The wheat you grow now"
    <select
      aria-label="The wheat you grow now"
      value={finder.chosen.current}
      on.change={@displaced = edits.grow(value, @displaced)}
      on.blur={@displaced = none}
    >
      for variety in Variety.all {
        <option value={variety.name}>{variety.label}</option>
      }
    </select>
    <small class="current-traits">{finder.chosen.current.description()}</small>
  </label>
}

view LikenessChoice() {
  live chosen = finder.chosen.likeness
  live soils = if @chosen.soil_steps == 0 { "Your soil" } else { "Your soil or the next" }

  <fieldset>
    <legend>"How alike must a trial be?"</legend>
    <div class="segmented">
      for likeness in Likeness.all {
        <button aria-pressed={likeness == @chosen} on.click={edits.match_by(likeness)}>
          {likeness.label}
        </button>
      }
    </div>
    <small class="muted match-rule">
      "{@soils}, within {@chosen.rain_gap} mm of your rain, and sown within {@chosen.day_gap} days of you."
    </small>
  </fieldset>
}
