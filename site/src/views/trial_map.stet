// The trial sites, laid out by soil and rainfall, with the trials that count picked out.
import icons { Icon }
import widgets/floating
import ../conditions { Rainfall, least_rain, most_rain }
import ../sites { Site, Soil }
import ../state/edits
import ../state/finder
import ../state/trial_data
import ../trials { Year }
import ../wording { joined }
import ./field_naming

// The map reaches a little past the driest and wettest farms, so that nothing sits on its edge.
const map_margin = 20
const map_span = most_rain - least_rain + 2 * map_margin

// The site that was clicked or tapped, for as long as its tip shows.
var pressed: Site? = none

fn percent_across(rain: Int) -> F64 {
  (100.0 * F64(rain - least_rain + map_margin) / F64(map_span)).clamp(0.0, 100.0)
}

// To the nearest 10 mm, which is the slider's step.
fn rain_at(fraction: F64) -> Rainfall {
  rain = F64(least_rain - map_margin) + fraction * F64(map_span)
  Rainfall(10 * (rain / 10.0).round().to_int_clamped(least_rain / 10, most_rain / 10))
}

pub view TrialMap() {
  live matched = finder.report.trials
  live site_count = Site.all.count(site => @matched.any(trial => trial.site == site))
  live click_effect = if field_naming.name is some(name) {
    "set the soil of {name}, and the whole farm's rain"
  } else {
    "move your farm"
  }

  <section class="panel atlas">
    <hgroup>
      <h2>
        "{field_naming.name else "Your farm"} resembles {@matched.size} of {trial_data.archive.trials.size} trials"
      </h2>
      <p>
        "Each wheel is a site, and each slice a year. The green ones, at {@site_count.with_noun("site", "sites")}, match your soil, rain and sowing time. Click the ground to {@click_effect}."
      </p>
    </hgroup>
    <div class="map" role="img" aria-label="The trial sites, by soil and usual rainfall">
      for soil in Soil.all {
        <span class="soil-name">{soil.label}</span>
        <Band soil={soil}/>
      }
      <div class="axis">
        for rain in 500..=900 by 100 {
          <span style.left="{percent_across(rain)}%">"{rain} mm"</span>
        }
      </div>
    </div>
    if @pressed is some(site) { <PressedTip site={site} key={site}/> }
    <SiteList/>
  </section>
}

// A press hides an ordinary tooltip, and a finger never brings one up, so this stands in for it.
view PressedTip(site: Site) {
  // If the tip went as a finger came down on it, the tap would land on the ground beneath.
  task hide_at_press_outside {
    await Window.wait_for_press_outside("#site-tip")
    @pressed = none
  }

  task hide_at_escape {
    await Window.wait_for_key("Escape")
    @pressed = none
  }

  <floating.Panel
    id="site-tip"
    anchor={:element("#site-{site.name}")}
    placement={floating.Placement { align: :center }}
  >
    <div role="tooltip">{summary_of(site)}</div>
  </floating.Panel>
}

// What the wheels' tips say, for those who have no mouse to point with.
view SiteList() {
  <details class="sites">
    <summary>"List the sites"</summary>
    <div role="group" aria-label="The trial sites" tabindex="0">
      for soil in Soil.all {
        <h3>{soil.label}</h3>
        <ul>
          for site in Site.all if site.soil == soil { <li>{summary_of(site)}</li> }
        </ul>
      }
    </div>
  </details>
}

fn years_counted(site: Site) -> List<Year> {
  finder.report.trials.filter(it => it.site == site).map(it => it.year)
}

fn summary_of(site: Site) -> Text {
  years = years_counted(site).map(year => "{year}")
  counted = if years.is_empty() { "None of its trials count" } else { "Counted in {joined(years)}" }
  "{site.label}, {site.usual_rain} mm. {counted}."
}

// Clicking the ground is a shortcut, and the form does the same from a keyboard. The wheels lie
// over the ground and not inside it, so a press that begins on one never reaches it.
view Band(soil: Soil) {
  live conditions = finder.conditions
  live likeness = finder.chosen.likeness

  <div class="band soil-{soil.name}">
    if @conditions.is_like_soil(soil, @likeness) {
      <span
        class="window"
        style.left="{percent_across(@conditions.rain - @likeness.rain_gap)}%"
        style.right="{100.0 - percent_across(@conditions.rain + @likeness.rain_gap)}%"
      ></span>
    }
    <div
      class="ground"
      role="presentation"
      on.click={edits.move_farm(soil, rain_at(event.x / event.width))}
    ></div>
    for site in Site.all if site.soil == soil { <Wheel site={site}/> }
    if soil == @conditions.soil {
      // Without a handler of its own, a phone would pass a tap on its rim to the ground nearby.
      <span
        class="home"
        role="presentation"
        style.left="{percent_across(@conditions.rain)}%"
        on.click={}
      >
        <Icon name={icons.house}/>
      </span>
    }
  </div>
}

view Wheel(site: Site) {
  live matched = years_counted(site)

  <span
    id="site-{site.name}"
    class="wheel"
    role="presentation"
    class.near={finder.conditions.is_like_site(site, finder.chosen.likeness)}
    style.left="{percent_across(site.usual_rain)}%"
    data-tip={summary_of(site)}
    on.click={@pressed = site}
    on.pointerleave={if not event.touch { @pressed = none }}
  >
    <svg viewBox="-10 -10 20 20">
      // The years run clockwise from the top. Each slice is a dash of a thick circle.
      for i, season in trial_data.years key i {
        <circle
          class.counted={@matched.has(season.year)}
          r="6.5"
          pathLength={trial_data.years.size}
          stroke-dasharray="0.84 {trial_data.years.size}"
          transform="rotate({360 * i / trial_data.years.size - 88})"
        />
      }
    </svg>
  </span>
}
