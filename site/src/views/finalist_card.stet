import icons { Icon }
import ../finalists { Measure, best_at }
import ../ranking { fewest_to_rank }
import ../state/edits
import ../state/finder
import ../varieties { Disease, Variety }
import ./evidence { show_evidence }
import ./marks { DryGain, Gain, Tally }
import ./stalk { Stalk }
import ./year_chart { YearChart }

live current = finder.report.current

pub view FinalistCard(variety: Variety, reach: Int) {
  live overall = finder.report.overall(variety)

  <article class="panel finalist" data-variety={variety.name}>
    <header>
      <Heights variety={variety}/>
      <hgroup>
        <h3>{variety.label}</h3>
        <p class="place">{place_of(variety)}</p>
        <p class="habit">"{variety.height} cm, {variety.ripening.name} ripening"</p>
      </hgroup>
      <button
        class="ghost icon small"
        aria-label="Remove {variety.label}"
        on.click={edits.set_finalist(variety, false)}
      >
        <Icon name={icons.x}/>
      </button>
    </header>
    <dl class="figures">
      <Figure label="Average gain" variety={variety} measure={:average_gain}>
        if @overall.average_gain() is some(gain) {
          <span class="large"><Gain gain={gain}/></span>
        } else {
          <span class="muted">"No trials"</span>
        }
      </Figure>
      <Figure label="Won–tied–lost" variety={variety} measure={:net_wins}>
        <Tally comparison={@overall}/>
      </Figure>
      <Figure label="Driest years" variety={variety} measure={:dry_gain}>
        <DryGain variety={variety}/>
      </Figure>
      if @overall.pairs.map(pair => pair.gain()).min() is some(worst) {
        <div><dt>"Worst trial"</dt><dd><Gain gain={worst}/></dd></div>
      }
    </dl>
    <YearChart
      comparison={@overall}
      reach={reach}
      label="{variety.label}'s gain in each trial, from the driest year to the wettest"
    />
    <Resistances variety={variety}/>
    <button
      class="small"
      aria-label="See {variety.label}'s trials"
      on.click={show_evidence(variety)}
    >
      "See {@overall.shared().with_noun("shared trial", "shared trials")}"
    </button>
  </article>
}

fn place_of(variety: Variety) -> Text {
  if finder.report.rank_of(variety) is some(rank) {
    return "Rank {rank} of {finder.report.ranked().size}"
  }

  if finder.report.needs.allow(variety) { return "Too few trials to rank" }
  if finder.report.overall(variety).shared() >= fewest_to_rank { return "Fails your filters" }
  "Fails your filters, with too few trials to rank"
}

view Figure(label: Str, variety: Variety, measure: Measure, children: view()) {
  <div>
    <dt>
      {label}
      if best_at(measure, finder.report, finder.chosen.finalists).has(variety) {
        " "
        <span class="best">"Best"</span>
      }
    </dt>
    <dd>children()</dd>
  </div>
}

view Heights(variety: Variety) {
  <svg
    viewBox="0 -110 62 110"
    role="img"
    aria-label="{variety.label} is {variety.height} cm tall, and {@current.label} is {@current.height} cm"
  >
    <g class="ours"><Stalk x={17} height={@current.height}/></g>
    <Stalk x={44} height={variety.height}/>
  </svg>
}

view Resistances(variety: Variety) {
  <dl class="resistances">
    for disease in Disease.all {
      score = variety.resistance(disease)
      <div>
        <dt>{disease.label}</dt>
        <dd>
          <span class="pips" aria-hidden="true">
            for pip in 1..=9 { <i class.filled={pip <= score}></i> }
          </span>
          <b>{score}</b>
          <small class="muted">" (yours {@current.resistance(disease)})"</small>
        </dd>
      </div>
    }
  </dl>
}
