// Shows why the published averages mislead: the years that each variety saw, and where it lands
// once it's compared fairly.
import ../published { Listing }
import ../seasons { Season }
import ../state/finder
import ../state/trial_data
import ../varieties { Variety }
import ../wording { short_year, tonnes }
import ./field_naming

// In pixels. The lines have to meet the rows, so the rows take their height from this too.
const row_height = 26

var pointed_at: Variety? = none

pub view PublishedChart() {
  <section class="panel stack published">
    <hgroup>
      <h2>"Why the published averages mislead"</h2>
      <p>
        "A published table averages each wheat over whatever trials it was in, on every soil. So one that missed the bad years looks better than it is."
      </p>
    </hgroup>
    if trial_data.listings.first() is some(top) { <Lesson top={top}/> }
    <div class="chart" on.pointerleave={@pointed_at = none}>
      <div class="listings">
        <div class="line heading">
          <span>"Published order"</span>
          for season in trial_data.years key season.year { <Harvest season={season}/> }
          <span class="right">"t/ha"</span>
          <span class="right narrow-only">"Your rank"</span>
        </div>
        for listing in trial_data.listings key listing.variety { <Line listing={listing}/> }
      </div>
      <Slopes/>
    </div>
    <p class="muted key">
      "A dot is a year that the variety was on trial. The bars are each year's average harvest, and the driest years are shaded. The wheat you grow now has no rank, and nor has one with too few trials or one that your filters hide."
      if field_naming.name is some(name) { " Your ranks are those on {name}." }
    </p>
  </section>
}

view Lesson(top: Listing) {
  live dry_seen = top.years.count(year => trial_data.dry_years.has(year))

  <p class="lesson">
    <b>{top.variety.label}</b>
    " comes first with {tonnes(top.average)} t/ha. It was on trial in {top.years.size} of the {trial_data.years.size} years, and in {if @dry_seen == 0 { "none" } else { "{@dry_seen}" }} of the {trial_data.dry_years.size} driest."
  </p>
}

view Harvest(season: Season) {
  live summary = "{season.year}: {tonnes(season.average_yield)} t/ha, with {season.rain_percent}% of the usual rain"

  <span
    class="harvest"
    class.dry={trial_data.dry_years.has(season.year)}
    role="img"
    aria-label={@summary}
    tabindex="0"
    data-tip={@summary}
  >
    <i style.height="{season.average_yield / 20}px"></i>
    {short_year(season.year)}
  </span>
}

view Line(listing: Listing) {
  <div
    class="line listing {emphasis(listing.variety)}"
    style.height="{row_height}px"
    on.pointerenter={@pointed_at = listing.variety}
  >
    <span class="label"><small>"{listing.place}"</small>" {listing.variety.label}"</span>
    for season in trial_data.years key season.year {
      <span class="cell" class.dry={trial_data.dry_years.has(season.year)}>
        if listing.years.has(season.year) { <i role="img" aria-label="{season.year}"></i> }
      </span>
    }
    <span class="right average">{tonnes(listing.average)}</span>
    <span class="right narrow-only">{rank_text(listing.variety)}</span>
  </div>
}

fn rank_text(variety: Variety) -> Text {
  if variety == finder.report.current { return "yours" }
  if finder.report.rank_of(variety) is some(rank) { "{rank}" } else { "–" }
}

view Slopes() {
  fn middle_of(row: Int) -> Int { row * row_height + row_height / 2 }

  <div class="slopes wide-only">
    <div class="heading">"On fields like yours"</div>
    <svg
      width="100%"
      height={trial_data.listings.size * row_height}
      role="img"
      aria-label="Where each variety ranks on fields like yours"
    >
      for row, standing in finder.report.ranked() key standing.variety {
        from = trial_data.listings.find_where(it => it.variety == standing.variety) else continue
        <g class={emphasis(standing.variety)} on.pointerenter={@pointed_at = standing.variety}>
          <line x1="3%" y1={middle_of(from)} x2="58%" y2={middle_of(row)}/>
          <circle cx="58%" cy={middle_of(row)} r="3"/>
          <text x="62%" y={middle_of(row) + 4}>
            "{rank_text(standing.variety)} {standing.variety.label}"
          </text>
        </g>
      }
    </svg>
  </div>
}

fn emphasis(variety: Variety) -> Literal {
  if @pointed_at == variety { return "pointed" }
  if finder.report.rank_of(variety) == 1 { return "leader" }
  if trial_data.listings.first()?.variety == variety { "favorite" } else { "ordinary" }
}
