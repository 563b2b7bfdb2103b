// Each shared trial's gain, in a column for its year. The years run from the driest to the wettest,
// and one that the two varieties didn't share is left empty, so that the gap shows.
import ../comparison { Comparison, Pair }
import ../state/trial_data
import ../wording { short_year, signed_tonnes }

// These are in pixels. Distances across are percentages, so the text keeps its size on a phone.
const zero_line = 88.0
const half_height = 64.0

live years_by_rain = trial_data.years.sorted_by(season => season.rain_percent).map(it => it.year)

pub view YearChart(comparison: Comparison, reach: Int, label: Str) {
  live column_width = 100.0 / F64(@years_by_rain.size)

  fn down(gain: Int) -> F64 { zero_line - half_height * F64(gain) / F64(reach) }

  // A site keeps to its own side of a column, so that fewer dots overlap.
  fn across(column: Int, pair: Pair) -> F64 {
    @column_width * (F64(column) + 0.3 + 0.1 * F64(Int(pair.site) % 5))
  }

  <div class="year-chart">
    <svg class="scale" width="36" height="176" aria-hidden="true">
      for gain in [reach, 0, -reach] {
        <text x="32" y={down(gain) + 3.0}>{signed_tonnes(gain)}</text>
      }
    </svg>
    <svg class="plot" height="176" role="img" aria-label={label}>
      <rect
        class="drought"
        width="{@column_width * F64(trial_data.dry_years.size)}%"
        height="176"
        rx="6"
      />
      <text class="caption" x="5" y="13">"Driest"</text>
      <text class="caption last" x="100%" y="13">"Wettest"</text>
      for gain in [reach, 0, -reach] {
        <line class.zero={gain == 0} x2="100%" y1={down(gain)} y2={down(gain)}/>
      }
      for column, year in @years_by_rain key year {
        <text class="year" x="{@column_width * (F64(column) + 0.5)}%" y="170">
          {short_year(year)}
        </text>
        for pair in comparison.pairs if pair.year == year key pair.site {
          <circle
            class={pair.outcome().name}
            cx="{across(column, pair)}%"
            cy={down(pair.gain())}
            r="4"
            data-tip="{pair.site.label}, {year}: {signed_tonnes(pair.gain())} t/ha"
          />
        }
      }
    </svg>
  </div>
}
