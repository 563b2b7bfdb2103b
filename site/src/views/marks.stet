// The small drawings of a comparison that several parts of the page share.
import ../comparison { Comparison, tie_margin }
import ../state/finder
import ../varieties { Variety }
import ../wording { signed_tonnes }

pub view Gain(gain: Int) {
  <b class="gain" class.up={gain > tie_margin} class.down={gain < -tie_margin}>
    {signed_tonnes(gain)}
  </b>
}

// The largest gain or loss that a drawing of these comparisons needs room for. It moves in steps
// of half a tonne, so that the scale seldom jumps.
pub fn reach_of(comparisons: [Comparison]) -> Int {
  widest = comparisons.flat_map(it => it.pairs.map(pair => pair.gain().abs())).max() else 0
  max(100, widest.ceil_div(50) * 50)
}

// A dot for each shared trial, either side of a line that stands for the current variety.
pub view GainStrip(comparison: Comparison, reach: Int) {
  fn across(gain: Int) -> F64 { 90.0 + 85.0 * F64(gain) / F64(reach) }

  <svg class="strip" viewBox="0 0 180 32" aria-hidden="true">
    <line class="zero" x1="90" x2="90" y1="0" y2="32"/>
    for i, pair in comparison.pairs key i {
      // The dots are staggered so that fewer of them overlap.
      <circle
        class="dot {pair.outcome().name}"
        cx={across(pair.gain())}
        cy={8 + i * 7 % 17}
        r="2.8"
      />
    }
    if comparison.average_gain() is some(average) {
      <line class="average" x1={across(average)} x2={across(average)} y1="5" y2="27"/>
    }
  </svg>
}

pub view Tally(comparison: Comparison) {
  <span class="tally">
    <span>"{comparison.wins}–{comparison.ties}–{comparison.losses}"</span>
    <span class="bar" aria-hidden="true">
      <i class="win" style.flex-grow={comparison.wins}></i>
      <i class="tie" style.flex-grow={comparison.ties}></i>
      <i class="loss" style.flex-grow={comparison.losses}></i>
    </span>
  </span>
}

pub view DryGain(variety: Variety) {
  live shared = finder.report.in_dry_years(variety).shared()

  <span class="dry">
    if finder.report.dry_gain(variety) is some(gain) {
      <Gain gain={gain}/>
      <small class="muted">" in {@shared} trials"</small>
    } else if @shared == 0 {
      <span class="muted">"No trials"</span>
    } else {
      <span class="muted">"Only {@shared.with_noun("trial", "trials")}"</span>
    }
  </span>
}
