import icons { Icon }
import ../comparison { tie_margin }
import ../drought { dry_record }
import ../ranking { Standing, fewest_to_rank }
import ../report { fewest_dry_trials }
import ../state/edits
import ../state/finder
import ../state/trial_data
import ../varieties { Variety }
import ../verdict { best_in_dry_years, fallback_for, newcomer_in, rivals_of, verdict_of }
import ../wording { joined, signed_tonnes, tonnes }
import ./field_naming

// A newcomer or two is always unranked, which isn't worth a warning.
const many_unranked = 3

live current = finder.report.current.label

pub view VerdictCard() {
  <section class="panel verdict">
    <p class="eyebrow">
      "On fields like {field_naming.name else "yours"}"
      if finder.chosen.needs.has_filters() { ", with filters" }
    </p>
    <div class="answer" role="status">
      match verdict_of(finder.report) {
        :change(leader, gain) => <Leader leader={leader} gain={gain}/>
        :stay => {
          <h2>"Stay with {@current}"</h2>
          <p>"No ranked variety beats it by more than {tonnes(tie_margin)} t/ha on average."</p>
          <Newcomer/>
        }
        :trade_off => {
          <h2>"No gain within your filters"</h2>
          <p>
            "{@current} fails your filters, but no ranked variety that passes them beats it by more than {tonnes(tie_margin)} t/ha on average."
          </p>
          <Newcomer/>
        }
        :too_few_trials => <TooFewTrials/>
        :no_candidates => {
          <h2>"Nothing fits"</h2>
          <p>"No other variety passes all of your filters."</p>
        }
      }
    </div>
    <Caveats/>
  </section>
}

view Leader(leader: Standing, gain: Int) {
  live record = leader.comparison
  live years = @record.years()
  live equals = finder.report.standings.filter(it => it.rank == 1 and it.variety != leader.variety)

  <h2>"{leader.variety.label} leads"</h2>
  <p><b class="figure">"{signed_tonnes(gain)} t/ha"</b>" over {@current}"</p>
  <p>
    "That's the average of {@record.shared()} trials side by side, "
    if @years is [only] { "all in {only}." } else { "in {@years.size} different years." }
    " It won {@record.wins}, tied {@record.ties} and lost {@record.losses}."
    if not @equals.is_empty() {
      " It shares first place with {joined(@equals.map(it => copy it.variety.label))}."
    }
    match dry_record(finder.report.dry_gain(leader.variety)) {
      :untried => " But too few were in dry years to say how it takes a drought."
      :fell_behind(loss) => " But it fell {tonnes(loss)} t/ha behind in the driest years."
      :held_up(_) => {}
    }
  </p>
  if fallback_for(finder.report, leader.variety) is some(it) {
    <p class="fallback">
      "The fallback is "
      <b>{it.variety.label}</b>
      ": {signed_tonnes(it.gain)} t/ha in {it.shared} trials, and {signed_tonnes(it.dry_gain)} in the driest years."
    </p>
  }
  <Rivals leader={leader.variety}/>
}

view Rivals(leader: Variety) {
  live rivals = rivals_of(finder.report, leader)

  if not @rivals.is_empty() {
    <p class="rivals">
      for i, rival in @rivals key rival.variety {
        <span>
          if i == 0 { "Head to head, " }
          <b>{rival.variety.label}</b>
          " beat {if i == 0 { leader.label } else { "it" }} by {tonnes(rival.gain)} t/ha in {rival.shared} trials. "
        </span>
      }
    </p>
  }
}

view Newcomer() {
  if newcomer_in(finder.report) is some(it) {
    <p class="newcomer">
      <b>{it.variety.label}</b>
      " averaged {signed_tonnes(it.gain)} t/ha in just {it.shared.with_noun("trial", "trials")}, which may be luck."
    </p>
  }
}

view TooFewTrials() {
  <h2>"Too few trials to say"</h2>
  <p>
    "None of the listed varieties grew beside {@current} in {fewest_to_rank} trials like yours."
  </p>
  if finder.chosen.likeness != :broad {
    <button class="straw" on.click={edits.match_by(:broad)}>"Try a broad match"</button>
  }
}

view Caveats() {
  live unranked = finder.report.unranked().size

  <ul>
    if best_in_dry_years(finder.report) is some((varieties, gain)) {
      <li>
        <Icon name={icons.sun}/>
        <span>
          "Of those with a rank and {fewest_dry_trials} or more trials in the driest years, "
          <b>{joined(varieties.map(it => copy it.label))}</b>
          " gained the most there: {signed_tonnes(gain)} t/ha."
        </span>
      </li>
    }
    if trial_data.listings.first() is some(top)
        and finder.report.rank_of(top.variety) is some(rank) {
      <li>
        <Icon name={icons.newspaper}/>
        <span>
          <b>{top.variety.label}</b>
          " tops the published averages. Here it ranks {rank} of {finder.report.ranked().size}."
        </span>
      </li>
    }
    if @unranked >= many_unranked and not finder.report.ranked().is_empty() {
      <li>
        <Icon name={icons.hourglass}/>
        <span>
          "{@unranked} more varieties have too few trials to rank, and one of those could be better."
        </span>
      </li>
    }
  </ul>
}
