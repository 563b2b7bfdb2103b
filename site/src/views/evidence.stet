// The trials behind one variety's figures, so that anyone can check them.
import fields
import icons { Icon }
import extra/data_table
import widgets/dialog
import ../comparison { Outcome, Pair, tie_margin }
import ../ranking { fewest_to_rank }
import ../state/finder
import ../state/trial_data
import ../varieties { Variety }
import ../wording { signed_tonnes, tonnes }
import ./field_naming
import ./marks { Gain, reach_of }
import ./year_chart { YearChart }

var examined: Variety? = none

pub fn show_evidence(variety: Variety) { @examined = variety }

// Another tab, or the Back button, can make the examined variety the current one.
task close_when_grown {
  run while @examined == finder.report.current

  @examined = none
}

data Row { site: Text, year: Int, rain: Int, theirs: Int, ours: Int, gain: Int, outcome: Outcome }

Row is fields.Fields

fn row_for(pair: Pair) -> Row {
  Row {
    site: pair.site.label,
    year: pair.year,
    rain: pair.rain,
    theirs: pair.challenger,
    ours: pair.current,
    gain: pair.gain(),
    outcome: pair.outcome(),
  }
}

pub view EvidenceDialog() {
  if @examined is some(variety) {
    <dialog.Dialog class="evidence" aria-labelledby="evidence-title" on.close={@examined = none}>
      <header>
        <h2 id="evidence-title">
          "{variety.label} beside {finder.report.current.label}{field_naming.on_field}"
        </h2>
        <button class="ghost icon" aria-label="Close dialog" on.click={@examined = none}>
          <Icon name={icons.x}/>
        </button>
      </header>
      <Evidence variety={variety}/>
    </dialog.Dialog>
  }
}

view Evidence(variety: Variety) {
  live overall = finder.report.overall(variety)

  if @overall.average_gain() is some(gain) {
    <p class="summary">
      <b>"{signed_tonnes(gain)} t/ha"</b>
      " on average in {@overall.shared().with_noun("shared trial", "shared trials")}: {@overall.wins} won, {@overall.ties} tied and {@overall.losses} lost. "
      <span class="muted">"A gap of up to {tonnes(tie_margin)} t/ha is a tie."</span>
    </p>
    if @overall.shared() < fewest_to_rank {
      <p class="summary warning">"That's too few trials for a rank, so it may be luck."</p>
    }
    <YearChart
      comparison={@overall}
      reach={reach_of([@overall])}
      label="The gain in each trial, from the driest year to the wettest"
    />
    <PairTable variety={variety} pairs={@overall.pairs}/>
  } else {
    <p class="empty">"These two never grew side by side in a trial like yours."</p>
  }
}

view PairTable(variety: Variety, pairs: [Pair]) {
  live columns = [
    data_table.column("year", "Year", width: 64),
    data_table.column("site", "Site", width: 128),
    data_table.column("gain", "Gain, t/ha", width: 100),
    data_table.column("theirs", variety.label, width: 108),
    data_table.column("ours", finder.report.current.label, width: 108),
    data_table.column("outcome", "Result", width: 80),
    data_table.column("rain", "Rain", width: 84),
  ]
  live table =
    data_table.table(pairs.map(row_for), row => "{row.site} {row.year}", @columns, is_paged: false)

  <data_table.Table table={@table} label="Shared trials" cards={false} style.max-height="45vh">
    view cell(row, field) {
      match field {
        "year" => <span class.dry-year={trial_data.dry_years.any(year => year == row.year)}>
          "{row.year}"
        </span>
        "site" => "{row.site}"
        "rain" => "{row.rain} mm"
        "theirs" => "{tonnes(row.theirs)}"
        "ours" => "{tonnes(row.ours)}"
        "gain" => <Gain gain={row.gain}/>
        else => "{row.outcome.label}"
      }
    }
  </data_table.Table>
}
