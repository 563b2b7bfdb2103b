import fields
import extra/data_table
import ../choices { most_finalists }
import ../ranking { Standing, fewest_to_rank }
import ../state/edits
import ../state/finder
import ../varieties { Variety }
import ./evidence { show_evidence }
import ./field_naming
import ./marks { DryGain, Gain, GainStrip, Tally, reach_of }

// What a table sorts by. Its cells draw more than this.
data Row { variety: Variety, rank: Int?, gain: Int?, net_wins: F64?, shared: Int, dry_gain: Int? }

Row is fields.Fields

fn row_for(standing: Standing) -> Row {
  Row {
    variety: standing.variety,
    rank: standing.rank,
    gain: standing.comparison.average_gain(),
    net_wins: standing.comparison.net_wins(),
    shared: standing.comparison.shared(),
    dry_gain: finder.report.dry_gain(standing.variety),
  }
}

// Both tables draw their dots to the same scale.
live reach = reach_of(finder.report.standings.map(it => it.comparison))

pub view RankingTables() {
  live ranked = finder.report.ranked()
  live unranked = finder.report.unranked()
  live current = finder.report.current.label

  if not @ranked.is_empty() {
    <section class="panel stack ranked">
      <hgroup>
        <h2>"Ranked against {@current}{field_naming.on_field}"</h2>
        <p>
          "Each dot is a trial that grew both. The thin line is {@current}, and the thick one is the average gain. Click a name to see its trials."
        </p>
      </hgroup>
      <StandingsTable standings={@ranked} label="Ranked varieties"/>
    </section>
  }
  if not @unranked.is_empty() {
    <section class="panel stack unranked">
      <hgroup>
        <h2>"Too few trials to rank{field_naming.on_field}"</h2>
        <p>
          "These grew beside {@current} in fewer than {fewest_to_rank} trials like yours, so their figures may be luck."
        </p>
      </hgroup>
      <StandingsTable standings={@unranked} label="Varieties without a rank"/>
    </section>
  }
}

view StandingsTable(standings: [Standing], label: Str) {
  live columns = [
    data_table.column("rank", "Rank"),
    data_table.column("variety", "Variety"),
    data_table.column("gain", "Average gain, t/ha"),
    data_table.column("net_wins", "Won–tied–lost"),
    data_table.column("shared", "Trials"),
    data_table.column("dry_gain", "Driest years"),
    data_table.column("finalist", "Finalist", numeric: true, has_data: false),
  ]
  live table = data_table.table(standings.map(row_for), row => row.variety.name, @columns)

  <data_table.Table table={@table} label={label} class="in-pane standings">
    view cell(row, field) { <Cell row={row} field={field}/> }
  </data_table.Table>
}

view Cell(row: Row, field: Str) {
  live overall = finder.report.overall(row.variety)

  match field {
    "rank" => if row.rank is some(rank) {
      <span class="rank" class.first={rank == 1}>{rank}</span>
    } else {
      <span class="no-rank muted">"None"</span>
    }
    "variety" => <Name variety={row.variety}/>
    "gain" => if row.gain is some(gain) {
      <span class="spread">
        <GainStrip comparison={@overall} reach={@reach}/><Gain gain={gain}/>
      </span>
    } else {
      <span class="muted">"No shared trials"</span>
    }
    "net_wins" => <Tally comparison={@overall}/>
    "shared" => <span class="shared">{row.shared}</span>
    "dry_gain" => <DryGain variety={row.variety}/>
    else => <FinalistBox variety={row.variety}/>
  }
}

view Name(variety: Variety) {
  <span class="variety">
    <button class="link name" on.click={show_evidence(variety)}>{variety.label}</button>
    <small class="muted traits">{variety.description()}</small>
  </span>
}

view FinalistBox(variety: Variety) {
  live is_picked = finder.chosen.finalists.has(variety)

  <input
    type="checkbox"
    aria-label="Make {variety.label} a finalist"
    checked={@is_picked}
    disabled={not @is_picked and finder.chosen.finalists.size == most_finalists}
    on.change={edits.set_finalist(variety, checked)}
  />
}
