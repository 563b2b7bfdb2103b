import ../choices { most_finalists }
import ../finalists { matchups }
import ../meeting { head_to_head }
import ../state/edits
import ../state/finder
import ../state/trial_data
import ../varieties { Variety }
import ../wording { joined, tonnes }
import ./field_naming
import ./finalist_card { FinalistCard }
import ./marks { reach_of }

live picked = finder.chosen.finalists

pub view FinalistBoard() {
  live reach = reach_of(@picked.map(variety => finder.report.overall(variety)))
  live dry_years = joined(trial_data.dry_years.map(year => "{year}"))

  if @picked.is_empty() {
    <NoFinalists/>
  } else {
    <p class="muted legend">
      "Gains{field_naming.on_field} are in t/ha over {finder.report.current.label}, which is the gray stalk. The driest years were {@dry_years}."
    </p>
    <div class="cards">
      for variety in @picked { <FinalistCard variety={variety} reach={@reach}/> }
    </div>
    if @picked.size > 1 { <HeadToHead/> }
  }
}

view NoFinalists() {
  <section class="panel invitation">
    <h2>"No finalists yet"</h2>
    <p class="muted">
      "Check up to {most_finalists} varieties in the ranking to see them side by side{field_naming.on_field}."
    </p>
    if not finder.report.ranked().is_empty() {
      <button class="primary" on.click={edits.pick_leaders()}>"Compare the leaders"</button>
    }
  </section>
}

view HeadToHead() {
  <section class="panel stack">
    <hgroup>
      <h2>"Head to head{field_naming.on_field}"</h2>
      <p>
        "Each finalist met {finder.report.current.label} in different trials. Here's how they did in the ones that they shared with each other."
      </p>
    </hgroup>
    <ul class="matchups">
      for (one, other) in matchups(@picked) key (one, other) { <li>{matchup_text(one, other)}</li> }
    </ul>
  </section>
}

fn matchup_text(one: Variety, other: Variety) -> Text {
  meeting = head_to_head(finder.report, one, other)
  met = meeting.record
  trials = met.shared().with_noun("trial", "trials")
  gain = meeting.gain
    else return "{one.label} and {other.label} shared {trials}, which is too few to say."
  margin = if gain == 0 {
    "the same as"
  } else if gain > 0 {
    "{tonnes(gain)} t/ha more than"
  } else {
    "{tonnes(gain)} t/ha less than"
  }

  "{one.label} averaged {margin} {other.label} in {trials}. It won {met.wins}, tied {met.ties} and lost {met.losses}."
}
