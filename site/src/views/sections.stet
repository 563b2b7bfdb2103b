// The tabs under the verdict.
import widgets/tabs
import ../choices { most_finalists }
import ../state/finder
import ../wording { joined }
import ./filters { Filters }
import ./finalist_board { FinalistBoard }
import ./published_chart { PublishedChart }
import ./ranking_tables { RankingTables }
import ./sowing_plan { SowingPlan }
import ./terms_form { TermsForm }

type Section = ranking | finalists | plan | published

var open = Section.ranking

live picked = finder.chosen.finalists

pub view Sections() {
  <div id="results">
    <tabs.Tabs
      id="sections"
      class="tabs"
      aria-label="Results"
      items={Section.all}
      selected={@open}
      on.select={@open = value}
    >
      view label(section) {
        match section {
          :ranking => "Ranking"
          :finalists => if @picked.is_empty() { "Finalists" } else { "Finalists ({@picked.size})" }
          :plan => "Sowing plan"
          :published => "Why averages mislead"
        }
      }
    </tabs.Tabs>
  </div>
  <tabs.Panel id="sections" class="stack contents">
    match @open {
      :ranking => {
        <Filters/>
        <RankingTables/>
        if not @picked.is_empty() { <Tray/> }
      }
      :finalists => <FinalistBoard/>
      :plan => {
        <TermsForm/>
        <SowingPlan/>
      }
      :published => <PublishedChart/>
    }
  </tabs.Panel>
}

// This stays in sight while the ranking scrolls, so the way to the finalists is never far off.
view Tray() {
  <div class="tray">
    <span>
      <b>{joined(@picked.map(variety => copy variety.label))}</b>
      if @picked.size == most_finalists { <small>" That's as many as fit."</small> }
    </span>
    <button class="straw" on.click={show_finalists()}>"Compare finalists"</button>
  </div>
}

fn show_finalists() {
  @open = :finalists
  Window.focus_match("[role=tab]", Int(Section.finalists))
  Window.scroll_to("results")
}
