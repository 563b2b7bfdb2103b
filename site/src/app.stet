import widgets/tooltips
import ./views/trial_map { TrialMap }
import ./views/farm_form { FarmForm }
import ./views/ranking_tables { RankingTables }

view Page() {
  <header class="masthead">
    <h1>"Wheat for Fields Like Ours"</h1>
    <p>
      "Find a better wheat from only the trials that resemble your farm, compared where they grew side by side."
    </p>
  </header>
  <div class="workspace">
    <aside><FarmForm/></aside>
    <main class="stack">
      <TrialMap/>
      <RankingTables/>
    </main>
  </div>
  <footer class="colophon muted">
    "Every variety, site and yield here is made up, so please don't order seed by it."
  </footer>
  <tooltips.Tooltips/>
}
