import widgets/toasts
import widgets/tooltips
import ./views/evidence { EvidenceDialog }
import ./views/farm_form { FarmForm }
import ./views/masthead { Masthead }
import ./views/sections { Sections }
import ./views/sharing { LinkNotice, ShareButton }
import ./views/trial_map { TrialMap }
import ./views/verdict_card { VerdictCard }

view Page() {
  <Masthead/>
  <div class="workspace">
    <aside><FarmForm/><ShareButton/></aside>
    <main class="stack">
      <LinkNotice/>
      <div class="overview">
        <VerdictCard/>
        <TrialMap/>
      </div>
      <Sections/>
    </main>
  </div>
  <footer class="colophon muted">
    "Every variety, site and yield here is made up, so please don't order seed by it."
  </footer>
  <EvidenceDialog/>
  <toasts.ToastList/>
  <tooltips.Tooltips/>
}
