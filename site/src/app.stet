import widgets/dialog
import widgets/toasts
import widgets/tooltips
import ./views/evidence { EvidenceDialog }
import ./views/farm_form { FarmForm }
import ./views/masthead { Masthead }
import ./views/method { Method }
import ./views/sections { Sections }
import ./views/sharing { FarmNotice, ShareButton }
import ./views/trial_map { TrialMap }
import ./views/verdict_card { VerdictCard }

view Page() {
  <Masthead/>
  <div class="workspace">
    <aside><FarmForm/><ShareButton/></aside>
    <main class="stack">
      <FarmNotice/>
      <div class="overview">
        <VerdictCard/>
        <TrialMap/>
      </div>
      <Sections/>
      <Method/>
    </main>
  </div>
  <EvidenceDialog/>
  <dialog.ConfirmDialog/>
  <toasts.ToastList/>
  <tooltips.Tooltips/>
}
