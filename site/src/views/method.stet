import ../comparison { tie_margin }
import ../ranking { fewest_to_rank }
import ../report { fewest_dry_trials }
import ../state/trial_data
import ../wording { joined, tonnes }

pub view Method() {
  <footer class="method">
    <div>
      <h3>"Only side by side"</h3>
      <p>
        "A gain counts only the trials where both wheats grew at the same site in the same year. It's in tonnes per hectare, and a gap of up to {tonnes(tie_margin)} is a tie."
      </p>
    </div>
    <div>
      <h3>"Only with enough trials"</h3>
      <p>
        "A rank takes {fewest_to_rank} shared trials. A figure for the driest years takes {fewest_dry_trials} shared trials from among {joined(trial_data.dry_years.map(year => "{year}"))}."
      </p>
    </div>
    <div>
      <h3>"All made up"</h3>
      <p>"Every variety, site and yield here is invented, so please don't order seed by it."</p>
    </div>
  </footer>
}
