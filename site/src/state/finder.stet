// What the page is showing: the farm, this tab's chosen field, and the figures for that field.
import storage
import ../field { Field }
import ../report { Report }
import ./saves
import ./trial_data

// Each tab has its own chosen field, so that one can't turn another's form to a different field.
live chosen_id = storage.slot("field", Int(0), area: :session, shows_notice: false)

pub live chosen = saves.choices
pub live chosen_field = @chosen.field(@chosen_id.value) else @chosen.fields[0]
pub live has_several_fields = @chosen.fields.size > 1

pub live conditions = @chosen.conditions_on(@chosen_field)
pub live report = Report(trial_data.archive, trial_data.dry_years, @chosen, @chosen_field)

pub fn choose_field(id: Int) { @chosen_id.set(id) }

// This sees what another tab has saved, even if this one hasn't yet heard of it.
pub fn newest_field(id: Int) -> Field? {
  saves.catch_up()
  @chosen.field(id)
}
