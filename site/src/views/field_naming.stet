// What the page calls the chosen field. A farm's only field needs no naming.
import ../state/finder

pub live name: Text? = if finder.has_several_fields { finder.chosen_field.name } else { none }

// This ends a heading, as in "Head to head on Brook".
pub live on_field = if @name is some(name) { " on {name}" } else { "" }
