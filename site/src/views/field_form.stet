// The part of the farm's form that adds, chooses, renames and removes its fields.
import icons { Icon }
import widgets/dialog
import ../choices { most_fields }
import ../field { Field, longest_name, most_hectares, read_area, read_name }
import ../state/edits
import ../state/finder
import ./entry { Entry, refuse }

pub view AddField() {
  if finder.chosen.fields.size < most_fields {
    <button class="small" on.click={edits.add_field()}>
      <Icon name={icons.plus}/>"Add a field"
    </button>
  } else {
    <small class="muted">"{most_fields} fields is the most."</small>
  }
}

pub view FieldPicker() {
  <div class="fields" role="group" aria-label="Your fields">
    for field in finder.chosen.fields {
      <button
        aria-pressed={field.id == finder.chosen_field.id}
        on.click={finder.choose_field(field.id)}
      >
        <span>{field.name}</span>
      </button>
    }
  </div>
}

action ask_and_remove(id: Int) {
  skip if running

  // If another tab renames the field while the question is open, the yes was about another name.
  var agreed: Text? = none
  while finder.newest_field(id) is some(field) and field.name != agreed {
    is_sure = await dialog.confirm(
      "Remove {field.name}?",
      detail: "Its area, soil and sowing time would go, and there's no undo.",
      accept: "Remove it",
      is_destructive: true,
    )
    if not is_sure { return }
    agreed = field.name
  }

  edits.remove_field(id)
}

fn rename(id: Int, typed: Str) {
  name =
    read_name(typed) else return refuse("A field's name must have 1 to {longest_name} characters.")
  edits.change_field(id, :name(name))
}

fn resize(id: Int, typed: Str) {
  area = read_area(typed)
    else return refuse("A field's area must be 1 to {most_hectares} whole hectares.")
  edits.change_field(id, :area(area))
}

pub view FieldDetails() {
  live field = finder.chosen_field

  <div class="details" tabindex="-1">
    // The key drops half-typed text if another tab removes the field, so the next can't get it.
    <NameAndArea field={@field} key={@field.id}/>
    if finder.has_several_fields {
      <button
        class="ghost icon"
        aria-label="Remove {@field.name}"
        on.click={ask_and_remove(@field.id)}
      >
        <Icon name={icons.trash_2}/>
      </button>
    }
  </div>
}

view NameAndArea(field: Field) {
  <Entry label="Field name" text={field.name} on.entry={rename(field.id, value)}/>
  <Entry
    label="Hectares"
    text="{field.area}"
    inputmode="numeric"
    on.entry={resize(field.id, value)}
  />
}
