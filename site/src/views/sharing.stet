// Sends a farm to someone else as a link, and says when the farm shown isn't the family's own.
import browser { window }
import icons { Icon }
import widgets/dialog
import widgets/toasts
import ../choices { Choices }
import ../state/edits
import ../state/finder
import ../state/saves
import ../wording { joined, sowing_date }

pub view ShareButton() {
  action copy_link() {
    skip if running

    // Without its random ids, the same farm always has the same link.
    link = saves.link_to(finder.chosen.with_ids_from(0))
    if await Clipboard.write("{window.origin}{link}") {
      toasts.show(
        "Copied a link to this farm, with its fields, filters, finalists and plan.",
        kind: :success,
      )
    } else {
      toasts.show("This browser wouldn't copy the link.", kind: :error)
    }
  }

  <button class="ghost share" on.click={copy_link()}>
    <Icon name={icons.link}/>"Copy a link to this farm"
  </button>
}

fn may_replace(own: Choices) -> Bool {
  described = own.fields.map(
    it => "{it.name} ({it.area} ha, {it.soil.label.lower_ascii()}, sown {sowing_date(it.sown)})"
  )
  await dialog.confirm(
    "Replace your saved farm?",
    detail: "Yours has {joined(described)}, with {own.rain} mm of rain, growing {own.current.label}. Its match, filters, finalists and plan would go too, and there's no undo.",
    accept: "Replace it",
    is_destructive: true,
  )
}

action save_as_mine() {
  skip if running

  // If another tab saves while the question is open, the yes was about a different farm.
  var agreed: Choices? = none
  while saves.choices_at_stake() is some(own) and own != agreed {
    if not await may_replace(own) { return }
    agreed = own
  }

  if not edits.keep_visited_farm() {
    toasts.show("This browser wouldn't save the farm, so keep its link.", kind: :error)
  }
}

pub view FarmNotice() {
  if saves.is_visiting {
    <div class="panel notice">
      <p>"This farm came from a link. Your own hasn't been changed."</p>
      <button class="small" on.click={save_as_mine()}>"Save it as mine"</button>
      <button class="small" on.click={saves.go_home()}>"Back to mine"</button>
    </div>
  } else if saves.is_link_broken {
    <div class="panel notice">
      <p>"That link couldn't be read, so this isn't the farm that was sent."</p>
      <button class="small" on.click={saves.go_home()}>"Dismiss"</button>
    </div>
  } else if saves.is_saved_unreadable {
    <div class="panel notice">
      <p>"Your saved farm couldn't be read, so this is an example. Please describe yours again."</p>
    </div>
  }
}
