// Sends a farm to someone else as a link, and says when the farm shown isn't the family's own.
import browser { window }
import icons { Icon }
import widgets/toasts
import ../finder

pub view ShareButton() {
  action copy_link() {
    skip if running

    if await Clipboard.write("{window.origin}{finder.link_to(finder.chosen)}") {
      toasts.show("Copied a link to this farm, with its filters and finalists.", kind: :success)
    } else {
      toasts.show("This browser wouldn't copy the link.", kind: :error)
    }
  }

  <button class="ghost share" on.click={copy_link()}>
    <Icon name={icons.link}/>"Copy a link to this farm"
  </button>
}

fn save_as_mine() {
  if not finder.keep_visited_farm() {
    toasts.show("This browser wouldn't save the farm, so keep its link.", kind: :error)
  }
}

pub view FarmNotice() {
  if finder.is_visiting {
    <div class="panel notice">
      <p>"This farm came from a link. Your own hasn't been changed."</p>
      <button class="small" on.click={save_as_mine()}>"Save it as mine"</button>
      <button class="small" on.click={finder.go_home()}>"Back to mine"</button>
    </div>
  } else if finder.is_link_broken {
    <div class="panel notice">
      <p>"That link couldn't be read, so this isn't the farm that was sent."</p>
      <button class="small" on.click={finder.go_home()}>"Dismiss"</button>
    </div>
  } else if finder.is_saved_unreadable {
    <div class="panel notice">
      <p>"Your saved farm couldn't be read, so this is an example. Please describe yours again."</p>
    </div>
  }
}
