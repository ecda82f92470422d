import icons { Icon }
import widgets/toasts
import ../../../src/entries { Entry }
import ../../../src/specimens

pub view PinButton(entry: Entry, ...button) {
  live is_pinned = entry.status is :pinned
  live verb = if @is_pinned { "Unpin" } else { "Pin" }

  fn toggle() {
    (number, wanted) = (entry.number, not @is_pinned)
    await Server.specimens.set_pinned(number, wanted)
    if wanted {
      toasts.show("No. {number} is pinned, and stays in the drawer.", kind: :success)
    }
  }

  <button aria-label="{@verb} No. {entry.number}" on.click={await toggle()} ...>
    <Icon name={if @is_pinned { icons.pin_off } else { icons.pin }}/>
    {@verb}
  </button>
}
