import icons { Icon }
import widgets/toasts
import ../../../src/entries { Entry }
import ../../../src/specimens

pub view PinButton(entry: Entry, ...button) {
  live is_pinned = entry.status is :pinned
  live verb = if @is_pinned { "Unpin" } else { "Pin" }

  fn toggle() {
    (number, wanted) = (entry.number, not @is_pinned)
    await Server.specimens.set_pinned(number, wanted)
    if wanted { offer_undo(number) }
  }

  <button aria-label="{@verb} No. {entry.number}" on.click={await toggle()} ...>
    <Icon name={if @is_pinned { icons.pin_off } else { icons.pin }}/>
    {@verb}
  </button>
}

// This is outside the view, since a spare's card goes as soon as it's pinned.
action offer_undo(number: Int) {
  overlap if running

  if await toasts.show_with_button("No. {number} is pinned, so it stays.", "Undo", kind: :success) {
    await Server.specimens.set_pinned(number, false)
  }
}
