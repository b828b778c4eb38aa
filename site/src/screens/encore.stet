// What's offered at the end of a round, apart from the next animal.
import browser
import icons { Icon }
import widgets/toasts
import ../game
import ../records
import ./playbill { LookChooser }

pub view Encore() {
  <footer class="row encore">
    <span>"Next time:"</span>
    <LookChooser/>
    if records.was_repeat and records.book.has(game.beast.number) {
      <p class="muted">
        "You've restrung this animal before, so your sketchbook keeps your first try."
      </p>
    }
    <button class="end" on.click={copy_link()}>
      <Icon name={icons.link}/>"Copy a link to this animal"
    </button>
  </footer>
}

action copy_link() {
  skip if running

  link = "{window.location.origin}{window.location.pathname}?animal={game.beast.number}"
  if await Clipboard.write(link) {
    toasts.show("Copied. Whoever opens it gets the same animal and the same heap.", kind: :success)
  } else {
    toasts.show("This browser wouldn't copy it. The link is {link}", kind: :error, duration: 0s)
  }
}
