// Going into a drill, and coming out of one.
import icons { Icon }
import widgets/dialog
import ../game { Work }
import ../rules/anatomy { Place }

// Starts a drill of this bone, or else goes back to ordinary rounds. It returns false if the player
// would rather keep what they're in the middle of.
pub fn switch_to(drilled: Place?) -> Bool {
  if game.unsaved_work() is some(work) {
    is_sure = await dialog.confirm(
      "Abandon this {work.name}?",
      detail: consequence(work),
      accept: "Abandon it",
      is_destructive: true,
    )

    if not is_sure { return false }
  }

  game.set_drill(drilled)
  true
}

table consequence(abandoned: Work) -> Str {
  :correction      => "Your sketchbook stays as it is."
  :round or :drill => "Nothing from it will be saved."
}

pub view StopButton() {
  <button class="ghost stop" disabled={game.is_performing} on.click={_ = await switch_to(none)}>
    <Icon name={icons.circle_stop}/>"Stop the drill"
  </button>
}
