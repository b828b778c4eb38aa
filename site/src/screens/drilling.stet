// Going into a drill, and coming out of one.
import icons { Icon }
import widgets/dialog
import ../bench
import ../game
import ../rules/anatomy { Place }

// Starts a drill of this bone, or else goes back to ordinary rounds. It returns false if the player
// would rather keep what they're in the middle of.
pub fn switch_to(drilled: Place?) -> Bool {
  if bench.has_unsaved_work() {
    // A correction comes after its round was saved, or its drill if that was the sixth puppet.
    (abandoned, detail) = if game.is_correcting() and not game.is_drilling {
      ("correction", "Your sketchbook stays as it is.")
    } else {
      (if game.drill is none { "round" } else { "drill" }, "Nothing from it will be saved.")
    }

    is_sure = await dialog.confirm(
      "Abandon this {abandoned}?",
      detail: detail,
      accept: "Abandon it",
      is_destructive: true,
    )

    if not is_sure { return false }
  }

  game.set_drill(drilled)
  bench.clear()
  true
}

pub view StopButton() {
  <button class="ghost stop" disabled={game.is_performing} on.click={_ = await switch_to(none)}>
    <Icon name={icons.circle_stop}/>"Stop the drill"
  </button>
}
