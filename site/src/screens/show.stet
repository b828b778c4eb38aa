// The dance that the player has to remember.
import ../art/theater { Marionette, Theater }
import ../game
import ../motion/pose
import ../rules/anatomy { Figure, Place }

const tips: List<Text> = [
  "Measure in skulls. How many make the neck?",
  "Look at the gap under the belly. Is it tall, or wide?",
  "Which end stands higher, the hips or the shoulders?",
  "Find the knee. Is it halfway down the leg?",
  "Would the tail reach the floor?",
]

pub view Show() {
  live original = game.beast.deal.original()

  <div class="panels solo">
    <div class="stack">
      <Theater is_opening role="img" aria-label="The original: {describe(@original)}">
        <Marionette
          pose={pose.strike(pose.lengths_of(@original), game.posture)}
          looks={game.beast.looks}
          camera={game.staged.camera}
        />
      </Theater>
      <div class="fuse" role="timer" aria-label="{game.seconds_left.ceil().to_fixed(0)} s left">
        <div style.width="{100.0 * game.seconds_left / game.look.seconds}%"></div>
      </div>
      <hgroup class="billing">
        <h2>"The {game.beast.name}"</h2>
        <p>{tips[game.beast.number % tips.size]}</p>
      </hgroup>
    </div>
  </div>
}

// Someone who can't see a puppet is told its lengths.
pub fn describe(figure: Figure) -> Text {
  lengths = pose.lengths_of(figure)
  Place.all
    .map(place => "{place.label.lower_ascii()} {lengths[Int(place)].to_fixed(0)} mm")
    .join(", ")
}
