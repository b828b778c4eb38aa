// The dance that the player has to remember, and the collapse that ends it.
import ../art/bones { Puppet, placement }
import ../art/loose { LooseBone, Sawdust }
import ../art/theater { Marionette, Strings, Theater }
import ../game
import ../motion/collapse
import ../motion/pose { Pose }
import ../motion/staging
import ../rules/anatomy { Figure, Place }

const tips: List<Text> = [
  "Measure in skulls. How many make the neck?",
  "Look at the gap under the belly. Is it tall, or wide?",
  "Which end stands higher, the hips or the shoulders?",
  "Find the knee. Is it halfway down the leg?",
  "Would the tail reach the floor?",
]

pub view Show() {
  live original = game.beast.deal.original()
  live lengths = pose.lengths_of(@original)
  live is_dancing = game.phase == :watching
  live seconds_left = if @is_dancing { game.seconds_left } else { 0.0 }

  <div class="panels solo" tabindex="-1" autofocus>
    <div class="stack">
      <Theater is_opening role="img" aria-label="The original: {describe(@original)}">
        if @is_dancing {
          <Marionette
            pose={pose.strike(@lengths, game.posture)}
            looks={game.beast.looks}
            camera={game.staged.dance_camera()}
          />
        } else {
          <Collapse standing={pose.strike(@lengths, game.last_posture)}/>
        }
      </Theater>
      <div class="fuse" role="timer" aria-label="{@seconds_left.ceil().to_fixed(0)} s left">
        <div style.width="{100.0 * @seconds_left / game.look.seconds}%"></div>
      </div>
      <hgroup class="billing">
        <h2>"The {game.beast.name}"</h2>
        <p>
          if @is_dancing {
            {tips[game.beast.number % tips.size]}
          } else {
            "Oh dear. And there goes the box of spares."
          }
        </p>
      </hgroup>
    </div>
  </div>
}

// The fallen puppet is lost in the dust, and then the whole heap rains down alike. If its own bones
// went straight to their places, a player could follow them with their eyes.
view Collapse(standing: Pose) {
  <g class="cut"><Strings pose={standing} camera={game.staged.dance_camera()}/></g>
  <g class="falling" transform={game.staged.dance_camera().svg()}>
    <Puppet pose={collapse.fallen(standing, game.seconds)} looks={game.beast.looks}/>
  </g>
  <g class="rising"><Sawdust staged={game.staged}/></g>
  <Downpour/>
  for puff in 0..9 {
    <circle class="dust" cx={64 * puff + 64} cy={staging.floor - F64(puff % 3) * 14.0} r="70"/>
  }
}

// The bones all start to fall within this many milliseconds, however many there are.
const downpour_ms = 1120

view Downpour() {
  live heap = game.beast.deal.heap()

  <g transform={game.staged.floor_camera().svg()}>
    for order, piece in game.staged.pile.pieces {
      <g class="raining" style.animation-delay="{800 + downpour_ms * order / @heap.size}ms">
        <g transform={placement(piece.rod)}>
          <LooseBone bone={@heap[piece.id]} looks={game.beast.looks}/>
        </g>
      </g>
    }
  </g>
}

// Someone who can't see a puppet is told its lengths.
pub fn describe(figure: Figure) -> Text {
  lengths = pose.lengths_of(figure)
  Place.all
    .map(place => "{place.label.lower_ascii()} {lengths[Int(place)].to_fixed(0)} mm")
    .join(", ")
}
