// The heap on the theater's floor, from which bones are picked.
import ../art/bones { placement }
import ../art/loose { Grip, LooseBone, Sawdust }
import ../art/theater { Theater }
import ../bench
import ../game
import ../gestures
import ../motion/pile { Piece }

pub view HeapPanel() {
  <div
    role="presentation"
    on.pointerdown={gestures.press_backdrop(event)}
    on.mousedown={gestures.press_mouse_button(event)}
    on.click={gestures.click(none, event)}
    on.touchend={gestures.end_touch(event)}
  >
    <Theater id="heap" role="group" aria-label="The heap" tabindex="-1" autofocus>
      <Sawdust staged={game.staged}/>
      <g transform={game.staged.floor_camera().svg()}>
        for order, piece in game.staged.pile.pieces if bench.strung.place_of(piece.id) is none {
          <HeapPiece piece={piece} order={order}/>
        }
      </g>
    </Theater>
  </div>
}

// Any bone can be clicked, but the Tab key stops only at those that fit the current place. A bone
// is tried when the pointer moves over it, and not when it appears under one that's resting.
view HeapPiece(piece: Piece, order: Int) {
  live bone = bench.strung.bones[piece.id]
  live fits = bench.strung.fits(piece.id, bench.current)

  <g
    class="piece"
    class.fits={@fits}
    class.tried={gestures.trial is some((id, _)) and id == piece.id}
    class.lifted={gestures.held == piece.id}
    role="button"
    tabindex={if @fits { 0 } else { -1 }}
    aria-label={bench.name_of(@bone)}
    data-order={order}
    transform={placement(piece.rod)}
    on.pointerdown={gestures.press_heap(piece.id, event)}
    on.click={gestures.click(piece.id, event)}
    on.keydown.enter.prevent={gestures.pick(piece.id)}
    on.keydown.space.prevent={gestures.pick(piece.id)}
    on.pointermove={gestures.hover(event)}
    on.pointerleave={gestures.look_away()}
    on.focus={gestures.focus(piece.id)}
    on.blur={gestures.look_away()}
  >
    <Grip shape={@bone.shape} length={piece.rod.length}/>
    <LooseBone bone={@bone} looks={game.beast.looks}/>
  </g>
}
