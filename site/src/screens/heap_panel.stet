// The heap on the theater's floor, from which bones are picked.
import ../art/bones { placement }
import ../art/loose { Grip, LooseBone, Sawdust }
import ../art/theater { Theater }
import ../bench
import ../game
import ../motion/pile { Piece }
import ../pointing

// The whole picture hears a press, since a touch on a thin bone may be sent to the backdrop.
pub view HeapPanel() {
  <div
    role="presentation"
    on.pointerdown={
      if not pointing.was_sent_to_a_bone(event.handle) { bench.press_in_heap(none, event) }
    }
    on.mousedown={event.prevent_default()}
    on.click={bench.click(none, event)}
    on.touchend={
      // If a click did follow, it would hang the bone that was beneath.
      if bench.end_touch() { event.prevent_default() }
    }
  >
    <Theater id="heap" role="group" aria-label="The heap" tabindex="-1" autofocus>
      <Sawdust staged={game.staged}/>
      <g transform={game.staged.floor_camera().svg()}>
        for order, piece in game.staged.pile.pieces if bench.strung.place_of(piece.id) is none {
          <HeapPiece piece={piece} order={order}/>
        }
      </g>
    </Theater>
  </div>
}

// Any bone can be clicked, but the Tab key stops only at those that fit the current place. A bone
// is tried when the pointer moves over it, and not when it appears under one that's resting.
view HeapPiece(piece: Piece, order: Int) {
  live bone = bench.strung.bones[piece.id]
  live fits = bench.strung.fits(piece.id, bench.current)

  <g
    class="piece"
    class.fits={@fits}
    class.tried={bench.trial is some((id, _)) and id == piece.id}
    class.lifted={bench.held == piece.id}
    role="button"
    tabindex={if @fits { 0 } else { -1 }}
    aria-label={bench.name_of(@bone)}
    data-order={order}
    transform={placement(piece.rod)}
    on.pointerdown={bench.press_in_heap(piece.id, event)}
    on.click={bench.click(piece.id, event)}
    on.keydown.enter.prevent={bench.pick(piece.id)}
    on.keydown.space.prevent={bench.pick(piece.id)}
    on.pointermove={bench.move_over_heap(event)}
    on.pointerleave={bench.point_at(none)}
    on.focus={bench.point_at(piece.id)}
    on.blur={bench.point_at(none)}
  >
    <Grip shape={@bone.shape} length={piece.rod.length}/>
    <LooseBone bone={@bone} looks={game.beast.looks}/>
  </g>
}
