// The heap on the theater's floor, from which bones are picked.
import ../art/bones { placement }
import ../art/loose { Grip, LooseBone, Sawdust }
import ../art/theater { Theater }
import ../bench
import ../game
import ../motion/pile { Piece }

pub view HeapPanel() {
  <Theater id="heap" role="group" aria-label="The heap" tabindex="-1" autofocus>
    <Sawdust staged={game.staged}/>
    <g transform={game.staged.floor_camera().svg()}>
      for piece in game.staged.pile.pieces if bench.strung.place_of(piece.id) is none {
        <HeapPiece piece={piece}/>
      }
    </g>
  </Theater>
}

// Any bone can be clicked, but the Tab key stops only at those that fit the current place. A bone
// is tried when the pointer moves over it, and not when it appears under one that's resting.
view HeapPiece(piece: Piece) {
  live bone = bench.strung.bones[piece.id]
  live fits = bench.strung.fits(piece.id, bench.current)

  <g
    class="piece"
    class.fits={@fits}
    class.lifted={bench.held == piece.id}
    role="button"
    tabindex={if @fits { 0 } else { -1 }}
    aria-label={bench.name_of(@bone)}
    transform={placement(piece.rod)}
    on.pointerdown={bench.press_in_heap(piece.id, event)}
    on.click={bench.click(piece.id)}
    on.keydown.enter.prevent={bench.pick(piece.id)}
    on.keydown.space.prevent={bench.pick(piece.id)}
    on.pointermove={if not event.touch { bench.point_at(piece.id) }}
    on.pointerleave={bench.point_at(none)}
    on.focus={bench.point_at(piece.id)}
    on.blur={bench.point_at(none)}
  >
    <Grip shape={@bone.shape} length={piece.rod.length}/>
    <LooseBone bone={@bone} looks={game.beast.looks}/>
  </g>
}
