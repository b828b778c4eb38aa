// Going into a drill, and coming out of one.
import ../bench
import ../game
import ../rules/anatomy { Place }

pub fn begin(place: Place) {
  game.set_drill(place)
  bench.clear()
}

pub fn leave() {
  game.set_drill(none)
  bench.clear()
}
