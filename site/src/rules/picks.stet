// The game's one secret, which is the true bone of each ladder. It has a module to itself so that
// Picks.at is the only way to read it, and a claim in app.stet says who may call that.
import ./anatomy { place_count }

// Which of a ladder's inner rungs is the true one, counted from the middle.
pub type Pick = Int where -1 <= it <= 1

pub type Picks { rungs: [Pick; place_count] }

pub fn Picks.new(rungs: [Pick; place_count]) -> Picks { Picks { rungs } }

pub fn Picks.at(self, ladder: Int) -> Pick { @rungs[ladder] }
