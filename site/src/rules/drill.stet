// A finished drill, and how far it missed.
import json { Json }
import ./anatomy { Place }
import ./look { Look }
import ./sketch { Sketch }

pub const round_count = 6

pub type Rounds = List<Sketch> where it.size == round_count

pub data Drill { place: Place, look: Look, rounds: Rounds }
pub Drill is Json

// The drilled bone's errors added up, in half steps, with the size taken out and ignoring sign.
pub fn Drill.total_slip(self) -> Int {
  // A bone that's too long never makes up for one that's too short.
  claim (result == 0) == @rounds.all(round => round.marks().slips[Int(@place)] == 0)

  @rounds.sum(round => round.marks().slip(@place).abs())
}

// Their mean.
pub fn Drill.miss(self) -> F64 { F64(@total_slip()) / F64(round_count) }
