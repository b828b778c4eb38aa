// What the player's rounds are part of.
import ./anatomy { Place }
import ./drill { Drill }
import ./practice { Practice }

// A drill is over, and saved, as soon as its sixth puppet is finished. The player stays in it for
// that puppet's comparison, any corrections and the summary, but has no drill to stop or to lose.
pub type Course = single_rounds | mid_drill(Practice) | after_drill(Drill)

pub fn Course.drilled_place(self) -> Place? {
  match self {
    :single_rounds => none
    :mid_drill(practice) => practice.place
    :after_drill(finished) => finished.place
  }
}

// How many of a drill's puppets have been finished.
pub fn Course.puppets_done(self) -> Int {
  match self {
    :single_rounds => 0
    :mid_drill(practice) => practice.done.size
    :after_drill(finished) => finished.rounds.size
  }
}
