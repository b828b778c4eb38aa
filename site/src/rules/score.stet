// Compares a rebuilt skeleton with the original, and separates its size from its proportions.
//
// The size is the median of the eight bones' errors. Unlike the mean, that isn't moved by one wild
// bone, so the bones that are right aren't blamed for it. What's left of each error is its slip.
// A median of eight can fall between two steps, so sizes and slips are counted in half steps.
import ./anatomy { Figure, Place, place_count }

const points_per_half_step = 3

pub data Score { size: Int, slips: [Int; place_count] }

pub fn compare(original: Figure, rebuilt: Figure) -> Score {
  claim result.size == twice_median(errors_between(original, rebuilt))

  // It's a median, so no more than half of the bones are called too long, or too short.
  claim result.slips.count(slip => slip > 0) <= 4 and result.slips.count(slip => slip < 0) <= 4

  // Size and slip together account for each bone's error exactly.
  claim every at in 0..place_count {
    result.size + result.slips[at] == 2 * (rebuilt[at] - original[at])
  }

  errors = errors_between(original, rebuilt)
  size = twice_median(errors)
  var slips = [0; place_count]
  for at in 0..place_count { slips[at] = 2 * errors[at] - size }
  Score { size, slips }
}

fn errors_between(original: Figure, rebuilt: Figure) -> [Int; place_count] {
  claim every at in 0..place_count { result[at] == rebuilt[at] - original[at] }

  var errors = [0; place_count]
  for at in 0..place_count { errors[at] = rebuilt[at] - original[at] }
  errors
}

fn twice_median(errors: [Int; place_count]) -> Int { ranked(errors, 4) + ranked(errors, 5) }

// The error that would have this rank, counting from 1, if they were sorted.
fn ranked(errors: [Int; place_count], rank: Int) -> Int {
  require 1 <= rank <= place_count
  claim errors.count(error => error < result) < rank <= errors.count(error => error <= result)

  errors.sorted()[rank - 1]
}

// The mark for proportion, out of 100. The size plays no part in it.
pub fn Score.points(self) -> Int {
  claim 0 <= result <= 100
  claim (result == 100) == @slips.all(slip => slip == 0)

  // A whole step costs 6 points, and a slip is in half steps.
  claim 2 * (100 - result) == min(200, 6 * @slips.sum(slip => slip.abs()))

  max(0, 100 - points_per_half_step * @slips.sum(slip => slip.abs()))
}

pub fn Score.slip(self, place: Place) -> Int { @slips[Int(place)] }

// Making every bone longer or shorter alike changes the size by just that much, and nothing else.
pub proof fn size_is_separate(original: Figure, rebuilt: Figure, scaled: Figure, steps: Int) {
  require every at in 0..place_count { scaled[at] == rebuilt[at] + steps }
  claim compare(original, scaled).size == compare(original, rebuilt).size + 2 * steps
  claim compare(original, scaled).slips == compare(original, rebuilt).slips

  spec (errors, shifted) = (errors_between(original, rebuilt), errors_between(original, scaled))
  ranks_shift_together(errors, shifted, steps, 4)
  ranks_shift_together(errors, shifted, steps, 5)
}

proof fn ranks_shift_together(
  errors: [Int; place_count],
  shifted: [Int; place_count],
  steps: Int,
  rank: Int,
) {
  require 1 <= rank <= place_count
  require every at in 0..place_count { shifted[at] == errors[at] + steps }
  claim ranked(shifted, rank) == ranked(errors, rank) + steps
}

// The size favors neither large nor small, so swapping the two skeletons only changes its sign.
pub proof fn size_is_even_handed(original: Figure, rebuilt: Figure) {
  claim compare(rebuilt, original).size == -compare(original, rebuilt).size

  spec (errors, mirrored) = (errors_between(original, rebuilt), errors_between(rebuilt, original))
  ranks_mirror(errors, mirrored, 4)
  ranks_mirror(errors, mirrored, 5)
}

proof fn ranks_mirror(errors: [Int; place_count], mirrored: [Int; place_count], rank: Int) {
  require rank == 4 or rank == 5
  require every at in 0..place_count { mirrored[at] == -errors[at] }
  claim ranked(mirrored, place_count + 1 - rank) == -ranked(errors, rank)
}

// Full marks go to the original at any size, and to nothing else.
pub proof fn full_marks_mean_the_same_shape(original: Figure, rebuilt: Figure) {
  claim (compare(original, rebuilt).points() == 100)
    == (every at in 0..place_count { rebuilt[at] - original[at] == rebuilt[0] - original[0] })
}

// When most of the bones are right, those that are right get no blame for the rest.
pub proof fn right_bones_are_not_blamed(original: Figure, rebuilt: Figure, place: Place) {
  require Place.all.count(each => rebuilt[Int(each)] == original[Int(each)]) >= 5
  require rebuilt[Int(place)] == original[Int(place)]
  claim compare(original, rebuilt).size == 0 and compare(original, rebuilt).slip(place) == 0
}
