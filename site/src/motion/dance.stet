// The dance, as the angle of each joint at each moment. It knows nothing of any bone's length, so
// two puppets that are given the same posture are doing exactly the same step.
import math { pi }
import random

pub const beats_per_second = 2.0
const beats_per_move = 4.0

// `swing` brings a leg forward, and `bend` folds its middle joint. Both are in degrees.
pub data Leg { swing: F64 = 0.0, bend: F64 = 0.0 }
pub Leg is vector

// Each angle is in degrees from standing still, and a positive one lifts that part.
pub data Posture {
  hop: F64 = 0.0,
  slide: F64 = 0.0,
  chest: F64 = 0.0,
  neck: F64 = 0.0,
  head: F64 = 0.0,
  jaw: F64 = 0.0,
  tail: F64 = 0.0,
  tail_wave: F64 = 0.0,
  near_front: Leg = Leg {},
  far_front: Leg = Leg {},
  near_hind: Leg = Leg {},
  far_hind: Leg = Leg {},
}

pub Posture is vector

pub type Move = trot | pronk | cancan | shuffle | buck | howl

pub type Routine = List<Move> where it.size >= 1

// A routine opens with a trot, which shows the animal plainly, and goes on to three other moves.
pub fn routine(seed: Int) -> Routine {
  var rng = random.stream(seed, 1)
  [Move.trot] + rng.sample(Move.all[1..], 3)
}

// The routine repeats, and each move melts into the next during its last beat.
pub fn posture_at(moves: Routine, seconds: F64) -> Posture {
  beat = seconds * beats_per_second
  index = (beat / beats_per_move).floor().to_int_clamped(0, 1_000_000_000)
  (current, next) = (moves[index % moves.size], moves[(index + 1) % moves.size])
  blend = ease(beat.floor_mod(beats_per_move) - (beats_per_move - 1.0))
  perform(current, beat) * (1.0 - blend) + perform(next, beat) * blend
}

// Goes smoothly from 0 to 1 as its argument does.
pub fn ease(fraction: F64) -> F64 {
  x = fraction.clamp(0.0, 1.0)
  x * x * (3.0 - 2.0 * x)
}

fn perform(move: Move, beat: F64) -> Posture {
  steps = match move {
    :trot => trot(beat)
    :pronk => pronk(beat)
    :cancan => cancan(beat)
    :shuffle => shuffle(beat)
    :buck => buck(beat)
    :howl => howl(beat)
  }

  steps + Posture {
    tail: 10.0 * sway(beat - 0.3),
    tail_wave: sway(beat - 0.8),
    jaw: 9.0 * bounce(2.0 * beat),
  }
}

// Swings from 1 to -1 and back in two beats.
fn sway(beat: F64) -> F64 { (beat * pi).cos() }

// Rises from 0 to 1 and lands again on each beat.
fn bounce(beat: F64) -> F64 { (beat * pi).sin().abs() }

// Rises and falls on every other beat, and rests in between.
fn lift(beat: F64) -> F64 { max(0.0, (beat * pi).sin()) }

fn stride(beat: F64) -> Leg {
  Leg { swing: -20.0 * sway(beat) + 26.0 * lift(beat), bend: 70.0 * lift(beat) }
}

fn trot(beat: F64) -> Posture {
  Posture {
    hop: 7.0 * bounce(beat),
    neck: 6.0 * sway(2.0 * beat),
    head: -6.0 * sway(2.0 * beat - 0.4),
    near_front: stride(beat),
    far_front: stride(beat + 1.0),
    near_hind: stride(beat + 1.0) * 0.7,
    far_hind: stride(beat) * 0.7,
  }
}

fn pronk(beat: F64) -> Posture {
  (air, crouch) = (lift(beat), lift(beat + 1.0))
  front = Leg { swing: 40.0 * air - 22.0 * crouch, bend: -44.0 * crouch }
  hind = Leg { swing: -48.0 * air + 24.0 * crouch, bend: 46.0 * crouch - 24.0 * air }
  Posture {
    hop: 44.0 * air,
    neck: 12.0 * air - 16.0 * crouch,
    head: 10.0 * crouch,
    tail: 16.0 * crouch,
    near_front: front,
    far_front: front + Leg { swing: 14.0 * air },
    near_hind: hind,
    far_hind: hind - Leg { swing: 14.0 * air },
  }
}

fn cancan(beat: F64) -> Posture {
  Posture {
    hop: 8.0 * bounce(beat),
    chest: 24.0 + 3.0 * bounce(beat),
    neck: 4.0,
    head: 10.0 * sway(beat),
    near_front: kick(beat),
    far_front: kick(beat + 1.0),
    near_hind: stride(beat + 1.0) * 0.45,
    far_hind: stride(beat) * 0.45,
  }
}

fn kick(beat: F64) -> Leg {
  Leg { swing: 66.0 + 46.0 * lift(beat), bend: 90.0 * (1.0 - lift(beat)) }
}

fn shuffle(beat: F64) -> Posture {
  planted = Leg { swing: -16.0 * sway(beat / 2.0) }
  Posture {
    slide: 26.0 * sway(beat / 2.0),
    neck: -10.0 + 18.0 * sway(beat),
    head: 6.0 - 12.0 * sway(beat),
    near_front: planted + stride(2.0 * beat) * 0.5,
    far_front: planted + stride(2.0 * beat + 1.0) * 0.5,
    near_hind: planted + stride(2.0 * beat + 1.0) * 0.4,
    far_hind: planted + stride(2.0 * beat) * 0.4,
  }
}

fn buck(beat: F64) -> Posture {
  air = lift(beat)
  Posture {
    hop: 6.0 * air,
    chest: -16.0 * air,
    neck: -24.0 * air,
    head: 8.0 * air,
    tail: 14.0 * air,
    near_front: Leg { swing: 10.0 * air },
    far_front: stride(beat + 1.0) * 0.7,
    near_hind: Leg { swing: -78.0 * air, bend: -30.0 * air },
    far_hind: Leg { swing: -50.0 * air, bend: 10.0 * air },
  }
}

fn howl(beat: F64) -> Posture {
  cry = bounce(beat / 4.0)
  sitting = Leg { swing: 34.0 * cry, bend: 66.0 * cry }
  Posture {
    chest: 11.0 * cry,
    neck: 20.0 * cry,
    head: 44.0 * cry,
    jaw: 22.0 * cry,
    near_front: Leg { swing: 62.0 * bounce(beat), bend: 84.0 * bounce(beat) },
    near_hind: sitting,
    far_hind: sitting + Leg { swing: 8.0 },
  }
}
