// A xylophone that plays along with the dance, and clatters when the bones fall.
import browser
import ./game
import ./motion/dance

// The notes are in semitones above G4, two to a beat.
const tune: List<Int> = [
  3, 0, 2, 3, 0, 0, 2, 3, 5, 2, 3, 5, 2, 2, 3, 5,
  7, 3, 5, 7, 8, 7, 5, 3, 2, -1, 2, 5, 3, 0, -5, 0,
]

const bass: List<Int> = [
  -12, -17, -12, -17, -10, -17, -10, -17, -12, -17, -19, -16, -17, -17, -12, -17,
]

pub var is_on = false

// A browser allows sound only after a click, so this is made when it's first switched on.
var audio: AudioContext? = none

live half_beat = (game.seconds * dance.beats_per_second * 2.0).to_int_clamped(0)

pub fn toggle() {
  @is_on = not @is_on
  if @audio is none and window.supports("AudioContext") { @audio = AudioContext() }
}

task accompany {
  run while @is_on and not game.is_paused and not game.is_at_bench
  restart on @half_beat

  if game.phase == :collapsing {
    for _ in 0..5 {
      strike(Random.below(30), delay: F64(Random.below(250)) / 1000.0)
    }
  } else {
    strike(tune[@half_beat % tune.size], delay: 0.0)
    if @half_beat % 2 == 0 { strike(bass[@half_beat / 2 % bass.size], delay: 0.0) }
  }
}

fn strike(semitones: Int, delay: F64) {
  context = @audio else return
  start = context.current_time + delay
  tone = OscillatorNode(context, frequency: 392.0 * (F64(semitones) / 12.0).exp2(), type: :triangle)
  volume = GainNode(context)
  volume.gain.set_value_at_time(0.12, start)
  volume.gain.exponential_ramp_to_value_at_time(0.001, start + 0.22)
  tone.connect(volume)
  volume.connect(context.destination)
  tone.start(start)
  tone.stop(start + 0.22)
}
