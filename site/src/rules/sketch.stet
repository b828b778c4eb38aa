// One finished round, as a sketchbook or a drill keeps it.
import json { Json }
import ./anatomy { Figure }
import ./animal { Number }
import ./lean { Verdict }
import ./score { Score }

// The original's lengths are saved too, so a sketch stays true if animals are ever invented anew.
pub data Sketch { key number: Number, original: Figure, rebuilt: Figure }
pub Sketch is Json

pub fn Sketch.marks(self) -> Score { score.compare(@original, @rebuilt) }
pub fn Sketch.features(self) -> List<lean.Feature> { lean.features(@original, @marks()) }

pub fn Sketch.verdict(self) -> Verdict {
  claim result == lean.verdict_on(@original, @rebuilt)

  lean.judge(@features()).verdict
}
