// Drums for the tests of the search for a bend, at a rate that a sketch keeps.

import ../sound/hit { Bend, Hit, Resonator }
import ../sound/voice { Voice }
import ./leftover { subtract }
import ./pursuit { Options, pursue }
import ./recording { Recording }
import ./selection { Selection }

pub const rate = 4000

pub const partials = [
  Resonator { frequency: 80.0, ring: 0.8, amplitude: 0.5, phase: 1.0 },
  Resonator { frequency: 127.0, ring: 0.5, amplitude: 0.25, phase: -2.0 },
]

// Returns 0.3 s of the partials, under a bend and a fade.
pub fn drum(take bend: Bend?, fade: Size? = none) -> List<F32> {
  hit = Hit { sample_rate: rate, onset: 0, resonators: partials, attack: [], end: 1200, fade, bend }
  var voice = Voice(hit), samples = List.filled(1200, F32(0))
  voice.strike()
  voice.fill(edit samples)
  samples
}

pub fn plain_fall(depth: F64, time: F64) -> Bend { Bend { time, depths: [depth] } }

// Returns what steady resonators make of a drum, and the error after each.
pub fn analyzed(samples: [F32]) -> (Hit, List<F64>) {
  recording = Recording(samples, rate, 40)
  var chosen = Selection(recording, 16), attack = copy samples
  pursue(edit chosen, recording, Options {})
  subtract(edit attack, chosen.resonators(), rate)
  (Hit { sample_rate: rate, onset: 0, resonators: chosen.resonators(), attack }, chosen.errors)
}
