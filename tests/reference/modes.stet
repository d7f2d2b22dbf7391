// Converts between a caller's resonators and modes, which are measured in samples.

import math { tau }
import ../../sound/complex { polar }
import ../../sound/hit { Bend, Controls, Resonator, SampleRate, decay_of }
import ../../sound/tone { Mode, Tone }

const sixty_db = 6.907755278982137

pub fn mode_of(resonator: Resonator, rate: SampleRate) -> Mode {
  angle = tau * (resonator.frequency / F64(rate))
  tone = Tone { decay: decay_of(resonator.ring, rate), angle }
  Mode { tone, weight: polar(resonator.amplitude, resonator.phase) }
}

pub fn resonator_of(mode: Mode, rate: SampleRate) -> Resonator {
  Resonator {
    frequency: mode.tone.angle / tau * F64(rate),
    ring: sixty_db / (mode.tone.decay * F64(rate)),
    amplitude: mode.weight.re.hypot(mode.weight.im),
    phase: mode.weight.im.atan2(mode.weight.re),
  }
}

// Returns the resonator as the controls make it sound.
pub fn under(resonator: Resonator, controls: Controls) -> Resonator {
  // A huge pitch multiplies by infinity, which would make 0 Hz a NaN.
  frequency = if resonator.frequency == 0.0 {
    0.0
  } else {
    resonator.frequency * (controls.pitch / 12.0).exp2()
  }

  Resonator { ..resonator, frequency, ring: resonator.ring * controls.ring }
}

// Returns what a bend multiplies each frequency by at t seconds, and the integral of that.
pub fn bent_at(t: F64, bend: Bend?) -> (F64, F64) {
  given = bend else return (1.0, t)
  var stop = 0.0, multiplier = 1.0, w = t
  for at, depth in given.depths {
    stop = max(stop, given.time / F64(at + 1) * (depth.abs() / 1e-6).ln())
  }

  for at, depth in given.depths {
    time = given.time / F64(at + 1)
    if t < stop { multiplier += depth * (-t / time).exp() }
    w += depth * time * (1.0 - (-min(t, stop) / time).exp())
  }

  (multiplier, w)
}
