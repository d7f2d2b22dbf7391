// Moves one tone to the pitch and decay that fit best. A real drum's tones fall between the
// dictionary's, and without this each would take several resonators that beat against each other.

import math { pi }
import ../../sound/complex { Complex }
import ../../sound/tone { Mode, Tone }
import ./opening { Opening }

// Most tones settle in three or four steps. One that hasn't by now is only chasing noise.
const most_steps = 12

pub data Tuner {
  size: Size,    // The samples in the signal.
  fastest: F64,  // The range of decays that are allowed.
  slowest: F64,
  ridge: F64,      // The same penalty on loudness as the refit's.
  tolerance: F64,  // A step that promises to remove less energy than this isn't taken.
  opening: Opening = Opening {},
}

// The best weight for a tone, and the energy that it removes. A step of s in (-decay, angle) would
// remove about 2 Re(s slope) - curvature |s|^2 more.
data Trial { mode: Mode, gain: F64, slope: Complex, curvature: F64 }

// Returns a mode near `start` that best fits the residual with `start` added back. So a new tone
// starts with a weight of zero. It never moves onto a tone that is taken.
pub fn Tuner.tune(self, residual: [F64], start: Mode, is_taken: fn(Tone) -> Bool) -> Mode {
  var best = @trial(residual, start, start.tone), caution = 1.0
  for _ in 0..most_steps {
    from = best.mode.tone
    tone = @limit(@step(best, caution))
    moved = Complex { re: from.decay - tone.decay, im: tone.angle - from.angle }
    promise = 2.0 * (moved * best.slope).re - best.curvature * moved.size_squared()
    if not (promise > @tolerance) { break }

    caution *= 0.4
    if is_taken(tone) { continue }
    trial = @trial(residual, start, tone)
    if trial.gain > best.gain { (best, caution) = (trial, 1.0) }
  }

  best.mode
}

// Returns the nearest tone that is allowed.
pub fn Tuner.limit(self, tone: Tone) -> Tone {
  Tone { decay: tone.decay.clamp(@slowest, @fastest), angle: tone.angle.clamp(0.0, pi) }
}

// Whether two tones are so alike, with over 98% of their energy in common, that they count as one.
pub fn Tuner.are_alike(self, a: Tone, b: Tone) -> Bool {
  gap = Complex { re: a.decay - b.decay, im: a.angle - b.angle }
  gap.size_squared() < 0.06 * @width(a) * @width(b)
}

// How wide a tone's peak is in the spectrum, whether it's ended by its decay or by the signal.
fn Tuner.width(self, tone: Tone) -> F64 { max(tone.decay, 1.0 / F64(@size)) }

// A Gauss-Newton step, which is only trusted within the tone's own peak.
fn Tuner.step(self, trial: Trial, caution: F64) -> Tone {
  tone = trial.mode.tone
  full = trial.slope.conjugate() / trial.curvature
  goal = @limit(Tone { decay: tone.decay - full.re, angle: tone.angle + full.im })
  (decay, angle) = (goal.decay - tone.decay, goal.angle - tone.angle)
  share = caution * min(1.0, 0.7 * @width(tone) / decay.hypot(angle))
  Tone { decay: tone.decay + share * decay, angle: tone.angle + share * angle }
}

fn Tuner.trial(self, residual: [F64], start: Mode, tone: Tone) -> Trial {
  found = @opening.correlate(residual, tone) + @opening.correlate_mode(start, tone, @size)
  pole = tone.pole()
  envelope = @opening.power_sums(pole * pole.conjugate(), @size)
  square = @opening.power_sums(pole * pole, @size)

  total = (1.0 + @ridge) * envelope.plain.re
  weight = (found.plain.conjugate() * total - square.plain.conjugate() * found.plain)
    * (2.0 / (total * total - square.plain.size_squared()))

  unexplained = found.timed - (weight * square.timed + weight.conjugate() * envelope.timed) / 2.0
  power = weight.size_squared() / 2.0
  var slope = weight * unexplained
  slope.re -= @ridge * power * envelope.timed.re

  // This leaves out the tone's mirror image, which only matters near 0 Hz. The slope is exact, so
  // the steps still end in the right place.
  curvature = power * (envelope.twice_timed.re - envelope.timed.re * envelope.timed.re / total)
  Trial { mode: Mode { tone, weight }, gain: (weight * found.plain).re, slope, curvature }
}
