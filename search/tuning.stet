// Moves one tone to the pitch and decay that fit best. A real drum's tones fall between the
// dictionary's, and without this each would take several resonators that beat against each other.

import math { pi }
import ../sound/complex { Complex }
import ../sound/tone { Tone }
import ./opening { Opening }
import ./products { Correlation }
import ./signal { Atom, Signal }

// Most tones settle in three or four steps. One that hasn't by now is only chasing noise.
const most_steps = 12

pub data Tuner {
  size: Size,    // The samples in the signal.
  fastest: F64,  // The range of decays that are allowed.
  slowest: F64,
  ridge: F64,      // The same penalty on loudness as the refit's.
  tolerance: F64,  // A step that promises to remove less energy than this isn't taken.
  opening: Opening = Opening {},
}

pub data Tuned { atom: Atom, weight: Complex }

// The best weight for a tone, and the energy that it removes. A step of s in (-decay, angle) would
// remove about 2 Re(s slope) - curvature |s|^2 more.
data Trial { tone: Tone, weight: Complex, gain: F64, slope: Complex, curvature: F64 }

// Returns a tone near `start` that best fits a residual, and its weight. `correlate` gives the
// residual's products with a tone, with the opening ignored as the tuner's is. It never moves onto
// a tone that is taken.
pub inline fn Tuner.tune(
  self,
  signal: Signal,
  start: Atom,
  correlate: fn(Atom) -> Correlation,
  is_taken: fn(Tone) -> Bool,
) -> Tuned {
  var atom = start, best = @trial(signal, start, correlate(start)), caution = 1.0
  for _ in 0..most_steps {
    tone = @limit(@step(best, caution))
    moved = Complex { re: best.tone.decay - tone.decay, im: tone.angle - best.tone.angle }
    promise = 2.0 * (moved * best.slope).re - best.curvature * moved.size_squared()
    if not (promise > @tolerance) { break }

    caution *= 0.4
    if is_taken(tone) { continue }
    candidate = signal.atom(tone)
    trial = @trial(signal, candidate, correlate(candidate))
    if trial.gain > best.gain { (atom, best, caution) = (candidate, trial, 1.0) }
  }

  Tuned { atom, weight: best.weight }
}

// Returns the nearest tone that is allowed.
pub fn Tuner.limit(self, tone: Tone) -> Tone {
  Tone { decay: tone.decay.clamp(@slowest, @fastest), angle: tone.angle.clamp(0.0, pi) }
}

// Whether two tones are so alike, with over 98% of their energy in common, that they count as one.
pub fn Tuner.are_alike(self, a: Tone, b: Tone) -> Bool {
  gap = Complex { re: a.decay - b.decay, im: a.angle - b.angle }
  gap.size_squared() < 0.06 * @width(a) * @width(b)
}

// How wide a tone's peak is in the spectrum, whether it's ended by its decay or by the signal.
fn Tuner.width(self, tone: Tone) -> F64 { max(tone.decay, 1.0 / F64(@size)) }

// A Gauss-Newton step, which is only trusted within the tone's own peak.
fn Tuner.step(self, trial: Trial, caution: F64) -> Tone {
  tone = trial.tone
  full = trial.slope.conjugate() / trial.curvature
  goal = @limit(Tone { decay: tone.decay - full.re, angle: tone.angle + full.im })
  (decay, angle) = (goal.decay - tone.decay, goal.angle - tone.angle)
  share = caution * min(1.0, 0.7 * @width(tone) / (decay * decay + angle * angle).sqrt())
  Tone { decay: tone.decay + share * decay, angle: tone.angle + share * angle }
}

fn Tuner.trial(self, signal: Signal, atom: Atom, found: Correlation) -> Trial {
  var own = atom.whole.own
  if @opening.ignored != 0.0 {
    own -= signal.own_sums_to(atom, @opening.size) * @opening.ignored
  }

  (envelope, square) = (own.envelope, own.square)

  total = (1.0 + @ridge) * envelope[0]
  weight = (found.plain.conjugate() * total - square.plain.conjugate() * found.plain)
    * (2.0 / (total * total - square.plain.size_squared()))

  unexplained = found.timed - (weight * square.timed + weight.conjugate() * envelope[1]) / 2.0
  power = weight.size_squared() / 2.0
  var slope = weight * unexplained
  slope.re -= @ridge * power * envelope[1]

  // This leaves out the tone's mirror image, which only matters near 0 Hz. The slope is exact, so
  // the steps still end in the right place.
  curvature = power * (envelope[2] - envelope[1] * envelope[1] / total)
  Trial { tone: atom.tone, weight, gain: (weight * found.plain).re, slope, curvature }
}
