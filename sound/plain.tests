// Slow, obvious versions of the math, for tests to compare with.

import math { pi }
import random
import ./complex { Complex }
import ./tone { Mode, Tone }

pub fn sample_of(mode: Mode, n: Int) -> F64 {
  angle = mode.tone.angle * F64(n)
  (-mode.tone.decay * F64(n)).exp() * (mode.weight.re * angle.cos() - mode.weight.im * angle.sin())
}

pub fn samples_of(modes: [Mode], size: Size) -> List<F64> {
  List.filled_by(size, n => modes.sum(mode => sample_of(mode, n)))
}

// Returns modes from nearly steady to gone in a few samples, at any pitch.
pub fn random_modes(seed: Int, count: Size) -> List<Mode> {
  var rng = random.new(seed), modes = List<Mode>()
  for _ in 0..count {
    tone = Tone { decay: (-12.0 * rng.float()).exp(), angle: pi * rng.float() }
    modes.push(Mode { tone, weight: Complex { re: rng.normal(), im: rng.normal() } })
  }

  modes
}

// Each sample is one that a recording can hold exactly.
pub fn noise(seed: Int, size: Size) -> List<F64> {
  var rng = random.new(seed)
  List.filled_by(size, _ => F64(F32(rng.normal())))
}

pub fn as_recorded(signal: [F64]) -> List<F32> { signal.map(x => F32(x)) }

// Returns the signal's products with the tone's cosine and sine.
pub fn plain_product(signal: [F64], tone: Tone) -> Complex {
  var sum = Complex { re: 0.0, im: 0.0 }
  for n, sample in signal {
    level = sample * (-tone.decay * F64(n)).exp()
    sum.re += level * (tone.angle * F64(n)).cos()
    sum.im += level * (tone.angle * F64(n)).sin()
  }

  sum
}

pub fn times_n(signal: [F64]) -> List<F64> { List.filled_by(signal.size, n => signal[n] * F64(n)) }

pub fn are_near(a: Complex, b: Complex, tolerance: F64) -> Bool {
  a.re.is_near(b.re, tolerance) and a.im.is_near(b.im, tolerance)
}
