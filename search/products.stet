// Inner products of tones, with a signal and with each other.

import math
import ./modes as playing { Powers, block_size, inaudible }
import ../sound/complex { Complex, one, polar, zero }
import ../sound/tone { Mode, Tone }

// A signal's products with a tone, and with n times that tone. The second says which way to tune
// the tone for a better match.
pub data Correlation { plain: Complex, timed: Complex }

pub Correlation is vector

// Each lane keeps its own sums, as if it were the first sample of its block. The powers of the tone
// that set the lanes apart are only applied at the end.
pub simd fn correlate(signal: [F64], tone: Tone) -> Correlation {
  powers = Powers(tone)
  var plain_re = [0.0; block_size], plain_im = [0.0; block_size]
  var timed_re = [0.0; block_size], timed_im = [0.0; block_size]
  var state = one, at: Size = 0
  while at + block_size <= signal.size and state.size_squared() > inaudible * inaudible {
    timed = state * F64(at)
    for lane in 0..block_size {
      sample = signal[at + lane]
      plain_re[lane] = sample.mul_add(state.re, plain_re[lane])
      plain_im[lane] = sample.mul_add(state.im, plain_im[lane])
      timed_re[lane] = sample.mul_add(timed.re, timed_re[lane])
      timed_im[lane] = sample.mul_add(timed.im, timed_im[lane])
    }

    state = state * powers.leap
    at += block_size
  }

  // The loop below indexes its rows, so it reads copies, and the sums above can stay in registers.
  var sums = [[0.0; block_size]; 4]
  for lane in 0..block_size {
    (sums[0][lane], sums[1][lane]) = (plain_re[lane], plain_im[lane])
    (sums[2][lane], sums[3][lane]) = (timed_re[lane], timed_im[lane])
  }

  var total = Correlation { plain: zero, timed: zero }
  for lane in 0..block_size {
    last = if at + lane < signal.size { state * signal[at + lane] } else { zero }
    plain = Complex { re: sums[0][lane], im: sums[1][lane] } + last
    timed = Complex { re: sums[2][lane], im: sums[3][lane] } + last * F64(at) + plain * F64(lane)
    power = Complex { re: powers.re[lane], im: powers.im[lane] }
    total += Correlation { plain: plain * power, timed: timed * power }
  }

  total
}

// Returns the tone's first sample past the end of a signal.
pub fn end_of(tone: Tone, size: Size) -> Complex {
  // Anything smaller is lost beside 1, and its products could be subnormal, which is slow.
  level = (-tone.decay * F64(size)).exp()
  if level < F64.epsilon() { zero } else { polar(level, tone.angle * F64(size)) }
}

// The sum of a tone's samples, from its pole and its first sample past the end. This loses digits
// as the pole nears 1.
pub inline fn geometric_sum(pole: Complex, end: Complex) -> Complex {
  gap = one - pole
  (one - end) * gap.conjugate() * (1.0 / gap.size_squared())
}

// The sums of pole^n, n pole^n and n^2 pole^n, for n in 0..size.
pub data PowerSums { plain: Complex, timed: Complex, twice_timed: Complex }

pub PowerSums is vector

// This doubles the number of terms for each bit of `size`. The textbook formulas divide by powers
// of 1 - pole, and lose all their digits for a tone that barely decays.
pub fn power_sums(pole: Complex, size: Size) -> PowerSums {
  var plain = zero, timed = zero, twice_timed = zero, power = one, terms = 0.0
  for bit in reverse 0..u64(size).bit_width() {
    twice_timed += power * (twice_timed + timed * (2.0 * terms) + plain * (terms * terms))
    timed += power * (timed + plain * terms)
    plain += power * plain
    power = power * power
    terms *= 2.0
    if ((size >> bit) & 1) == 1 {
      twice_timed += power * (terms * terms)
      timed += power * terms
      plain += power
      power = power * pole
      terms += 1.0
    }
  }

  PowerSums { plain, timed, twice_timed }
}

// Returns what `correlate` would for the mode's first `size` samples, without making them.
pub fn correlate_mode(mode: Mode, tone: Tone, size: Size) -> Correlation {
  (own, pole) = (mode.tone.pole(), tone.pole())
  (direct, mirror) = (power_sums(own * pole, size), power_sums(own.conjugate() * pole, size))
  half = mode.weight / 2.0
  Correlation {
    plain: half * direct.plain + half.conjugate() * mirror.plain,
    timed: half * direct.timed + half.conjugate() * mirror.timed,
  }
}

// The sum of two modes' samples multiplied together.
pub fn inner_product(a: Mode, b: Mode, size: Size) -> F64 {
  (correlate_mode(a, b.tone, size).plain * b.weight).re
}

pub fn energy(signal: [F64]) -> F64 { math.dot(signal, signal) }
