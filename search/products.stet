// Inner products of tones, with a signal and with each other.

import math
import ../sound/complex { Complex, one, polar, zero }
import ../sound/lanes {
  ComplexLanes, Lanes, complex_zeros, lane_count, lane_numbers, sums_of, zeros,
}
import ../sound/tone { Mode, Tone }

// A signal's products with a tone, and with n times that tone. The second says which way to tune
// the tone for a better match.
pub data Correlation { plain: Complex = zero, timed: Complex = zero }

pub Correlation is vector

// A tone is lost in the rounding once it has fallen by e to this power.
pub const negligible = 35.0

// The samples of a tone that count, out of `size`.
pub fn reach_of(decay: F64, size: Size) -> Size {
  claim result <= size

  (negligible / decay + 1.0).to_int_clamped(0, size)
}

// Sums for 32 neighboring samples, each as if it were the first of them.
pub data BlockSums {
  plain: [ComplexLanes; 4] = [complex_zeros; 4],
  timed: [ComplexLanes; 4] = [complex_zeros; 4],
}

pub const block_size = 4 * lane_count

// Correlates a signal with the tone that has this pole.
pub simd fn correlate(signal: [F64], pole: Complex) -> Correlation {
  powers = Powers(pole)
  var sums = BlockSums {}, state = one
  whole = signal.size - signal.size % block_size
  for block in 0..whole / block_size {
    sums.add(signal[block * block_size..][..block_size], state, block * block_size)
    state = state * powers.leap
  }

  if whole < signal.size {
    var last = [0.0; block_size]
    last[..signal.size - whole].copy_from(signal[whole..])
    sums.add(last, state, whole)
  }

  sums.total(powers)
}

inline fn BlockSums.add(edit self, block: [F64], state: Complex, at: Size) {
  require block.size == block_size

  (plain, timed) = (ComplexLanes.all(state), ComplexLanes.all(state * F64(at)))
  for row in 0..4 {
    samples = Lanes.of(block[row * lane_count..][..lane_count])
    @plain[row] = plain.scale_add(samples, @plain[row])
    @timed[row] = timed.scale_add(samples, @timed[row])
  }
}

// A pole's first eight powers, its eighth and its 32nd.
pub data Powers { first: ComplexLanes, stride: Complex, leap: Complex }

pub inline fn Powers.new(pole: Complex) -> Powers {
  second = pole * pole
  fourth = second * second
  stride = fourth * fourth
  first = where_bit(1, pole) * where_bit(2, second) * where_bit(4, fourth)
  Powers { first, stride, leap: (stride * stride) * (stride * stride) }
}

// The factor in each lane whose number has this bit, and 1 in the others.
inline fn where_bit(bit: Int, factor: Complex) -> ComplexLanes {
  has = Lanes.by(k => if (k & bit) == 0 { 0.0 } else { 1.0 })
  ComplexLanes { re: has.mul_add(Lanes.all(factor.re), -has + 1.0), im: has * factor.im }
}

// Applies the powers of the tone that set the 32 sums apart, and adds them up.
pub inline fn BlockSums.total(self, powers: Powers) -> Correlation {
  stride = ComplexLanes.all(powers.stride)
  var plain = @plain[3], timed = plain.scale_add(lane_numbers + 24.0, @timed[3])
  for row in reverse 0..3 {
    plain = plain.mul_add(stride, @plain[row])
    place = lane_numbers + Lanes.all(F64(row * lane_count))
    timed = timed.mul_add(stride, @plain[row].scale_add(place, @timed[row]))
  }

  sum_lanes(plain * powers.first, timed * powers.first)
}

pub inline fn sum_lanes(plain: ComplexLanes, timed: ComplexLanes) -> Correlation {
  sums = sums_of([plain.re, plain.im, timed.re, timed.im, zeros, zeros, zeros, zeros]).at
  Correlation {
    plain: Complex { re: sums[0], im: sums[1] },
    timed: Complex { re: sums[2], im: sums[3] },
  }
}

// Returns the tone's first sample past the end of a signal.
pub fn end_of(tone: Tone, size: Size) -> Complex {
  // Anything smaller is lost beside 1, and its products could be subnormal, which is slow.
  level = (-tone.decay * F64(size)).exp()
  if level < F64.epsilon() { zero } else { polar(level, tone.angle * F64(size)) }
}

// The sums of pole^n, n pole^n and n^2 pole^n, for n in 0..size.
pub data PowerSums { plain: Complex, timed: Complex, twice_timed: Complex }

pub PowerSums is vector

// The textbook formulas divide by powers of the gap, 1 - pole. They lose their digits once the gap
// times the signal's size is below this.
pub const least_span = 0.25

pub fn is_narrow(gap: Complex, size: Size) -> Bool {
  gap.size_squared() * F64(size) * F64(size) < least_span * least_span
}

// The textbook formulas, from the gap and the pole's first power past the end.
pub fn geometric_sums(gap: Complex, end: Complex, size: Size) -> PowerSums {
  (inverse, last) = (gap.conjugate() * (1.0 / gap.size_squared()), F64(size) - 1.0)
  plain = (one - end) * inverse
  timed = (plain - one - end * last) * inverse
  PowerSums {
    plain,
    timed,
    twice_timed: (timed * 2.0 - plain + one - end * (last * last)) * inverse,
  }
}

// This doubles the number of terms for each bit of `size`, and is accurate for any pole.
pub fn power_sums(pole: Complex, size: Size) -> PowerSums {
  var plain = zero, timed = zero, twice_timed = zero, power = one, terms = 0.0
  for bit in reverse 0..u64(size).bit_width() {
    twice_timed += power * (twice_timed + timed * (2.0 * terms) + plain * (terms * terms))
    timed += power * (timed + plain * terms)
    plain += power * plain
    power = power * power
    terms *= 2.0
    if ((size >> bit) & 1) == 1 {
      twice_timed += power * (terms * terms)
      timed += power * terms
      plain += power
      power = power * pole
      terms += 1.0
    }
  }

  PowerSums { plain, timed, twice_timed }
}

// A mode, as its pole, its first sample past the end of the signal, and its weight.
pub data Term { pole: Complex, end: Complex, weight: Complex }

pub fn Term.new(mode: Mode, size: Size) -> Term {
  Term { pole: mode.tone.pole(), end: end_of(mode.tone, size), weight: mode.weight }
}

// The sum of two modes' samples multiplied together.
pub fn inner_product(a: Term, b: Term, size: Size) -> F64 {
  direct = a.weight * sum_of_powers(a.pole * b.pole, a.end * b.end, size)
  mirror = a.weight.conjugate()
    * sum_of_powers(a.pole.conjugate() * b.pole, a.end.conjugate() * b.end, size)
  ((direct + mirror) * b.weight).re / 2.0
}

pub inline fn sum_of_powers(pole: Complex, end: Complex, size: Size) -> Complex {
  gap = one - pole
  if is_narrow(gap, size) {
    power_sums(pole, size).plain
  } else {
    geometric_sums(gap, end, size).plain
  }
}

pub fn energy(signal: [F64]) -> F64 { math.dot(signal, signal) }
