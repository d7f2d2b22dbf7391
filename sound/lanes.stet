// Eight numbers side by side, for `simd` functions to compute with. Everything here is inlined, and
// becomes a few vector instructions.

import math { tau }
import ./complex { Complex }

pub const lane_count = 8

pub data Lanes { at: [F64; lane_count] }

pub Lanes is vector

pub data ComplexLanes { re: Lanes, im: Lanes }

pub ComplexLanes is vector

pub const zeros = Lanes { at: [0.0; lane_count] }
pub const ones = Lanes { at: [1.0; lane_count] }
pub const lane_numbers = Lanes { at: [0.0, 1.0, 2.0, 3.0, 4.0, 5.0, 6.0, 7.0] }
pub const complex_zeros = ComplexLanes { re: zeros, im: zeros }

pub inline fn Lanes.by(value: fn(Size) -> F64) -> Lanes {
  var at = [0.0; lane_count]
  for lane in 0..lane_count { at[lane] = value(lane) }
  Lanes { at }
}

pub inline fn Lanes.all(value: F64) -> Lanes { Lanes { at: [value; lane_count] } }

pub inline fn Lanes.of(values: [F64]) -> Lanes {
  require values.size == lane_count

  Lanes.by(k => values[k])
}

pub inline fn Lanes.store(self, edit values: [F64]) {
  require values.size == lane_count

  for k in 0..lane_count { values[k] = @at[k] }
}

pub inline fn Lanes.times(self, other: Lanes) -> Lanes { Lanes.by(k => @at[k] * other.at[k]) }

pub inline fn Lanes.over(self, other: Lanes) -> Lanes { Lanes.by(k => @at[k] / other.at[k]) }

pub inline fn Lanes.mul_add(self, by: Lanes, plus: Lanes) -> Lanes {
  Lanes.by(k => @at[k].mul_add(by.at[k], plus.at[k]))
}

pub inline fn Lanes.sqrt(self) -> Lanes { Lanes.by(k => @at[k].sqrt()) }

pub inline fn Lanes.at_most(self, limit: F64) -> Lanes {
  Lanes.by(k => if @at[k] < limit { @at[k] } else { limit })
}

// What's left after the nearest whole number, from -0.5 to 0.5.
pub inline fn Lanes.fraction(self) -> Lanes { Lanes.by(k => @at[k] - @at[k].round_half_even()) }

// Returns the sums of eight rows, one in each lane.
pub inline fn sums_of(rows: [Lanes]) -> Lanes {
  require rows.size == lane_count

  low = pair_sums(pair_sums(rows[0], rows[1]), pair_sums(rows[2], rows[3]))
  high = pair_sums(pair_sums(rows[4], rows[5]), pair_sums(rows[6], rows[7]))
  pair_sums(low, high)
}

inline fn pair_sums(a: Lanes, b: Lanes) -> Lanes {
  pairs = ComplexLanes.of_pairs(a, b)
  pairs.re + pairs.im
}

// The inverse of `interleaved`.
pub inline fn ComplexLanes.of_pairs(low: Lanes, high: Lanes) -> ComplexLanes {
  (a, b) = (low.at, high.at)
  ComplexLanes {
    re: Lanes { at: [a[0], a[2], a[4], a[6], b[0], b[2], b[4], b[6]] },
    im: Lanes { at: [a[1], a[3], a[5], a[7], b[1], b[3], b[5], b[7]] },
  }
}

pub inline fn ComplexLanes.by(value: fn(Size) -> Complex) -> ComplexLanes {
  var row = complex_zeros
  for lane in 0..lane_count { row.set(lane, value(lane)) }
  row
}

pub inline fn ComplexLanes.all(value: Complex) -> ComplexLanes {
  ComplexLanes { re: Lanes.all(value.re), im: Lanes.all(value.im) }
}

// One lane of each of eight rows. Asking for all eight columns transposes them by shuffles.
pub inline fn ComplexLanes.column(rows: [ComplexLanes; 8], lane: Size) -> ComplexLanes {
  require lane < lane_count

  ComplexLanes { re: Lanes.by(k => rows[k].re.at[lane]), im: Lanes.by(k => rows[k].im.at[lane]) }
}

pub inline fn ComplexLanes.times(self, other: ComplexLanes) -> ComplexLanes {
  ComplexLanes {
    re: @re.mul_add(other.re, -(@im * other.im)),
    im: @re.mul_add(other.im, @im * other.re),
  }
}

pub inline fn ComplexLanes.scaled(self, by: Lanes) -> ComplexLanes {
  ComplexLanes { re: @re * by, im: @im * by }
}

pub inline fn ComplexLanes.mul_add(self, by: ComplexLanes, plus: ComplexLanes) -> ComplexLanes {
  ComplexLanes {
    re: @re.mul_add(by.re, @im.mul_add(-by.im, plus.re)),
    im: @re.mul_add(by.im, @im.mul_add(by.re, plus.im)),
  }
}

pub inline fn ComplexLanes.scale_add(self, by: Lanes, plus: ComplexLanes) -> ComplexLanes {
  ComplexLanes { re: @re.mul_add(by, plus.re), im: @im.mul_add(by, plus.im) }
}

pub inline fn ComplexLanes.times_i(self) -> ComplexLanes { ComplexLanes { re: -@im, im: @re } }

// The real and the imaginary parts in turn, of the first four lanes and of the last four.
pub inline fn ComplexLanes.interleaved(self) -> (Lanes, Lanes) {
  (a, b) = (@re.at, @im.at)
  (
    Lanes { at: [a[0], b[0], a[1], b[1], a[2], b[2], a[3], b[3]] },
    Lanes { at: [a[4], b[4], a[5], b[5], a[6], b[6], a[7], b[7]] },
  )
}

pub inline fn ComplexLanes.conjugate(self) -> ComplexLanes { ComplexLanes { re: @re, im: -@im } }

pub inline fn ComplexLanes.squared(self) -> ComplexLanes {
  ComplexLanes { re: @re.mul_add(@re, -(@im * @im)), im: (@re + @re) * @im }
}

pub inline fn ComplexLanes.size_squared(self) -> Lanes { @re.mul_add(@re, @im * @im) }

pub inline fn ComplexLanes.lane(self, lane: Size) -> Complex {
  require lane < lane_count

  Complex { re: @re.at[lane], im: @im.at[lane] }
}

pub inline fn ComplexLanes.set(edit self, lane: Size, value: Complex) {
  require lane < lane_count

  (@re.at[lane], @im.at[lane]) = (value.re, value.im)
}

// Returns the reciprocals of both, for one division.
pub inline fn inverses(a: ComplexLanes, b: ComplexLanes) -> (ComplexLanes, ComplexLanes) {
  (a_size, b_size) = (a.size_squared(), b.size_squared())
  both = ones / (a_size * b_size)
  (a.conjugate().scaled(both * b_size), b.conjugate().scaled(both * a_size))
}

// Returns e^(2 pi i turns), to about 13 digits. It sums the series for a quarter of the angle, and
// squares that twice, so no lane has to branch on its quadrant.
pub inline fn rotation(turns: Lanes) -> ComplexLanes {
  angle = turns.fraction() * (tau / 4.0)
  square = -(angle * angle)
  var cosine = Lanes.all(inverse_factorials[14]), sine = Lanes.all(inverse_factorials[13])
  for term in reverse 0..7 {
    cosine = cosine.mul_add(square, Lanes.all(inverse_factorials[2 * term]))
  }

  for term in reverse 0..6 {
    sine = sine.mul_add(square, Lanes.all(inverse_factorials[2 * term + 1]))
  }

  ComplexLanes { re: cosine, im: sine * angle }.squared().squared()
}

// Returns cos(2 pi turns) alone, to about 11 digits, for half the work of a rotation.
pub inline fn cosines(turns: Lanes) -> Lanes {
  fraction = turns.fraction()
  angle = Lanes.by(k => fraction.at[k].abs().mul_add(-tau, tau / 4.0))
  square = -(angle * angle)
  var sine = Lanes.all(inverse_factorials[15])
  for term in reverse 0..7 {
    sine = sine.mul_add(square, Lanes.all(inverse_factorials[2 * term + 1]))
  }

  sine * angle
}

// Returns 2^-halvings, to about 12 digits, for up to 1,000 halvings.
pub inline fn halved(halvings: Lanes) -> Lanes {
  rest = halvings.fraction() * -F64(2).ln()
  var sum = Lanes.all(inverse_factorials[10])
  for term in reverse 0..10 { sum = sum.mul_add(rest, Lanes.all(inverse_factorials[term])) }

  // Beside 2^52 a float has no fraction, so its low bits are the exponent that the power needs.
  sum * Lanes.by(k => {
    F64.from_bits((4_503_599_627_371_519.0 - halvings.at[k].round_half_even()).bits() <<% 52)
  })
}

const inverse_factorials = factorial_table()

fn factorial_table() -> [F64; 16] {
  var inverses = [1.0; 16]
  for n in 1..16 { inverses[n] = inverses[n - 1] / F64(n) }
  inverses
}
