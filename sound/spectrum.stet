// Adds up steady tones 768 samples at a time, by an inverse FFT.
//
// Over one frame, a decaying tone times a fixed window is a sum of 16 neighboring bins of a 1,024-
// point spectrum. So a tone costs 16 complex multiply-adds for the whole frame, and one transform
// serves them all. Each tone comes out within about 2e-9 of its level at the frame's start.

import math { tau }
import cpu/simd512
import ./complex { Complex, one, polar }
import ./fft { transform_8 }
import ./kernel { Kernel, kernel_size }
import ./lanes { ComplexLanes, Lanes, complex_zeros, lane_count, ones }
import ./tables { table_of }

pub const spectrum_frame_size = 768

// The fastest decay for each sample that keeps that accuracy. It's a ring of 72 ms at 48 kHz.
pub const fastest_in_spectrum = 0.002

const period = 1024
const half = period / 2
const last_row = 1 + half / lane_count  // It starts at half the sample rate.
const bell = Kernel { sharpness: 31.4 }

// A tone's share of each of its 16 bins. Those lie in three of a spectrum's rows, and whole rows
// are much quicker to add to. `outer` has the end of the first row, and in its other lanes the
// start of the third.
pub data Taps { outer: ComplexLanes = complex_zeros, middle: ComplexLanes = complex_zeros }

// The bins from 0 Hz to half the sample rate, with a row to spare before them and two after.
pub type Spectrum { rows: [ComplexLanes; last_row + 2] }

// Where a tone's bins start in a spectrum.
pub type Place = u16 where it <= half + 1

// Takes a tone's turns for one sample, up to a half.
pub inline fn place_of(step: F64) -> Place { u16((step * period).to_int_clamped(0, half) + 1) }

// Takes a tone's turns and its decay, for one sample.
pub simd fn Taps.set(edit self, step: F64, decay: F64) {
  simd512.enable()
  place = Int(place_of(step))
  offset = Complex { re: step * period - F64(place) + 0.5, im: decay * (period / tau) }

  // The even terms and the odd ones are summed apart, so that neither waits for the other.
  square = offset * offset
  var even = one, odd = offset, sums = [complex_zeros; 4]
  for pair in 0..tap_terms / 2 {
    for side in 0..2 {
      sums[side] = ComplexLanes.all(even).scale_add(tap_series[2 * pair][side], sums[side])
      sums[2 + side] =
        ComplexLanes.all(odd).scale_add(tap_series[2 * pair + 1][side], sums[2 + side])
    }

    (even, odd) = (even * square, odd * square)
  }

  (low, high) = (sums[0] + sums[2], sums[1] + sums[3])
  first = place % lane_count
  for k in 0..lane_count {
    lane = (first + k) % lane_count
    @outer.set(lane, if lane >= first { low.lane(k) } else { high.lane(k) })
    @middle.set(lane, if lane >= first { high.lane(k) } else { low.lane(k) })
  }
}

pub inline fn Spectrum.new() -> Spectrum { Spectrum { rows: [complex_zeros; last_row + 2] } }

// Adds a tone, given its value at the middle of the frame.
pub inline fn Spectrum.add(edit self, place: Place, taps: Taps, value: Complex) {
  (row, weight) = (Int(place) / lane_count, ComplexLanes.all(value))
  (outer, late) = (taps.outer * weight, lanes_before[Int(place) % lane_count])
  @rows[row] = outer.scale_add(ones - late, @rows[row])
  @rows[row + 1] = taps.middle.mul_add(weight, @rows[row + 1])
  @rows[row + 2] = outer.scale_add(late, @rows[row + 2])
}

const lanes_before: [Lanes; lane_count] =
  table_of(first => Lanes.by(k => if k < first { 1.0 } else { 0.0 }))

// The conjugates of the eight bins that go down from the first of this row.
inline fn Spectrum.mirror(self, row: Size) -> ComplexLanes {
  (above, below) = (@rows[row], @rows[row - 1])
  ComplexLanes {
    re: Lanes.by(k => if k == 0 { above.re.at[0] } else { below.re.at[(8 - k) % 8] }),
    im: -Lanes.by(k => if k == 0 { above.im.at[0] } else { below.im.at[(8 - k) % 8] }),
  }
}

// Overwrites the frame with the tones' samples, and spoils the spectrum. The even and the odd
// samples are the two parts of one complex transform of 512 points, in three passes of eight.
pub simd fn Spectrum.play(edit self, edit frame: [F64; spectrum_frame_size]) {
  @reflect_margins()

  var rows = [complex_zeros; 64]
  for column in 0..8 {
    var eight = [complex_zeros; 8]
    for k in 0..8 { eight[k] = @packed(8 * k + column) }
    eight = transform_8(eight)
    for k in 1..8 { eight[k] = eight[k] * first_twiddles[8 * column + k] }
    for k in 0..8 { rows[8 * column + k] = ComplexLanes.column(eight, k) }
  }

  for column in 0..8 {
    var eight = [complex_zeros; 8]
    for k in 0..8 { eight[k] = rows[8 * k + column] }
    eight = transform_8(eight)
    rows[column] = eight[0]
    for k in 1..8 {
      rows[8 * k + column] = eight[k] * ComplexLanes.all(second_twiddles[column * k])
    }
  }

  for column in 0..8 {
    var eight = [complex_zeros; 8]
    for k in 0..8 { eight[k] = rows[8 * column + k] }
    eight = transform_8(eight)

    // The frame's middle is the transform's start, and the quarter that's furthest from it is
    // dropped.
    for k in 0..6 {
      at = 128 * k + 16 * column
      (early, late) = eight[(k + 5) % 8].interleaved()
      (early * Lanes.of(gains[at..at + 8])).store(edit frame[at..at + 8])
      (late * Lanes.of(gains[at + 8..at + 16])).store(edit frame[at + 8..at + 16])
    }
  }
}

// In a real signal, a bin beyond either end is the conjugate of one inside.
inline fn Spectrum.reflect_margins(edit self) {
  (low, high) = (@mirror(1), @mirror(last_row + 1))
  @rows[1] += low
  @rows[last_row - 1] += high
  @rows[last_row].set(0, Complex { re: 2.0 * @rows[last_row].re.at[0], im: 0.0 })
}

// Eight bins of the half-size transform, each made from a bin and its mirror image.
inline fn Spectrum.packed(self, row: Size) -> ComplexLanes {
  (own, mirror) = (@rows[1 + row], @mirror(last_row - row))
  (own - mirror).mul_add(packing_twiddles[row], own + mirror)
}

// Each tap as a polynomial in the tone's offset from the middle of its bin. The kernel is scaled to
// peak near 1, so that a loud tone doesn't overflow.
const tap_terms = 18
const tap_scale = 1.0 / bell.spectrum(0.0)
const tap_series = tap_table()

fn tap_table() -> [[Lanes; 2]; tap_terms] {
  series: [[F64; tap_terms]; kernel_size] = table_of(tap => bell.series<tap_terms>(7.5 - F64(tap)))
  table_of(term => {
    [Lanes.by(k => series[k][term]) * tap_scale, Lanes.by(k => series[8 + k][term]) * tap_scale]
  })
}

// These undo the window.
const gains: [F64; spectrum_frame_size] = table_of(n => {
  0.5 / (tap_scale * bell.spectrum(tau * F64(n - spectrum_frame_size / 2) / period))
})

const packing_twiddles: [ComplexLanes; 64] =
  table_of(row => ComplexLanes.by(k => polar(1.0, tau * (F64(8 * row + k) / period + 0.25))))

const first_twiddles: [ComplexLanes; 64] = table_of(row => {
  ComplexLanes.by(k => polar(1.0, tau * F64((row % 8) * (row / 8 * 8 + k)) / half))
})

const second_twiddles: [Complex; 64] = table_of(k => polar(1.0, tau * F64(k) / 64.0))
