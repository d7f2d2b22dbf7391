// Adds up steady tones 768 samples at a time, by an inverse FFT.
//
// Over one frame, a decaying tone times a fixed window is a sum of 16 neighboring bins of a 1,024-
// point spectrum. So a tone costs 16 complex multiply-adds for the whole frame, and one transform
// serves them all. Each tone comes out within about 2e-9 of its level at the frame's start.

import arrays
import math { tau }
import ./complex { Complex, one, polar }
import ./fft { transform_8 }
import ./kernel { Kernel, kernel_size }
import ./lanes { ComplexLanes, Lanes, complex_zeros, lane_count }

pub const spectrum_frame_size = 768

// The fastest decay for each sample that keeps that accuracy. It's a ring of 72 ms at 48 kHz.
pub const fastest_in_spectrum = 0.002

const period = 1024
const half = period / 2
const margin = kernel_size / 2
const bell = Kernel { sharpness: 31.4 }

// A tone's share of each of its bins, which start at `first` in a Spectrum.
pub data Taps {
  first: Size = 0,
  low: ComplexLanes = complex_zeros,
  high: ComplexLanes = complex_zeros,
} where first <= half + 1

// The bins from 0 Hz to half the sample rate, with a margin at each end.
pub type Spectrum { re: [F64; half + 3 * margin], im: [F64; half + 3 * margin] }

// Takes the turns and the decay of one sample. Neither is negative, and the step is at most a half.
pub inline fn Taps.new(step: F64, decay: F64) -> Taps {
  bin = (step * period).to_int_clamped(0, half)
  offset = Complex { re: step * period - F64(bin) - 0.5, im: decay * (period / tau) }
  var taps = Taps { first: bin + 1 }, power = one
  for (low, high) in tap_series {
    taps.low = ComplexLanes.all(power).scale_add(low, taps.low)
    taps.high = ComplexLanes.all(power).scale_add(high, taps.high)
    power = power * offset
  }

  taps
}

pub inline fn Spectrum.new() -> Spectrum {
  Spectrum { re: [0.0; half + 3 * margin], im: [0.0; half + 3 * margin] }
}

// Adds a tone, given its value at the middle of the frame.
pub inline fn Spectrum.add(edit self, taps: Taps, value: Complex) {
  weight = ComplexLanes.all(value)
  @put(taps.first, taps.low.mul_add(weight, @row(taps.first)))
  @put(taps.first + lane_count, taps.high.mul_add(weight, @row(taps.first + lane_count)))
}

inline fn Spectrum.row(self, at: Size) -> ComplexLanes {
  ComplexLanes { re: Lanes.of(@re[at..at + lane_count]), im: Lanes.of(@im[at..at + lane_count]) }
}

inline fn Spectrum.put(edit self, at: Size, row: ComplexLanes) {
  row.re.store(edit @re[at..at + lane_count])
  row.im.store(edit @im[at..at + lane_count])
}

// Overwrites the frame with the tones' samples, and spoils the spectrum. The even and the odd
// samples are the two parts of one complex transform of 512 points, in three passes of eight.
pub simd fn Spectrum.play(edit self, edit frame: [F64; spectrum_frame_size]) {
  @reflect_margins()

  var rows = [complex_zeros; 64]
  for column in 0..8 {
    var eight = [complex_zeros; 8]
    for k in 0..8 { eight[k] = @packed(8 * k + column) }
    eight = transform_8(eight)
    for k in 1..8 { eight[k] = eight[k] * first_twiddles[8 * column + k] }
    for k in 0..8 { rows[8 * column + k] = ComplexLanes.column(eight, k) }
  }

  for column in 0..8 {
    var eight = [complex_zeros; 8]
    for k in 0..8 { eight[k] = rows[8 * k + column] }
    eight = transform_8(eight)
    rows[column] = eight[0]
    for k in 1..8 {
      rows[8 * k + column] = eight[k] * ComplexLanes.all(second_twiddles[column * k])
    }
  }

  for column in 0..8 {
    var eight = [complex_zeros; 8]
    for k in 0..8 { eight[k] = rows[8 * column + k] }
    eight = transform_8(eight)

    // The frame's middle is the transform's start, and the quarter that's furthest from it is
    // dropped.
    for k in 0..6 {
      at = 128 * k + 16 * column
      (early, late) = eight[(k + 5) % 8].interleaved()
      (early * Lanes.of(gains[at..at + 8])).store(edit frame[at..at + 8])
      (late * Lanes.of(gains[at + 8..at + 16])).store(edit frame[at + 8..at + 16])
    }
  }
}

// In a real signal, a bin beyond either end is the conjugate of one inside.
inline fn Spectrum.reflect_margins(edit self) {
  @put(margin, @row(margin) + @row(1).reversed().conjugate())
  @put(half, @row(half) + @row(half + margin + 1).reversed().conjugate())
  (@re[half + margin], @im[half + margin]) = (2.0 * @re[half + margin], 0.0)
}

// Eight bins of the half-size transform, each made from a bin and its mirror image.
inline fn Spectrum.packed(self, row: Size) -> ComplexLanes {
  own = @row(margin + 8 * row)
  mirror = @row(half + 1 - 8 * row).reversed().conjugate()
  (own - mirror).mul_add(packing_twiddles[row], own + mirror)
}

// Each tap as a polynomial in the tone's offset from the middle of its bin. The kernel is scaled to
// peak near 1, so that a loud tone doesn't overflow.
const tap_terms = 18
const tap_scale = 1.0 / bell.spectrum(0.0)
const tap_series = tap_table()

fn tap_table() -> [(Lanes, Lanes); tap_terms] {
  series = List.filled_by(kernel_size, tap => bell.series<tap_terms>(7.5 - F64(tap)))
  arrays.filled_by(term => {
    (Lanes.by(k => series[k][term]) * tap_scale, Lanes.by(k => series[8 + k][term]) * tap_scale)
  })
}

// These undo the window.
const gains: [F64; spectrum_frame_size] = arrays.filled_by(n => {
  0.5 / (tap_scale * bell.spectrum(tau * F64(n - spectrum_frame_size / 2) / period))
})

const packing_twiddles: [ComplexLanes; 64] = arrays.filled_by(
  row => ComplexLanes.by(k => polar(1.0, tau * (F64(8 * row + k) / period + 0.25)))
)

const first_twiddles: [ComplexLanes; 64] = arrays.filled_by(row => {
  ComplexLanes.by(k => polar(1.0, tau * F64((row % 8) * (row / 8 * 8 + k)) / half))
})

const second_twiddles: [Complex; 64] = arrays.filled_by(k => polar(1.0, tau * F64(k) / 64.0))
