// A signal split into narrow bands, so that correlating it with a tone only reads one value in 128.
//
// Within a band, a tone changes slowly. So it's a sum of copies of the kernel, one at each hop, and
// the signal's product with it is a sum of the signal's products with those. They're found once, by
// an FFT at each hop. The result is good to about 12 digits.

import math { pi }
import cpu/simd512
import ../sound/complex { Complex, one, polar }
import ../sound/fft { place_of, transform, twiddles_for }
import ../sound/kernel { Kernel, kernel_size }
import ../sound/lanes { ComplexLanes, Lanes, complex_zeros, lane_count, zeros }
import ../sound/tables { table_of }
import ../sound/tone { Tone }
import ./products { BlockSums, Correlation, Powers, block_size, reach_of }

const hop = 128

// The fastest decay for each sample that keeps that accuracy.
pub const fastest_in_bands = 0.25 / hop

// The bands are half as wide as the hop allows, which leaves room for the kernel's slopes.
const period = 2 * hop
const band_count = hop + 1
const bell = Kernel { sharpness: 36.0 }

// Hop h has the samples from h * hop - span up to h * hop.
pub const span = kernel_size * hop

const window: [F64; span] = table_of(n => bell.series<1>(F64(n - span / 2) / hop)[0])
const twiddles: List<Complex> = twiddles_for(period)

// Two rows of hops are transformed at once, as real and imaginary parts.
const batch = 2 * lane_count

// Each band has `length` rows of eight hops.
pub type Bands { length: Size, rows: List<ComplexLanes> }
  where rows.size == band_count * length, length % 4 == 0

pub fn Bands.new(signal: [F32]) -> Bands {
  hops = (signal.size + span).ceil_div(hop).round_up(block_size)
  length = hops / lane_count
  var bands = Bands { length, rows: List.filled(band_count * length, complex_zeros) }
  var samples = List.filled(span + batch * hop, 0.0), bins = List.filled(period, complex_zeros)
  for first in 0..hops by batch {
    if first * hop - span >= signal.size { break }
    widen(edit samples, signal, first * hop - span)
    fold(edit bins, samples)
    transform(edit bins, twiddles)
    bands.store(first / lane_count, bins)
  }

  bands
}

// Copies the signal from `start` on, with silence on either side of it.
simd fn widen(edit samples: [F64], signal: [F32], start: Int) {
  require -samples.size <= start <= signal.size

  (before, inside) = (max(-start, 0), signal[max(start, 0)..min(start + samples.size, signal.size)])
  samples[..before].fill(0.0)
  edit copied = samples[before..before + inside.size]
  for n, sample in inside { copied[n] = F64(sample) }
  samples[before + inside.size..].fill(0.0)
}

// Multiplies each hop's samples by the kernel, and folds them into one period.
simd fn fold(edit bins: [ComplexLanes], samples: [F64]) {
  require bins.size == period, samples.size == span + batch * hop

  simd512.enable()
  for step in 0..bins.size / lane_count {
    at = step * lane_count
    var hops = [complex_zeros; 8]
    for part in 0..span / period {
      weights = Lanes.of(window[part * period + at..][..lane_count])
      for k in 0..8 {
        early = Lanes.of(samples[part * period + k * hop + at..][..lane_count])
        late = Lanes.of(samples[part * period + (k + 8) * hop + at..][..lane_count])
        hops[k] = ComplexLanes { re: early, im: late }.scale_add(weights, hops[k])
      }
    }

    for k in 0..8 { bins[at + k] = ComplexLanes.column(hops, k) }
  }
}

// Tells the two real signals' spectra apart, by their symmetry.
simd fn Bands.store(edit self, row: Size, bins: [ComplexLanes]) {
  require bins.size == period, row + 1 < @length

  for band in 0..band_count {
    own = bins[place_of(band, period)]
    mirror = bins[place_of((period - band) % period, period)].conjugate()
    @rows[band * @length + row] = (own + mirror) * 0.5
    @rows[band * @length + row + 1] = (mirror - own).times_i() * 0.5
  }
}

// The tone's angle is from 0 to pi, and its decay is at most `fastest_in_bands`.
pub fn Bands.correlate(self, tone: Tone) -> Correlation {
  band = (tone.angle / pi * hop + 0.5).to_int_clamped(0, hop)
  hops = reach_of(tone.decay * hop, lane_count * @length) + kernel_size
  rows = @rows[band * @length..][..min(hops.round_up(block_size) / lane_count, @length)]
  pole = polar((-tone.decay * hop).exp(), tone.angle * hop)
  sums = correlate_hops(rows, pole)

  // The kernel's spectrum at the tone is 8 e^root / root. Dividing by it undoes the kernel, and the
  // rest of the factor moves the first hop's middle back to sample 0.
  angle = Complex { re: tone.angle * hop - pi * F64(band), im: tone.decay * hop }
  root = square_root(one * (bell.sharpness * bell.sharpness) - angle * angle * 64.0)
  factor = root * polar((tone.decay * (span / 2) - root.re).exp() / 8.0, -(tone.angle * (span / 2)))
    * polar(1.0, -root.im)
  inverse = root.conjugate() / root.size_squared()
  lag = one * (span / 2) + (one - inverse) * inverse * angle * Complex { re: 0.0, im: 64.0 * hop }
  Correlation { plain: factor * sums.plain, timed: factor * (sums.timed * hop - lag * sums.plain) }
}

// For a number whose real part is positive.
fn square_root(z: Complex) -> Complex {
  re = ((z.size_squared().sqrt() + z.re) / 2.0).sqrt()
  Complex { re, im: z.im / (2.0 * re) }
}

// Horner's rule, for the polynomial and its derivative.
simd fn correlate_hops(rows: [ComplexLanes], pole: Complex) -> Correlation {
  powers = Powers(pole)
  leap = ComplexLanes.all(powers.leap)
  var sums = BlockSums {}
  for block in reverse 0..rows.size / 4 {
    for row in 0..4 {
      sums.timed[row] = sums.timed[row].mul_add(leap, sums.plain[row])
      sums.plain[row] = sums.plain[row].mul_add(leap, rows[4 * block + row])
    }
  }

  for row in 0..4 { sums.timed[row] = sums.timed[row] * leap * block_size }
  sums.total(powers)
}
