// Fourier transforms that run down rows, so that each lane has a transform of its own. They find
// the sum of x[n] e^(2 pi i k n / size) for each k.

import math { tau }
import ./complex { Complex, polar }
import ./lanes { ComplexLanes, Lanes }

pub inline fn transform_4(
  a: ComplexLanes,
  b: ComplexLanes,
  c: ComplexLanes,
  d: ComplexLanes,
) -> [ComplexLanes; 4] {
  (even_sum, even_gap, odd_sum, odd_gap) = (a + c, a - c, b + d, (b - d).times_i())
  [even_sum + odd_sum, even_gap + odd_gap, even_sum - odd_sum, even_gap - odd_gap]
}

pub inline fn transform_8(x: [ComplexLanes; 8]) -> [ComplexLanes; 8] {
  (even, odd) = (transform_4(x[0], x[2], x[4], x[6]), transform_4(x[1], x[3], x[5], x[7]))
  (first, second, third) = (odd[1] + odd[1].times_i(), odd[2].times_i(), odd[3].times_i() - odd[3])
  root = Lanes.all(F64(0.5).sqrt())
  [
    even[0] + odd[0],
    first.scale_add(root, even[1]),
    even[2] + second,
    third.scale_add(root, even[3]),
    even[0] - odd[0],
    first.scale_add(-root, even[1]),
    even[2] - second,
    third.scale_add(-root, even[3]),
  ]
}

// Item k is e^(2 pi i k / size). They serve a transform of that size, or of any smaller one.
pub fn twiddles_for(size: Size) -> List<Complex> {
  require size.is_power_of_two(), size >= 4

  claim result.size == size

  var twiddles = List.filled_by(size / 4, k => polar(1.0, tau * F64(k) / F64(size)))
  for k in 0..size - size / 4 {
    twiddles.push(Complex { re: -twiddles[k].im, im: twiddles[k].re })
  }

  twiddles
}

// Leaves the sum for k at `place_of(k, rows.size)`.
pub simd fn transform(edit rows: [ComplexLanes], twiddles: [Complex]) {
  require rows.size.is_power_of_two(), rows.size <= twiddles.size

  claim terminates
  decreases rows.size.trailing_zeros()

  if rows.size == 2 { (rows[0], rows[1]) = (rows[0] + rows[1], rows[0] - rows[1]) }
  if rows.size <= 2 { return }
  if rows.size == 8 {
    sums = transform_8([rows[0], rows[1], rows[2], rows[3], rows[4], rows[5], rows[6], rows[7]])
    for k in 0..8 { rows[k] = sums[[0, 4, 2, 6, 1, 5, 3, 7][k]] }
    return
  }

  (quarter, stride) = (rows.size / 4, twiddles.size / rows.size)
  for n in 0..quarter {
    sums = transform_4(rows[n], rows[quarter + n], rows[2 * quarter + n], rows[3 * quarter + n])
    rows[n] = sums[0]
    rows[quarter + n] = sums[2] * ComplexLanes.all(twiddles[2 * n * stride])
    rows[2 * quarter + n] = sums[1] * ComplexLanes.all(twiddles[n * stride])
    rows[3 * quarter + n] = sums[3] * ComplexLanes.all(twiddles[3 * n * stride])
  }

  if quarter == 1 { return }
  for part in 0..4 { transform(edit rows[part * quarter..][..quarter], twiddles) }
}

pub fn place_of(k: Size, size: Size) -> Size {
  require size.is_power_of_two(), size >= 2

  claim result < size

  Int(u64(k).reverse_bits().rotate_left(u64(size).trailing_zeros()) & u64(size - 1))
}
