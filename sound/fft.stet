// Fourier transforms that run down rows, so that each lane has a transform of its own. They find
// the sum of x[n] e^(2 pi i k n / size) for each k.

import ./lanes { ComplexLanes, Lanes }

pub inline fn transform_4(
  a: ComplexLanes,
  b: ComplexLanes,
  c: ComplexLanes,
  d: ComplexLanes,
) -> [ComplexLanes; 4] {
  (even_sum, even_gap, odd_sum, odd_gap) = (a + c, a - c, b + d, (b - d).times_i())
  [even_sum + odd_sum, even_gap + odd_gap, even_sum - odd_sum, even_gap - odd_gap]
}

pub inline fn transform_8(x: [ComplexLanes; 8]) -> [ComplexLanes; 8] {
  (even, odd) = (transform_4(x[0], x[2], x[4], x[6]), transform_4(x[1], x[3], x[5], x[7]))
  (first, second, third) = (odd[1] + odd[1].times_i(), odd[2].times_i(), odd[3].times_i() - odd[3])
  root = Lanes.all(F64(0.5).sqrt())
  [
    even[0] + odd[0],
    first.scale_add(root, even[1]),
    even[2] + second,
    third.scale_add(root, even[3]),
    even[0] - odd[0],
    first.scale_add(-root, even[1]),
    even[2] - second,
    third.scale_add(-root, even[3]),
  ]
}
