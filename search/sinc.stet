// The filter that reads a signal between its samples, or at a lower rate.

import math { pi }

// The weight of a sample at this distance, for a filter that reads `reach` samples on either side.
// Its window is Blackman's, which keeps the passband flat to about 70 dB.
pub fn sinc_weight(distance: F64, reach: F64) -> F64 {
  if distance == 0.0 { return 1.0 }
  angle = pi * distance
  angle.sin() / angle * (0.42 + 0.5 * (angle / reach).cos() + 0.08 * (2.0 * angle / reach).cos())
}
