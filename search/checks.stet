// The checks that a finished analysis has to pass. Rounding in a voice or in the search is too hard
// to bound by a proof, so its effect is measured instead.

import ./leftover { recorded_energy }

// Whether each sample comes back to within a millionth of the recording's peak, plus the smallest
// step of an F32.
pub spec fn reproduces(played: [F32], samples: [F32]) -> Bool {
  played.size == samples.size and every n in 0..samples.size {
    any peak in samples {
      F64(played[n]).is_near(F64(samples[n]), 1e-6 * F64(peak.abs()) + 1.5e-45)
    }
  }
}

pub simd fn gives_back(played: [F32], samples: [F32]) -> Bool {
  claim if result { reproduces(played, samples) }

  if played.size != samples.size { return false }
  tolerance = 1e-6 * F64(loudest(samples).abs()) + 1.5e-45
  var misses: Size = 0
  for at, sample in samples {
    invariant misses <= at
    invariant misses > 0 or every n in 0..at { F64(played[n]).is_near(F64(samples[n]), tolerance) }

    misses += Int(not F64(played[at]).is_near(F64(sample), tolerance))
  }

  misses == 0
}

// Whether the leftover is at most 15 times as loud as the recording. Rounding to an F32 moves a
// sample by up to 6e-8 of itself, so a louder one could be out by more than `reproduces` allows.
pub spec fn is_in_proportion(leftover: [F32], samples: [F32]) -> Bool {
  every left in leftover {
    any peak in samples { F64(left.abs()) <= 15.0 * F64(peak.abs()) }
  }
}

pub simd fn keeps_proportion(leftover: [F32], samples: [F32]) -> Bool {
  claim if result { is_in_proportion(leftover, samples) }

  if samples.is_empty() { return leftover.is_empty() }
  limit = 15.0 * F64(loudest(samples).abs())
  leftover.all(left => F64(left.abs()) <= limit)
}

// A sound that has fallen to this share of its peak, by 60 dB, has died away.
pub const faint_share = 1e-3

// Whether nothing from `start` on is above a thousandth of the recording's peak.
pub spec fn is_faint(samples: [F32], start: Size) -> Bool {
  every n in start..samples.size {
    any peak in samples { not (F64(samples[n].abs()) > 1e-3 * F64(peak.abs())) }
  }
}

pub inline fn loudest(samples: [F32]) -> F32 {
  claim samples.is_empty() or any sample in samples { identical(sample, result) }
  claim if samples.all(x => x.is_finite()) {
    every sample in samples { sample.abs() <= result.abs() }
  }

  samples.max_by(sample => sample.abs()) else 0.0
}

// Whether the leftover's energy is this error, to a tenth of the least that a tone has to remove.
// The leftover's samples were each rounded to an F32, which matters once they're that type's
// smallest.
pub fn has_energy(leftover: [F32], error: F64) -> Bool {
  (root, rounding) = (recorded_energy(leftover).sqrt(), 1.5e-45 * F64(leftover.size).sqrt())
  root.is_near(error.sqrt(), 5e-6 * root + rounding)
}
