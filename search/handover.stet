// Splits a leftover into the attack, which keeps the click, and the wash.

import ../sound/hit { Wash, risen }

// Takes the wash out of a leftover that runs from the onset to the hit's end, and leaves the
// attack. The handover is done after `rise` samples.
pub fn take_wash(edit leftover: [F32], rise: Size) -> Wash {
  require rise <= leftover.size

  claim result.samples.size == leftover.size

  var samples = copy leftover
  for n in 0..rise {
    // The second subtraction is exact, so the two parts add up to just what was there.
    leftover[n] -= samples[n] * F32(risen(n, rise))
    samples[n] -= leftover[n]
  }

  leftover[rise..].fill(0.0)
  Wash { samples, rise }
}
