// The rules would hold for an analysis that found nothing. These check that it finds the drum.

import resonators { Options, Resonator, analyze }
import ./plain { record }

const rate = 4000
const thud = Resonator { frequency: 123.4, ring: 0.3, amplitude: 0.8, phase: 0.4 }

fn is_close(found: Resonator, truth: Resonator, share: F64) -> Bool {
  found.frequency.is_near(truth.frequency, share / truth.ring)
    and found.ring.is_near(truth.ring, share * truth.ring)
    and found.amplitude.is_near(truth.amplitude, share * truth.amplitude)
    and found.phase.is_near(truth.phase, share)
}

test "silence before the hit doesn't change its resonators" {
  samples = record([thud], rate, 1000)
  late = analyze(List.filled(77, F32(0.001)) + samples, rate, 1).hit
  expect late.onset == 77 and is_close(late.resonators[0], thud, 0.02)
  expect late.resonators == analyze(samples, rate, 1).hit.resonators
}

test "the caller can say where the drum was struck" {
  samples = List.filled(50, F32(0.5)) + record([thud], rate, 1000)
  hit = analyze(samples, rate, 1, Options { onset: 50 }).hit
  expect hit.onset == 50 and is_close(hit.resonators[0], thud, 0.02)
  expect analyze(samples, rate, 1, Options { onset: 1050 }).hit.attack == samples
  expect analyze(samples, rate, 1, Options { onset: 1051 }) fails :late_onset
}
