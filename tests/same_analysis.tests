// An analysis finds what the reference's does.
//
// The two round differently, so they could break a tie between two tones in different ways, and
// then go on to different answers that are equally good. That's why the seeds are fixed.

import random
import resonators { Analysis, Options, Resonator, SampleRate, analyze }
import ../demo/kit { Drum }
import ./plain { fade_at, is_within, record }
import ./reference/reference

fn expect_same(samples: [F32], rate: SampleRate, budget: Size, options: Options = Options {}) {
  Analysis { hit, errors } = analyze(samples, rate, budget, options)
  expected = reference.analyze(samples, rate, budget, options)
  expect hit.onset == expected.hit.onset and hit.resonators.size == expected.hit.resonators.size
  expect hit.end == expected.hit.end and hit.fade == expected.hit.fade
  expect hit.bend == expected.hit.bend
  for index, truth in expected.hit.resonators {
    found = hit.resonators[index]
    expect found.frequency.is_near(truth.frequency, 1e-4 / truth.ring)
    expect found.ring.is_near(truth.ring, 1e-4 * truth.ring)
    expect found.amplitude.is_near(truth.amplitude, 1e-4 * truth.amplitude)
  }

  for index, error in expected.errors { expect errors[index].is_near(error, 1e-5 * error) }
  expect is_within(hit.attack, expected.hit.attack.map(x => F64(x)), 1e-6)
  expect is_within(hit.leftover(), expected.hit.leftover().map(x => F64(x)), 1e-6)
  expect hit.wash?.rise == expected.hit.wash?.rise
}

test "the demo's drums get the reference's resonators" {
  set_time_limit(120s)
  expect_same(each(Drum.all).record(16_000, 0.6).samples, 16_000, 24)
}

test "so do they when they're gated or faded" {
  set_time_limit(120s)
  (samples, length) = (each(Drum.all).record(8000, 0.3).samples, each(1, 80, 700))
  expect_same(List.filled_by(2400, n => samples[n] * F32(fade_at(n, length, 1500))), 8000, 16)
}

test "random drums get the reference's resonators, under random options" {
  set_time_limit(120s)
  var rng = random.new(each(0..120))
  tones = List.filled_by(1 + rng.below(8), _ => Resonator {
    frequency: 2000.0 * rng.float().powi(2),
    ring: 0.01 + 3.0 * rng.float().powi(3),
    amplitude: rng.float(),
    phase: 3.0 * rng.normal(),
  })

  var samples = record(tones, 4000, 50 + rng.below(5000), click: rng.float().powi(2))
  hiss = F64(10).pow(-6.0 * rng.float())
  for edit sample in samples { sample += F32(hiss * rng.normal()) }
  options = Options {
    shortest_ring: 0.005 * F64(40).pow(rng.float()),
    longest_ring: 0.2 * F64(1000).pow(rng.float()),
    depth: 30.0 + 70.0 * rng.float(),
  }

  expect_same(samples, 4000, rng.below(30), options)
}

test "under a floor, drums with clear partials get about the reference's resonators" {
  set_time_limit(120s)
  var rng = random.new(each(0..60))

  // The faint ones ring for longer, so they're often found first.
  tones = List.filled_by(2 + rng.below(6), order => {
    is_loud = order == 0 or rng.below(2) == 0
    Resonator {
      frequency: 250.0 * F64(order + 1) + 20.0 * rng.float(),
      ring: if is_loud { 0.08 + 0.1 * rng.float() } else { 8.0 * rng.float() + 1.0 },
      amplitude: (if is_loud { 0.4 } else { 0.08 }) * (1.0 + 0.25 * rng.float()),
      phase: 3.0 * rng.normal(),
    }
  })

  samples = record(tones, 8000, 8000, click: 0.1 * rng.float())
  peak = F64(samples.map(x => x.abs()).max() else 0.0)
  (budget, options) = (rng.below(9), Options { floor: 20.0 * (peak / 0.2).log10() })
  Analysis { hit, errors } = analyze(samples, 8000, budget, options)
  expected = reference.analyze(samples, 8000, budget, options)
  expect hit.onset == expected.hit.onset and hit.resonators.size == expected.hit.resonators.size
  expect hit.end == expected.hit.end and hit.fade == expected.hit.fade
  expect hit.bend == expected.hit.bend

  // A partial that the budget didn't reach pulls at its neighbors, as it does without a floor.
  pull = if budget < tones.size { 0.2 } else { 0.01 }
  for index, truth in expected.hit.resonators {
    expect hit.resonators[index].frequency.is_near(truth.frequency, 2.0)
    expect hit.resonators[index].amplitude.is_near(truth.amplitude, pull * truth.amplitude)
  }

  for index, error in expected.errors { expect errors[index].is_near(error, 0.01 * errors[0]) }
}
