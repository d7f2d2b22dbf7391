// The rules would hold for an analysis that found nothing. These check that it finds the drum.

import random
import resonators { Controls, Hit, Options, Resonator, analyze, render }
import ./plain { energy_of, is_within, plain_render, record }

const rate = 4000
const thud = Resonator { frequency: 123.4, ring: 0.3, amplitude: 0.8, phase: 0.4 }

fn is_close(found: Resonator, truth: Resonator, share: F64) -> Bool {
  found.frequency.is_near(truth.frequency, share / truth.ring)
    and found.ring.is_near(truth.ring, share * truth.ring)
    and found.amplitude.is_near(truth.amplitude, share * truth.amplitude)
    and found.phase.is_near(truth.phase, share)
}

test "silence before the hit doesn't change its resonators" {
  samples = record([thud], rate, 1000)
  late = analyze(List.filled(77, F32(0.001)) + samples, rate, 1).hit
  expect late.onset == 77 and is_close(late.resonators[0], thud, 0.02)
  expect late.resonators == analyze(samples, rate, 1).hit.resonators
}

test "the caller can say where the drum was struck" {
  samples = List.filled(50, F32(0.5)) + record([thud], rate, 1000)
  hit = analyze(samples, rate, 1, Options { onset: 50 }).hit
  expect hit.onset == 50 and is_close(hit.resonators[0], thud, 0.02)
  expect analyze(samples, rate, 1, Options { onset: 1050 }).hit.attack == samples
  expect analyze(samples, rate, 1, Options { onset: 1051 }) fails :late_onset
}

// Three partials, anywhere in their own bands.
fn random_partials(seed: Int) -> List<Resonator> {
  var rng = random.new(seed)
  List.filled_by(3, band => Resonator {
    frequency: 80.0 + 300.0 * F64(band) + 200.0 * rng.float(),
    ring: 0.1 + 0.5 * rng.float(),
    amplitude: 0.2 + rng.float(),
    phase: 2.0 * rng.float() - 1.0,
  })
}

test "each partial of a clean hit becomes one resonator, and the rest of the budget is unspent" (
  seed: Int,
) {
  partials = random_partials(seed)
  hit = analyze(record(partials, rate, 800), rate, 20).hit
  expect hit.resonators.size == 3
  for index, found in hit.resonators.sorted_by(r => r.frequency) {
    expect is_close(found, partials[index], 0.02)
  }
}

test "an edited hit sounds like a drum that was built that way" (seed: Int) {
  partials = random_partials(seed)
  hit = analyze(record(partials, rate, 800), rate, 20, Options { depth: 90.0 }).hit
  controls = Controls { pitch: 7.0, ring: 3.0 }
  truth = Hit { sample_rate: rate, onset: 0, resonators: partials, attack: [] }
  expect is_within(render(hit, controls, 800), plain_render(truth, controls, 1600), 0.005)
}

test "two partials that beat are told apart" {
  twin = Resonator { ..thud, frequency: 131.0, amplitude: 0.5 }
  found =
    analyze(record([thud, twin], rate, 1200), rate, 20).hit.resonators.sorted_by(r => r.frequency)
  expect found.size == 2 and is_close(found[0], thud, 0.02) and is_close(found[1], twin, 0.02)
}

test "a ring that outlasts the recording is measured" {
  gong = Resonator { ..thud, ring: 8.0 }
  expect is_close(analyze(record([gong], rate, 1000), rate, 1).hit.resonators[0], gong, 0.02)
}

test "a recording that is over within half of the shortest ring still has its tone found" {
  gong = Resonator { ..thud, ring: 8.0 }
  hit = analyze(record([gong], rate, 1000), rate, 1, Options { shortest_ring: 1.0 }).hit
  expect is_close(hit.resonators[0], gong, 0.02)
}

test "a small budget goes to the strongest partial" {
  faint = Resonator { frequency: 700.0, ring: 0.3, amplitude: 0.2 }
  expect is_close(analyze(record([faint, thud], rate, 1000), rate, 1).hit.resonators[0], thud, 0.02)
}

test "the stick's click is left in the attack, and the ring isn't" {
  hit = analyze(record([thud], rate, 1000, click: 0.5), rate, 1).hit
  click = energy_of(record([], rate, 1000, click: 0.5))
  expect [hit.attack, hit.leftover()].all(left => energy_of(left).is_near(click, 0.2 * click))
  expect energy_of(hit.leftover()[80..]) < 0.1 * click
}

test "a recording's level only changes the amplitudes" {
  level = each(1e-30, 1e30)
  scaled = Resonator { ..thud, amplitude: level }
  expect is_close(analyze(record([scaled], rate, 1000), rate, 1).hit.resonators[0], scaled, 0.02)
}

test "a wood block's short partials are found" {
  partials: List<Resonator> = [
    Resonator { frequency: 318.0, ring: 0.036, amplitude: 0.36, phase: 0.5 },
    Resonator { frequency: 796.0, ring: 0.032, amplitude: 0.99, phase: 0.6 },
    Resonator { frequency: 1150.0, ring: 0.027, amplitude: 0.91, phase: -0.75 },
  ]

  hit = analyze(record(partials, 48_000, 9600), 48_000, 32).hit
  expect hit.resonators.size == 3
  for index, found in hit.resonators.sorted_by(r => r.frequency) {
    expect is_close(found, partials[index], 0.02)
  }
}
