// The rules of NOTES.md, measured from outside, on ordinary recordings and on odd ones.

import random
import resonators { Controls, Options, Resonator, SampleRate, analyze, render }
import ./plain { energy_of, is_within, plain_render, record }

fn random_drum(seed: Int) -> List<F32> {
  var rng = random.new(seed)
  tones = List.filled_by(1 + rng.below(5), _ => Resonator {
    frequency: 1000.0 * rng.float().powi(2),
    ring: 0.01 + rng.float().powi(2),
    amplitude: rng.float(),
    phase: 3.0 * rng.normal(),
  })

  List.filled(rng.below(20), F32(0)) + record(tones, 2000, rng.below(300), rng.float())
}

fn expect_rules(samples: [F32], rate: SampleRate, budget: Size, options: Options = Options {}) {
  analysis = analyze(samples, rate, budget, options)
  (hit, errors) = (analysis.hit, analysis.errors)
  expect hit.resonators.size <= budget
  expect Set.of(hit.resonators.map(r => (r.frequency.bits(), r.ring.bits()))).size
    == hit.resonators.size
  expect hit.resonators.all(r => options.shortest_ring <= r.ring <= options.longest_ring)
  expect hit.resonators.all(r => 0.0 <= r.frequency <= F64(rate) / 2.0)
  expect errors.size == hit.resonators.size + 1
  expect every i in 1..errors.size { errors[i] < errors[i - 1] }
  expect hit.attack.size == samples.size
  expect render(hit, tail: 100)[samples.size..].all(x => x == 0.0)

  // The second term is the gap between the smallest F32s.
  tolerance = 1e-6 * F64(samples.map(x => x.abs()).max() else 0.0) + 1.5e-45
  expect is_within(render(hit), samples.map(x => F64(x)), tolerance)
  expect is_within(samples, plain_render(hit, Controls {}, samples.size), tolerance)
}

test "the rules hold for drums" (seed: Int, budget: u8) {
  expect_rules(random_drum(seed), 2000, budget % 12)
}

test "the rules hold for any samples, at any rate" (
  samples: List<i16>,
  rate: SampleRate,
  budget: Size,
) {
  expect_rules(samples.map(x => F32(x) / 32768.0), rate, budget)
}

type Shape =
  | silence
  | constant
  | alternating
  | first_only
  | last_only
  | ramp
  | growing
  | square
  | noise

fn shaped(shape: Shape, size: Size, level: F64) -> List<F32> {
  var rng = random.new(size)
  List.filled_by(
    size,
    n => F32(
      level * match shape {
        :silence => 0.0
        :constant => 1.0
        :alternating => if n % 2 == 0 { 1.0 } else { -1.0 }
        :first_only => if n == 0 { 1.0 } else { 0.0 }
        :last_only => if n == size - 1 { 1.0 } else { 0.0 }
        :ramp => F64(n) / F64(size)
        :growing => F64(n) / F64(size) * F64(n).sin()
        :square => if n % 14 < 7 { 1.0 } else { -1.0 }
        :noise => 2.0 * rng.float() - 1.0
      }
    ),
  )
}

test "the rules hold for sounds that aren't drums, however short, quiet or loud" {
  expect_rules(shaped(each(Shape.all), each(0, 1, 2, 3, 70), each(1e-44, 1.0, 1e37)), 2000, 8)
}

test "the rules hold for extreme options" {
  shortest_ring = each(5e-324, 0.001, 1e308)
  options = Options {
    shortest_ring,
    longest_ring: each(shortest_ring, 1e308),
    depth: each(5e-324, 1e308),
  }

  expect_rules(random_drum(3), each(1, 2000, 0xffff_ffff), 6, options)
}

test "each further resonator leaves less in the attack, by the amount that is reported" (
  seed: Int,
) {
  samples = random_drum(seed)
  errors = analyze(samples, 2000, 5).errors
  var before = F64.infinity()
  for budget, error in errors {
    hit = analyze(samples, 2000, budget).hit
    left = energy_of(hit.attack[hit.onset..])
    expect hit.resonators.size == budget and left < before and left.is_near(error, 1e-6 * error)
    before = left
  }
}

test "a bad recording or bad options are refused" {
  bad = each(F64.nan(), F64.infinity(), -F64.infinity())
  expect analyze([0.5, F32(bad)], 2000, 4) fails :bad_sample(1)

  options = each(
    Options { shortest_ring: bad },
    Options { longest_ring: bad },
    Options { depth: bad },
    Options { shortest_ring: 0.0 },
    Options { shortest_ring: 2.0, longest_ring: 1.0 },
    Options { depth: 0.0 },
  )

  expect analyze([0.5], 2000, 4, options) fails :bad_options
}

test "an attack that would overflow is refused" {
  var samples = List.filled(100, F32.max_value())
  samples[50] = -F32.max_value()
  expect analyze(samples, 2000, 1) fails :too_loud
}
