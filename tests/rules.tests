// The rules of NOTES.md, measured from outside, on ordinary recordings and on odd ones.

import math { pi, tau }
import random
import resonators { Bend, Controls, Hit, Options, Resonator, SampleRate, analyze, render }
import ../demo/kit { Drum }
import ./plain { energy_of, fade_at, is_within, plain_render, record }

fn random_drum(seed: Int) -> List<F32> {
  var rng = random.new(seed)
  tones = List.filled_by(1 + rng.below(5), _ => Resonator {
    frequency: 1000.0 * rng.float().powi(2),
    ring: 0.01 + rng.float().powi(2),
    amplitude: rng.float(),
    phase: 3.0 * rng.normal(),
  })

  List.filled(rng.below(20), F32(0)) + record(tones, 2000, rng.below(300), rng.float())
}

fn expect_rules(samples: [F32], rate: SampleRate, budget: Size, options: Options = Options {}) {
  analysis = analyze(samples, rate, budget, options)
  (hit, errors) = (analysis.hit, analysis.errors)
  expect hit.resonators.size <= budget
  expect Set.of(hit.resonators.map(r => (r.frequency.bits(), r.ring.bits()))).size
    == hit.resonators.size
  expect hit.resonators.all(r => options.shortest_ring <= r.ring <= options.longest_ring)
  expect hit.resonators.all(r => 0.0 <= r.frequency <= F64(rate) / 2.0)
  expect errors.size == hit.resonators.size + 1
  expect every i in 1..errors.size { errors[i] < errors[i - 1] }
  expect hit.attack.size == samples.size
  expect render(hit, Controls { pitch: 1.0, ring: 0.9 })[hit.end else 0..]
    == samples[hit.end else 0..]
  expect render(hit, tail: 100)[samples.size..].all(x => x == 0.0)

  // The second term is the gap between the smallest F32s.
  tolerance = 1e-6 * F64(samples.map(x => x.abs()).max() else 0.0) + 1.5e-45
  expect is_within(render(hit), samples.map(x => F64(x)), tolerance)
  expect is_within(samples, plain_render(hit, Controls {}, samples.size), tolerance)
}

test "the rules hold for drums" (seed: Int, budget: u8) {
  expect_rules(random_drum(seed), 2000, budget % 12)
}

fn faded_drum(seed: Int) -> List<F32> {
  var rng = random.new(seed), samples = random_drum(seed)
  (end, length, power) = (rng.below(320), 1 + rng.below(1 << rng.below(10)), 3.0 * rng.float())
  for n, edit sample in samples { sample *= F32(fade_at(n, length, end).pow(power)) }
  samples
}

test "the rules hold for drums that were faded or gated, along any curve" (seed: Int, budget: u8) {
  expect_rules(faded_drum(seed), 2000, budget % 12)
}

test "the rules hold for any samples, at any rate" (
  samples: List<i16>,
  rate: SampleRate,
  budget: Size,
) {
  expect_rules(samples.map(x => F32(x) / 32768.0), rate, budget)
}

// Its hit may have a bend that falls, rises or does both, and a fade that cuts the bend short.
fn bent_drum(seed: Int) -> List<F32> {
  var rng = random.new(seed)
  tones = List.filled_by(1 + rng.below(4), _ => Resonator {
    frequency: 400.0 * rng.float().powi(2),
    ring: 0.05 + rng.float(),
    amplitude: rng.float(),
    phase: tau * rng.float(),
  })

  size = rng.below(600)
  hit = Hit {
    sample_rate: 2000,
    onset: 0,
    resonators: tones,
    attack: List.filled_by(size, n => F32(0.1 * rng.normal() * (-F64(n) / 5.0).exp())),
    end: size,
    fade: if rng.below(2) == 0 { none } else { 1 + rng.below(200) },
    bend: Bend {
      time: 0.003 + 0.1 * rng.float(),
      depths: [4.0 * rng.float().powi(2), 1.5 * rng.float() - 0.5],
    },
  }

  render(hit)
}

test "the rules hold for drums whose pitch bends" (seed: Int, budget: u8) {
  expect_rules(bent_drum(seed), 2000, budget % 12)
}

type Shape =
  | silence
  | constant
  | alternating
  | first_only
  | last_only
  | ramp
  | growing
  | square
  | noise

fn shaped(shape: Shape, size: Size, level: F64) -> List<F32> {
  var rng = random.new(size)
  List.filled_by(
    size,
    n => F32(
      level * match shape {
        :silence => 0.0
        :constant => 1.0
        :alternating => if n % 2 == 0 { 1.0 } else { -1.0 }
        :first_only => if n == 0 { 1.0 } else { 0.0 }
        :last_only => if n == size - 1 { 1.0 } else { 0.0 }
        :ramp => F64(n) / F64(size)
        :growing => F64(n) / F64(size) * F64(n).sin()
        :square => if n % 14 < 7 { 1.0 } else { -1.0 }
        :noise => 2.0 * rng.float() - 1.0
      }
    ),
  )
}

test "the rules hold for sounds that aren't drums, however short, quiet or loud" {
  expect_rules(shaped(each(Shape.all), each(0, 1, 2, 3, 70), each(1e-44, 1.0, 1e37)), 2000, 8)
}

// Adds a sound that may start late, never die away, or lie at either end of the spectrum.
fn add_odd_sound(edit sound: [F64], edit rng: random.Rng) {
  angle = [0.0, pi, 0.01 * rng.float(), pi * rng.float(), pi * rng.float()][rng.below(5)]
  decay = if rng.below(3) == 0 { 0.0 } else { (-14.0 * rng.float()).exp() }
  (kind, level, phase) = (rng.below(8), (-6.0 * rng.float().powi(2)).exp(), tau * rng.float())
  start = if rng.below(3) == 0 { rng.below(sound.size) } else { 0 }
  size = F64(sound.size)
  for n, edit sample in sound[start..] {
    (wave, progress) = ((angle * F64(n) + phase).cos(), F64(n) / size)
    sample += level * (-decay * F64(n)).exp() * match kind {
      0 => 0.1 * rng.normal()
      1 => if wave > 0.0 { 1.0 } else { -1.0 }
      2 => wave * progress
      3 => (angle * F64(n) * progress).cos()
      else => wave
    }
  }
}

fn odd_mix(edit rng: random.Rng) -> (List<F32>, Options) {
  var sound = List.filled(1 + rng.below(1 << (2 + rng.below(11))), 0.0)
  for _ in 0..1 + rng.below(6) { add_odd_sound(edit sound, edit rng) }
  clip = if rng.below(4) == 0 { (-6.0 * rng.float()).exp() } else { 9.0 }
  shortest_ring = (12.0 * rng.float() - 9.0).exp()
  options = Options {
    shortest_ring,
    longest_ring: shortest_ring * [1.0, 1e3, 1e9][rng.below(3)],
    depth: [60.0, 300.0][rng.below(2)],
    onset: if rng.below(2) == 0 { 0 } else { none },
  }

  (sound.map(x => F32(x.clamp(-clip, clip))), options)
}

test "the rules hold for mixes of odd sounds, clipped or not, under any options" (seed: Int) {
  var rng = random.new(seed)
  (samples, options) = odd_mix(edit rng)
  expect_rules(samples, [u32(100), 8000, 192_000][rng.below(3)], rng.below(20), options)
}

fn expect_floor_rules(
  samples: [F32],
  rate: SampleRate,
  budget: Size,
  options: Options,
  floor: F64,
) {
  expect_rules(samples, rate, budget, Options { ..options, floor })
  plain = analyze(samples, rate, budget, options)
  floored = analyze(samples, rate, budget, Options { ..options, floor })
  level = F64(samples.map(x => x.abs()).max() else 0.0) * F64(10).pow(-floor / 20.0)
  expect floored.hit.resonators.all(r => r.amplitude.abs() >= level)
  expect floored.hit.onset == plain.hit.onset and floored.hit.end == plain.hit.end
  expect floored.hit.fade == plain.hit.fade and floored.hit.bend == plain.hit.bend
  expect floored == plain or plain.hit.resonators.any(r => r.amplitude.abs() < level)
}

test "the rules hold under a floor, for steady, faded and bent drums" (seed: Int, budget: u8) {
  var rng = random.new(seed)
  samples = [random_drum(seed), faded_drum(seed), bent_drum(seed)][rng.below(3)]
  expect_floor_rules(samples, 2000, budget % 12, Options {}, 0.1 + 60.0 * rng.float().powi(2))
}

test "the rules hold under a floor, for odd sounds and any options" (seed: Int) {
  var rng = random.new(seed)
  (samples, options) = odd_mix(edit rng)
  (rate, floor) = ([u32(100), 8000, 192_000][rng.below(3)], 0.1 + 60.0 * rng.float().powi(2))
  expect_floor_rules(samples, rate, rng.below(20), options, floor)
}

test "the rules hold for extreme floors, however short, quiet or loud the sound" {
  samples = shaped(each(Shape.all), each(0, 1, 3, 70), each(1e-44, 1.0, 1e37))
  expect_floor_rules(samples, 2000, 8, Options {}, each(5e-324, 10.0, 1e308))
}

test "the rules hold for extreme options" {
  shortest_ring = each(5e-324, 0.001, 1e308)
  options = Options {
    shortest_ring,
    longest_ring: each(shortest_ring, 1e308),
    depth: each(5e-324, 1e308),
  }

  expect_rules(random_drum(3), each(1, 2000, 0xffff_ffff), 6, options)
}

// A smaller budget stops the same search sooner, so its leftover shows what each step really left.
fn expect_each_step_helps(samples: [F32], rate: SampleRate, most: Size) {
  errors = analyze(samples, rate, most).errors
  var before = F64.infinity()
  for budget, error in errors {
    hit = analyze(samples, rate, budget).hit
    left = energy_of(hit.leftover()[hit.onset..])
    expect hit.resonators.size == budget and left < before and left.is_near(error, 1e-6 * error)
    before = left
  }
}

test "each further resonator leaves less, by the amount that is reported" (seed: Int) {
  expect_each_step_helps(random_drum(seed), 2000, 5)
}

test "so does each on a drum that was once given a bend at some budgets and not at others" {
  expect_each_step_helps(random_drum(20), 2000, 5)
}

test "so does each on a drum that dies away so fast that it could pass for a gate or a fade" {
  expect_each_step_helps(random_drum(each(1893, 2432, 2586, 9937, 25_518, 29_286)), 2000, 5)
}

test "so does each of many, on a drum with a bend or with wires" {
  set_time_limit(480s)
  expect_each_step_helps(each(Drum.all).record(8000, 0.3).samples, 8000, 20)
}

test "so does each on a drum that was faded, although its tones are fitted with the fade off" {
  set_time_limit(120s)
  samples = each(Drum.all).record(8000, 0.3).samples
  length = each(80, 700)
  faded = List.filled_by(2400, n => samples[n] * F32(fade_at(n, length, 1500)))
  expect analyze(faded, 8000, 8).hit.fade is not none
  expect_each_step_helps(faded, 8000, 8)
}

test "a bad recording or bad options are refused" {
  bad = each(F64.nan(), F64.infinity(), -F64.infinity())
  expect analyze([0.5, F32(bad)], 2000, 4) fails :bad_sample(1)

  options = each(
    Options { shortest_ring: bad },
    Options { longest_ring: bad },
    Options { depth: bad },
    Options { shortest_ring: 0.0 },
    Options { shortest_ring: 2.0, longest_ring: 1.0 },
    Options { depth: 0.0 },
  )

  expect analyze([0.5], 2000, 4, options) fails :bad_options
}

test "a leftover that would overflow is refused" {
  var samples = List.filled(100, F32.max_value())
  samples[50] = -F32.max_value()
  expect analyze(samples, 2000, 1) fails :too_loud
}

// Partials that all start at their crest, clipped so hard that the first sample is like any other.
// Their resonators put that crest back, and so the attack has to cancel it.
fn clipped_cymbal() -> List<F32> {
  var rng = random.new(3)
  tones = List.filled_by(300, _ => Resonator {
    frequency: 300.0 + 20_000.0 * rng.float(),
    ring: 4.0,
    amplitude: 3.0 * (2.0 / 300.0).sqrt(),
  })

  hit = Hit { sample_rate: 48_000, onset: 0, resonators: tones, attack: [] }
  render(hit, tail: 24_000).map(x => 0.85 * x.clamp(-1.0, 1.0))
}

test "a cymbal that was clipped hard is analyzed" {
  set_time_limit(300s)
  samples = clipped_cymbal()
  hit = analyze(samples, 48_000, 300).hit
  expect is_within(render(hit), samples.map(x => F64(x)), 0.85e-6)
  expect hit.resonators.size >= 150
}
