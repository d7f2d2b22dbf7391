// An edit leaves the end of a faded, gated or trimmed recording as clean as it was.

import math { pi, tau }
import random
import resonators { Controls, Hit, Options, Resonator, Voice, analyze, render }
import ../demo/kit { Drum }
import ./plain { fade_at, is_within, plain_render }

const rate = 48_000

fn partial(n: Int, amplitude: F64, ring: F64, frequency: F64) -> F64 {
  seconds = F64(n) / rate
  amplitude * F64(1000).pow(-seconds / ring) * (tau * frequency * seconds).sin()
}

// A kick that was built with this pitch and ring.
fn kick(size: Size, controls: Controls = Controls {}) -> List<F64> {
  frequency = 50.0 * (controls.pitch / 12.0).exp2()
  List.filled_by(size, n => partial(n, 0.8, 3.0 * controls.ring, frequency))
}

fn tom(size: Size) -> List<F64> {
  List.filled_by(size, n => {
    click = 0.3 * F64(1000).pow(-F64(n) / 240.0) * F64(n * n).cos_full_range()
    partial(n, 0.5, 2.0, 110.0)
      + partial(n, 0.25, 1.5, 175.0)
      + partial(n, 0.15, 1.0, 235.0)
      + click
  })
}

fn faded(sound: [F64], length: Size, end: Size) -> List<F64> {
  List.filled_by(sound.size, n => sound[n] * fade_at(n, length, end))
}

// Analyzes a sound, and checks that it comes back unedited.
fn hit_of(sound: [F64]) -> Hit {
  samples = sound.map(x => F32(x))
  hit = analyze(samples, rate, 32).hit
  peak = F64(samples.map(x => x.abs()).max() else 0.0)
  expect is_within(render(hit), samples.map(x => F64(x)), 1e-6 * peak)
  hit
}

// The largest step from 0.4 s on, counting the one to silence after the last sample.
fn jump_in(samples: [F32]) -> F32 {
  List
      .filled_by(
        samples.size + 1 - 19_200,
        n => ((samples.get(19_200 + n) else 0.0) - samples[19_199 + n]).abs(),
      )
      .max()
    else 0.0
}

test "a kick that was cut at a zero crossing ends with no click" {
  hit = hit_of(kick(24_000))
  expect hit.resonators.size == 1 and hit.end == 24_000 and hit.fade is none

  (lower, damped) = (Controls { pitch: -5.0 }, Controls { ring: 0.25 })
  expect jump_in(render(hit, lower)) <= 0.01
  expect is_within(render(hit, lower)[..22_560], kick(22_560, lower), 0.02)
  expect is_within(render(hit, damped), kick(24_000, damped), 0.02)
}

test "a gated tom is silent after its gate, with or without dither" {
  set_time_limit(120s)
  (gated, dither) = (faded(tom(48_000), 480, 14_400), each(0.0, 0.00003))
  hit = hit_of(List.filled_by(48_000, n => gated[n] + dither * F64(n * n * n).cos_full_range()))
  for controls in [Controls { pitch: -5.0 }, Controls { ring: 0.25 }, Controls { attack: 0.0 }] {
    expect render(hit, controls)[14_880..].all(x => x.abs() <= 0.001)
  }
}

test "a kick with a short fade ends with no click" {
  set_time_limit(120s)
  hit = hit_of(faded(kick(24_000), 480, 24_000))
  for controls in [Controls { pitch: 1.0 }, Controls { pitch: -5.0 }, Controls { attack: 0.0 }] {
    expect jump_in(render(hit, controls)) <= 0.01
  }
}

fn faded_kick() -> Hit { hit_of(faded(kick(24_000), 4800, 24_000)) }

test "a faded kick that is damped or pitched is the kick built that way, with the same fade" {
  set_time_limit(120s)
  hit = faded_kick()
  for controls in [Controls { ring: 0.25 }, Controls { pitch: -5.0 }] {
    expect is_within(render(hit, controls), faded(kick(24_000, controls), 4800, 24_000), 0.02)
  }
}

test "a longer ring moves a kick's fade later" {
  set_time_limit(120s)
  longer = Controls { ring: 2.0 }
  samples = render(faded_kick(), longer, 30_000)
  expect is_within(samples[..38_400], kick(38_400, longer), 0.02)
  expect jump_in(samples) <= 0.01 and samples[48_000..].all(x => x == 0.0)
}

test "a tom with a curved fade ends with no click, and the curve gets no resonators" {
  set_time_limit(120s)
  sound = tom(24_000)
  hit = hit_of(List.filled_by(24_000, n => {
    sound[n] * (1.0 - (pi * fade_at(n, 9600, 24_000)).cos()) / 2.0
  }))

  expect jump_in(render(hit, Controls { pitch: -5.0 })) <= 0.01
  expect hit.resonators.size == 3 and hit.fade is not none
}

// Plays for 3 s, and turns the controls at sample 21,600.
fn play_turned(hit: Hit, before: Controls, after: Controls, size: Size) -> List<F32> {
  var voice = Voice(hit, before), heard = List.filled(3 * rate, F32(9))
  voice.strike()
  for at in 0..heard.size by size {
    if at == 21_600 { voice.set_controls(after) }
    voice.fill(edit heard[at..at + size])
  }

  expect voice.is_finished()
  heard
}

test "controls that are turned in the middle of a kick's fade make no click" {
  set_time_limit(120s)
  hit = faded_kick()
  for (before, after) in [
    (Controls {}, Controls { ring: 4.0 }),
    (Controls { ring: 4.0 }, Controls { ring: 0.25 }),
    (Controls {}, Controls { pitch: -5.0 }),
  ] {
    heard = play_turned(hit, before, after, 120)
    expect jump_in(heard) <= 0.01 and heard == play_turned(hit, before, after, 1)
  }
}

// The rest are drawn, at a rate that keeps them quick.
const low_rate = 4000

// Up to three partials that ring for a while, anywhere in their own bands.
fn random_drum(edit rng: random.Rng) -> Hit {
  resonators = List.filled_by(1 + rng.below(3), band => Resonator {
    frequency: 40.0 + 150.0 * F64(band) + 100.0 * rng.float(),
    ring: 1.0 + 2.0 * rng.float(),
    amplitude: 0.1 + 0.2 * rng.float(),
    phase: 2.0 * rng.float() - 1.0,
  })

  Hit { sample_rate: low_rate, onset: 0, resonators, attack: [] }
}

type Format = float | rounded | dithered

// Returns a sound as a library might store it: in floats, or in 16 bits.
fn stored(sound: [F64], edit rng: random.Rng) -> List<F32> {
  format = Format.all[rng.below(Format.all.size)]
  sound.map(x => F32(match format {
    :float => x
    :rounded => (x * 32768.0).round() / 32768.0
    :dithered => (x * 32768.0 + rng.float() - rng.float()).round() / 32768.0
  }))
}

fn expect_silence_after_gate(seed: Int) {
  var rng = random.new(seed)
  (drum, shut) = (random_drum(edit rng), 100 + rng.below(1000))
  sound = plain_render(drum, Controls {}, shut + 40 + rng.below(400))
  samples = stored(faded(sound, 1 + rng.below(1 << rng.below(7)), shut), edit rng)
  hit = analyze(samples, low_rate, rng.below(5)).hit
  controls = Controls { pitch: 24.0 * rng.float() - 12.0, ring: 1.0 - 0.9 * rng.float() }
  expect render(hit, controls, 100)[shut..] == samples[shut..] + [F32(0); 100]

  // Nor does the hit end before its sound does.
  expect samples[hit.end else 0..].all(x => x.abs() < 0.001)
}

test "whatever a gate shuts on, an edit adds nothing to the silence after it" (seed: Int) {
  expect_silence_after_gate(seed)
}

test "that holds for a short, sparse dither too" {
  expect_silence_after_gate(each(545, 4243, 14_765))
}

test "however a drum was faded, an edit is the drum built that way with the same fade" (seed: Int) {
  var rng = random.new(seed)
  (drum, end) = (random_drum(edit rng), 1000 + rng.below(1000))
  length = min(20 + rng.below(1 << (3 + rng.below(8))), end / 2)
  sound = plain_render(drum, Controls {}, end + 400 * rng.below(2))
  hit = analyze(stored(faded(sound, length, end), edit rng), low_rate, 8, Options { onset: 0 }).hit
  controls = Controls { pitch: 24.0 * rng.float() - 12.0, ring: 1.0 - 0.9 * rng.float() }
  expected = faded(plain_render(drum, controls, sound.size), length, end)
  expect is_within(render(hit, controls), expected, 0.02)
}

test "a drum that was cut off gets no fade, even at a zero crossing" (seed: Int) {
  var rng = random.new(seed), size = 600 + rng.below(1000)
  sound = plain_render(random_drum(edit rng), Controls {}, 2000)
  if each(false, true) {
    while sound[size - 1] * sound[size] > 0.0 { size += 1 }
  }

  hit = analyze(stored(sound[..size], edit rng), low_rate, 8).hit
  expect hit.end == size and hit.fade is none
}

fn expect_died_away(seed: Int) {
  var rng = random.new(seed)
  controls = Controls { ring: 0.02 + 0.1 * rng.float() }
  samples = stored(plain_render(random_drum(edit rng), controls, 1600 + rng.below(1000)), edit rng)
  hit = analyze(samples, low_rate, 8).hit
  expect hit.end == samples.size and hit.fade is none
}

test "a sound that died away ends with its recording, whatever silence follows" (seed: Int) {
  expect_died_away(seed)
}

test "the last steps of a sound that was rounded to 16 bits aren't dither" {
  expect_died_away(each(30_176, 54_187, 69_556))
}

test "a gate is found even if the sound lingers near zero as it shuts" {
  sound = List.filled_by(6000, n => 0.3 * (F64(4800 - n) / 200.0).sin().powi(5))
  expect hit_of(faded(sound, 1, 4800)).end == 4800
}

// Its pitch bends too much to forecast, and it has too few cycles for its level to show a fade.
fn bent_kick(length: Size, end: Size) -> List<F64> {
  faded(Drum.kick.record(rate, 0.25).samples.map(x => F64(x)), length, end)
}

test "a short kick that bends is silent after a slow gate" {
  set_time_limit(120s)
  end = each(5000, 5400, 5800, 6200)
  samples = render(hit_of(bent_kick(4800, end)), Controls { pitch: -5.0 })
  expect samples[end..].all(x => x.abs() <= 0.001)
}

test "and it ends with no click after a short fade" {
  set_time_limit(120s)
  end = each(5100, 6100, 7100, 8100)
  expect render(hit_of(bent_kick(480, end)), Controls { pitch: -5.0 })[end - 1].abs() <= 0.01
}

test "a snare that had nearly died away under a long fade is silent after it" {
  set_time_limit(120s)
  (number, end) = each((71, 8793), (871, 8720))
  var rng = random.new(end)
  sound = Drum.snare.record(rate, 1.2, u32(number)).samples[..end + 2400].map(x => F64(x))
  hit = hit_of(faded(sound, 4800, end)
    .map(x => { (x * 32768.0 + rng.float() - rng.float()).round() / 32768.0 }))

  for controls in [Controls { pitch: -5.0 }, Controls { ring: 0.9 }] {
    expect render(hit, controls)[end..].all(x => x.abs() <= 0.0001)
  }
}

test "a last sample of zero is a gate only if the sound jumps to it" {
  expect hit_of(kick(4800) + [0.0]).end == 4801
  expect hit_of(kick(5000) + [0.0]).end == 5000
}

test "a tom that dies away keeps its three resonators and its end, and gets no fade" {
  set_time_limit(120s)
  hit = hit_of(tom(192_000))
  expect hit.end == 192_000 and hit.fade is none and hit.resonators.size == 3
  for index, found in hit.resonators.sorted_by(r => r.frequency) {
    expect found.frequency.is_near([110.0, 175.0, 235.0][index], 0.01)
  }
}
