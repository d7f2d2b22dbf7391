// A floor leaves out the faint resonators, and keeps the loud ones.

import math { tau }
import resonators { Controls, Hit, Options, Resonator, analyze, render }
import ./noisy { Noisy, fallen, rate, shell }
import ./plain { fade_at, is_within, record }

fn tone(frequency: F64, ring: F64, amplitude: F64) -> Resonator {
  Resonator { frequency, ring, amplitude }
}

// Analyzes a recording, and checks that it comes back unedited.
fn floored(samples: [F32], floor: F64, budget: Size = 32) -> Hit {
  hit = analyze(samples, rate, budget, Options { floor }).hit
  peak = F64(samples.map(x => x.abs()).max() else 0.0)
  expect is_within(render(hit), samples.map(x => F64(x)), 1e-6 * peak)
  hit
}

fn expect_only_at(hit: Hit, frequencies: [F64]) {
  expect hit.resonators.size == frequencies.size
  expect frequencies.all(pitch => hit.resonators.any(r => r.frequency.is_near(pitch, 2.0)))
}

fn three_tones() -> List<F32> {
  record([tone(110.0, 0.8, 0.5), tone(440.0, 0.5, 0.05), tone(1500.0, 0.4, 0.005)], rate, rate)
}

test "a floor goes by the recording's peak, at any level" {
  gain = each(F32(1), F32(0.01))
  samples = three_tones().map(x => gain * x)
  expect_only_at(floored(samples, 20.5), [110.0])
  expect_only_at(floored(samples, 21.5), [110.0, 440.0])
  expect_only_at(floored(samples, 50.0), [110.0, 440.0, 1500.0])
}

test "a floor that nothing is under changes nothing" {
  samples = three_tones()
  expect analyze(samples, rate, 32, Options { floor: 50.0 }) == analyze(samples, rate, 32)
}

test "the peak may be negative, and before the onset that was given" {
  samples = [F32(-5.55)] + three_tones()
  expect_only_at(analyze(samples, rate, 32, Options { floor: 40.5, onset: 1 }).hit, [110.0])
}

test "a snare gets just its shell, and wash turns its wires off" {
  set_time_limit(120s)
  set_max_claim_steps(200_000_000)
  hit = floored(Noisy.snare.built().map(x => F32(x)), 20.0, each(32, 256))
  expect_only_at(hit, [190.0, 330.0, 410.0])
  (played, start) = (render(hit, Controls { wash: 0.0 }), rate / 50)
  expect is_within(played[start..], List.filled_by(rate - start, n => shell(start + n)), 0.02)
}

test "a hi-hat gets no resonators" {
  set_time_limit(120s)
  set_max_claim_steps(200_000_000)
  expect floored(Noisy.hat.built().map(x => F32(x)), 12.0, 256).resonators.is_empty()
}

fn block_over_whine(frequency: F64) -> List<F32> {
  record([tone(frequency, 0.1, 0.5), tone(3000.0, 8.0, 0.08)], rate, rate)
}

test "a block is found after a faint whine, and pitch moves only the block" {
  hit = floored(block_over_whine(800.0), 12.0)
  expect_only_at(hit, [800.0])
  expected = block_over_whine(1600.0).map(x => F64(x))
  expect is_within(render(hit, Controls { pitch: 12.0 }), expected, 0.03)
}

test "a short tick is kept, though it has very little of the energy that a whine leaves" {
  samples = record([tone(800.0, 0.022, 0.2), tone(3000.0, 20.0, 0.15)], rate, 2 * rate)
  expect_only_at(floored(samples, 6.0), [800.0])
}

fn falling_tom() -> List<F32> {
  List.filled_by(14_400, n => {
    t = F64(n) / rate
    w = t + 0.012 * (1.0 - (-t / 0.04).exp())
    sound = [(0.5, 1.0, 110.0), (0.25, 0.7, 175.0), (0.15, 0.5, 235.0)].sum(
      ((level, ring, pitch)) => level * fallen(F64(n), ring) * (tau * pitch * w).sin()
    )

    F32(sound * fade_at(n, 2400, 14_400))
  })
}

test "a falling tom keeps its onset, end, fade and bend, even with no resonators" {
  samples = falling_tom()
  (plain, two, empty) =
    (analyze(samples, rate, 32).hit, floored(samples, 12.0), floored(samples, 1.0))
  expect_only_at(two, [110.0, 175.0])
  expect empty.resonators.is_empty() and plain.fade is not none and plain.bend is not none
  for hit in [two, empty] {
    expect hit.onset == plain.onset and hit.end == plain.end
    expect hit.fade == plain.fade and hit.bend == plain.bend
  }
}

test "a floor has to be finite, and above 0" {
  floor = each(0.0, -6.0, F64.infinity(), F64.nan())
  expect analyze([0.5], rate, 32, Options { floor }) fails :bad_options
}

test "an empty or silent recording gets no resonators" {
  expect floored(List.filled(each(0, 1000), F32(0)), 20.0).resonators.is_empty()
}
