// A floor leaves out the faint resonators, and keeps the loud ones.

import math { tau }
import random
import resonators { Bend, Controls, Hit, Options, Resonator, analyze, render }
import ./noisy { Noisy, click, fallen, noise, rate, shell }
import ./plain { dot, energy_of, fade_at, is_within, mix, record }

fn tone(frequency: F64, ring: F64, amplitude: F64) -> Resonator {
  Resonator { frequency, ring, amplitude }
}

// Analyzes a recording, and checks that it comes back unedited.
fn floored(samples: [F32], floor: F64, budget: Size = 32) -> Hit {
  hit = analyze(samples, rate, budget, Options { floor }).hit
  peak = F64(samples.map(x => x.abs()).max() else 0.0)
  expect is_within(render(hit), samples.map(x => F64(x)), 1e-6 * peak)
  hit
}

fn expect_only_at(hit: Hit, frequencies: [F64]) {
  expect hit.resonators.size == frequencies.size
  expect frequencies.all(pitch => hit.resonators.any(r => r.frequency.is_near(pitch, 2.0)))
}

fn three_tones() -> List<F32> {
  record([tone(110.0, 0.8, 0.5), tone(440.0, 0.5, 0.05), tone(1500.0, 0.4, 0.005)], rate, rate)
}

test "a floor goes by the recording's peak, at any level" {
  gain = each(F32(1), F32(0.01))
  samples = three_tones().map(x => gain * x)
  expect_only_at(floored(samples, 20.5), [110.0])
  expect_only_at(floored(samples, 21.5), [110.0, 440.0])
  expect_only_at(floored(samples, 50.0), [110.0, 440.0, 1500.0])
}

test "a floor that nothing is under changes nothing" {
  samples = three_tones()
  expect analyze(samples, rate, 32, Options { floor: 50.0 }) == analyze(samples, rate, 32)
}

test "the peak may be negative, and before the onset that was given" {
  samples = [F32(-5.55)] + three_tones()
  expect_only_at(analyze(samples, rate, 32, Options { floor: 40.5, onset: 1 }).hit, [110.0])
}

test "a snare gets just its shell, and wash turns its wires off" {
  set_time_limit(120s)
  set_max_claim_steps(200_000_000)
  hit = floored(Noisy.snare.built().map(x => F32(x)), 20.0, each(32, 256))
  expect_only_at(hit, [190.0, 330.0, 410.0])
  (played, start) = (render(hit, Controls { wash: 0.0 }), rate / 50)
  expect is_within(played[start..], List.filled_by(rate - start, n => shell(start + n)), 0.02)
}

test "a hi-hat gets no resonators" {
  set_time_limit(120s)
  set_max_claim_steps(200_000_000)
  expect floored(Noisy.hat.built().map(x => F32(x)), 12.0, 256).resonators.is_empty()
}

fn block_over_whine(frequency: F64) -> List<F32> {
  record([tone(frequency, 0.1, 0.5), tone(3000.0, 8.0, 0.08)], rate, rate)
}

test "a block is found after a faint whine, and pitch moves only the block" {
  hit = floored(block_over_whine(800.0), 12.0, each(32, 1))
  expect_only_at(hit, [800.0])
  expected = block_over_whine(1600.0).map(x => F64(x))
  expect is_within(render(hit, Controls { pitch: 12.0 }), expected, 0.03)
}

test "a short tick is kept, though it has very little of the energy that a whine leaves" {
  samples = record([tone(800.0, 0.022, 0.2), tone(3000.0, 20.0, 0.15)], rate, 2 * rate)
  expect_only_at(floored(samples, 6.0), [800.0])
}

fn falling_tom() -> List<F32> {
  List.filled_by(14_400, n => {
    t = F64(n) / rate
    w = t + 0.012 * (1.0 - (-t / 0.04).exp())
    sound = [(0.5, 1.0, 110.0), (0.25, 0.7, 175.0), (0.15, 0.5, 235.0)].sum(
      ((level, ring, pitch)) => level * fallen(F64(n), ring) * (tau * pitch * w).sin()
    )

    F32(sound * fade_at(n, 2400, 14_400))
  })
}

test "a falling tom keeps its onset, end, fade and bend, even with no resonators" {
  samples = falling_tom()
  (plain, two, empty) =
    (analyze(samples, rate, 32).hit, floored(samples, 12.0), floored(samples, 1.0))
  expect_only_at(two, [110.0, 175.0])
  expect empty.resonators.is_empty() and plain.fade is not none and plain.bend is not none
  for hit in [two, empty] {
    expect hit.onset == plain.onset and hit.end == plain.end
    expect hit.fade == plain.fade and hit.bend == plain.bend
  }
}

test "a floor has to be finite, and above 0" {
  floor = each(0.0, -6.0, F64.infinity(), F64.nan())
  expect analyze([0.5], rate, 32, Options { floor }) fails :bad_options
}

test "an empty or silent recording gets no resonators" {
  expect floored(List.filled(each(0, 1000), F32(0)), 20.0).resonators.is_empty()
}

test "a faint whine doesn't count toward the depth, and loud partials do" {
  tones = [tone(3000.0, 8.0, 0.08), tone(800.0, 0.1, 0.5), tone(300.0, 0.05, 0.4)]
  samples = record(tones, rate, rate)
  expect_only_at(analyze(samples, rate, 32, Options { depth: 1.0 }).hit, [3000.0])
  expect_only_at(analyze(samples, rate, 32, Options { depth: 1.0, floor: 15.0 }).hit, [800.0])
  expect_only_at(analyze(samples, rate, 32, Options { depth: 3.0, floor: 15.0 }).hit, [
    800.0, 300.0,
  ])
}

// Whether the hit has just these resonators, each to within a tenth of its amplitude and its ring.
fn has_just(hit: Hit, tones: [Resonator]) -> Bool {
  hit.resonators.size == tones.size and tones.all(truth => hit.resonators.any(found => {
    found.frequency.is_near(truth.frequency, 0.5 / truth.ring)
      and found.amplitude.is_near(truth.amplitude, 0.1 * truth.amplitude)
      and found.ring.is_near(truth.ring, 0.1 * truth.ring)
  }))
}

// The floor that puts the line at this amplitude.
fn floor_at(amplitude: F64, samples: [F32]) -> F64 {
  20.0 * (F64(samples.map(x => x.abs()).max() else 0.0) / amplitude).log10()
}

fn played(take tones: List<Resonator>, take bend: Bend? = none, fade: Size? = none) -> List<F32> {
  hit = Hit {
    sample_rate: rate,
    onset: 0,
    resonators: tones,
    attack: [],
    end: rate / 2,
    fade,
    bend,
  }

  render(hit, tail: rate / 2)
}

test "short loud partials are found after more faint ones than the budget, faded or not" {
  set_time_limit(120s)
  var rng = random.new(each(0..6))
  loud = List.filled_by(1 + rng.below(3), order => {
    tone(300.0 + 2000.0 * F64(order), 0.03 + 0.05 * rng.float(), 0.4)
  })

  faint = List.filled_by(40, order => Resonator {
    ..tone(150.0 + 300.0 * F64(order), 2.0 + 6.0 * rng.float(), 0.03 + 0.02 * rng.float()),
    phase: tau * rng.float(),
  })

  samples = played(loud + faint, fade: [none, some(2400)][rng.below(2)])
  hit = floored(samples, floor_at(0.15, samples), [loud.size, 32][rng.below(2)])
  expect has_just(hit, loud)
}

test "a knock is found under wires after a faint whine, and the click stays in the attack" {
  (knock, stick) = (tone(800.0, 0.032, 0.4), List.filled_by(rate / 2, n => F32(click(n))))
  wires = List.filled_by(rate / 2, n => F32(0.03 * fallen(F64(n), 0.6) * noise(n)))
  samples = mix(played([knock, tone(3000.0, 8.0, 0.05)]), mix(stick, wires))
  hit = floored(samples, floor_at(0.15, samples), each(1, 32))
  expect hit.resonators.size == 1 and hit.resonators[0].frequency.is_near(800.0, 10.0)
  expect dot(hit.attack, stick).is_near(energy_of(stick), 0.2 * energy_of(stick))
}

test "a knock is found after a band of noise, whose tones each have more energy" {
  var rng = random.new(1)
  band = List.filled_by(1500, _ => Resonator {
    ..tone(15_000.0 + 3000.0 * rng.float(), 2.0, 0.015 * rng.float()),
    phase: tau * rng.float(),
  })

  samples = played([tone(800.0, 0.05, 0.4)] + band)
  expect analyze(samples, rate, 8).hit.resonators.all(each => each.frequency > 14_000.0)
  expect_only_at(floored(samples, floor_at(0.25, samples), 8), [800.0])
}

test "a falling drum's loud partial is found after a faint one, with a budget of one" {
  loud = tone(270.0, 0.08, 0.35)
  samples = played([tone(110.0, 4.0, 0.08), loud], Bend { time: 0.03, depths: [1.0] })
  expect_only_at(analyze(samples, rate, 1).hit, [110.0])
  expect has_just(floored(samples, 10.0, 1), [loud])
}

test "a drum with a budget to spare keeps its click, and gets no resonator for it" {
  tick = played([Resonator { ..tone(1000.0, 0.014, 0.5), phase: -tau / 4.0 }])
  stick = each(tick, List.filled_by(rate / 2, n => F32(click(n))))
  rest = List.filled_by(rate / 2, n => F32(shell(n) + 0.12 * fallen(F64(n), 0.5) * noise(n)))
  hit = floored(mix(stick, rest), 20.0, each(4, 32))
  expect_only_at(hit, [190.0, 330.0, 410.0])
  expect dot(hit.attack, stick).is_near(energy_of(stick), 0.2 * energy_of(stick))
}

test "a floor that cuts through hundreds of wires leaves the click in the attack" {
  set_time_limit(120s)
  set_max_claim_steps(200_000_000)
  hit = floored(Noisy.snare.built().map(x => F32(x)), 48.0, 256)
  stick = List.filled_by(rate, n => F32(click(n)))
  expect 100 < hit.resonators.size < 256
  expect dot(hit.attack, stick).is_near(energy_of(stick), 0.1 * energy_of(stick))
}
