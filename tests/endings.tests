// An edit leaves the end of a faded, gated or trimmed recording as clean as it was.

import math { tau }
import resonators { Controls, Hit, analyze, render }
import ./plain { fade_at, is_within }

const rate = 48_000

fn partial(n: Int, amplitude: F64, ring: F64, frequency: F64) -> F64 {
  seconds = F64(n) / rate
  amplitude * F64(1000).pow(-seconds / ring) * (tau * frequency * seconds).sin()
}

// A kick that was built with this pitch and ring.
fn kick(size: Size, controls: Controls = Controls {}) -> List<F64> {
  frequency = 50.0 * (controls.pitch / 12.0).exp2()
  List.filled_by(size, n => partial(n, 0.8, 3.0 * controls.ring, frequency))
}

fn tom(size: Size) -> List<F64> {
  List.filled_by(size, n => {
    click = 0.3 * F64(1000).pow(-F64(n) / 240.0) * F64(n * n).cos_full_range()
    partial(n, 0.5, 2.0, 110.0)
      + partial(n, 0.25, 1.5, 175.0)
      + partial(n, 0.15, 1.0, 235.0)
      + click
  })
}

fn faded(sound: [F64], length: Size, end: Size) -> List<F64> {
  List.filled_by(sound.size, n => sound[n] * fade_at(n, length, end))
}

// Analyzes a sound, and checks that it comes back unedited.
fn hit_of(sound: [F64]) -> Hit {
  samples = sound.map(x => F32(x))
  hit = analyze(samples, rate, 32).hit
  peak = F64(samples.map(x => x.abs()).max() else 0.0)
  expect is_within(render(hit), samples.map(x => F64(x)), 1e-6 * peak)
  hit
}

// The largest step from 0.4 s on, counting the one to silence after the last sample.
fn jump_in(samples: [F32]) -> F32 {
  List
      .filled_by(
        samples.size + 1 - 19_200,
        n => ((samples.get(19_200 + n) else 0.0) - samples[19_199 + n]).abs(),
      )
      .max()
    else 0.0
}

test "a kick that was cut at a zero crossing ends with no click" {
  hit = hit_of(kick(24_000))
  expect hit.resonators.size == 1 and hit.end == 24_000

  (lower, damped) = (Controls { pitch: -5.0 }, Controls { ring: 0.25 })
  expect jump_in(render(hit, lower)) <= 0.01
  expect is_within(render(hit, lower)[..22_560], kick(22_560, lower), 0.02)
  expect is_within(render(hit, damped), kick(24_000, damped), 0.02)
}

test "a gated tom is silent after its gate, with or without dither" {
  set_time_limit(120s)
  (gated, dither) = (faded(tom(48_000), 480, 14_400), each(0.0, 0.00003))
  hit = hit_of(List.filled_by(48_000, n => gated[n] + dither * F64(n * n * n).cos_full_range()))
  for controls in [Controls { pitch: -5.0 }, Controls { ring: 0.25 }, Controls { attack: 0.0 }] {
    expect render(hit, controls)[14_880..].all(x => x.abs() <= 0.001)
  }
}
