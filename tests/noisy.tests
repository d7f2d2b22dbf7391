// Drums that are mostly noise, built with any pitch and ring.

import math { tau }
import resonators { Controls, Hit, Voice, analyze, render }
import ./plain { energy_of, is_within }

pub const rate = 48_000

// A level that has had n samples to fall by 60 dB in each `ring` seconds.
pub fn fallen(n: F64, ring: F64) -> F64 { F64(1000).pow(-n / rate / ring) }

// A noise that is the same at every call, with an RMS level of 0.7.
pub fn noise(n: Int, scale: Int = 1) -> F64 { F64(scale * n * n * n).cos_full_range() }

pub fn click(n: Int) -> F64 { 0.5 * fallen(F64(n), 0.01) * F64(n * n).cos_full_range() }

pub fn shell(n: Int, controls: Controls = Controls {}) -> F64 {
  turn = tau * (controls.pitch / 12.0).exp2() * F64(n) / rate
  [(0.4, 0.25, 190.0), (0.25, 0.2, 330.0), (0.15, 0.15, 410.0)].sum(((level, ring, pitch)) => {
    level * fallen(F64(n), ring * controls.ring) * (pitch * turn).sin()
  })
}

pub type Noisy = snare | hat | cymbal

pub fn Noisy.built(self, size: Size = rate, controls: Controls = Controls {}) -> List<F64> {
  List.filled_by(size, n => {
    age = F64(n) / controls.ring
    click(n) + match self {
      :snare => shell(n, controls) + 0.12 * fallen(age, 0.5) * noise(n)
      :hat => 0.1 * fallen(age, 1.0) * noise(n)
      :cymbal => 0.2 * fallen(age, 0.4) * noise(n) + 0.1 * fallen(age, 1.2) * dull_noise(n)
    }
  })
}

fn dull_noise(n: Int) -> F64 { [0, 1, 2, 3, 4, 5, 6, 7].sum(k => noise(n + k, 2)) / 8.0 }

// Rule 4's.
pub fn tolerance_of(sound: [F64]) -> F64 { 1e-6 * (sound.map(x => x.abs()).max() else 0.0) }

// Analyzes a sound, and checks that it comes back unedited.
pub fn hit_of(sound: [F64], budget: Size = 32) -> Hit {
  samples = sound.map(x => F32(x))
  hit = analyze(samples, rate, budget).hit
  expect is_within(render(hit), samples.map(x => F64(x)), tolerance_of(sound))
  hit
}

pub fn level_of(samples: [F32]) -> F64 { (energy_of(samples) / F64(samples.size)).sqrt() }

pub fn differences(samples: [F32]) -> List<F32> {
  List.filled_by(samples.size, n => samples[n] - samples[max(n - 1, 0)])
}

// Returns the most decibels between two sounds' levels, or their brightness, in any 20 ms after the
// opening where the built one can be heard. One follows the other if that's at most 3.
pub fn worst_gap(played: [F32], built: [F64]) -> F64 {
  expected = built.map(x => F32(x))
  max(level_gap(played, expected), level_gap(differences(played), differences(expected)))
}

fn level_gap(played: [F32], expected: [F32]) -> F64 {
  var worst = 0.0
  for at in 480..=expected.size - 960 by 960 {
    (level, wanted) = (level_of(played[at..at + 960]), level_of(expected[at..at + 960]))
    if wanted > 0.001 { worst = max(worst, 20.0 * (level / wanted).log10().abs()) }
  }

  worst
}

// Plays in buffers of up to `buffer` samples, and turns ring at each of these samples.
pub fn play_turned(
  edit voice: Voice,
  turns: [(Size, F64)],
  size: Size,
  buffer: Size = 120,
) -> List<F32> {
  var heard = List.filled(size, F32(9))
  for index, (start, ring) in turns {
    voice.set_controls(Controls { ring })
    if index == 0 { voice.strike() }
    end = turns.get(index + 1)?.0 else size
    for at in start..end by buffer { voice.fill(edit heard[at..min(at + buffer, end)]) }
  }

  heard
}
