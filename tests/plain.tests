// A slow, obvious renderer, written from the README's formula, and some measures of a sound.

import math { tau }
import random
import resonators { Bend, Controls, Hit, Resonator, SampleRate, Wash }
import ./reference/modes { bent_at }

// It plays a hit's own fade where it is, and knows nothing of what an edit does to the end, or
// of what ring does to the wash.
pub fn plain_render(hit: Hit, controls: Controls, size: Size) -> List<F64> {
  rate = F64(hit.sample_rate)
  List.filled_by(size, n => {
    var sample = if n < hit.attack.size { controls.attack * F64(hit.attack[n]) } else { 0.0 }
    if hit.wash is some(wash) and wash.samples.get(n - hit.onset) is some(washing) {
      sample += controls.wash * F64(washing)
    }

    seconds = F64(n - hit.onset) / rate
    faded = if hit.end is some(end) { fade_at(n, max(hit.fade else 1, 1), end) } else { 1.0 }
    (multiplier, w) = bent_at(seconds, hit.bend)
    for resonator in hit.resonators {
      frequency = resonator.frequency * F64(2).pow(controls.pitch / 12.0)
      if seconds < 0.0 or frequency * max(multiplier.abs(), 1.0) > rate / 2.0 { continue }
      level = resonator.amplitude * F64(1000).pow(-seconds / (resonator.ring * controls.ring))
      sample += faded * level * (tau * frequency * w + resonator.phase).cos()
    }

    sample
  })
}

// Half of them are none. The rest are over in a few samples, or outlast a hit.
pub fn random_bend(edit rng: random.Rng) -> Bend? {
  if rng.below(2) == 0 { return none }
  depths = List.filled_by(rng.below(5), _ => (rng.normal() + 1.0) * rng.float().powi(3))
  Bend { time: (-9.0 * rng.float()).exp(), depths }
}

// Noise that may start at once, and dies away or is cut off.
pub fn random_wash(edit rng: random.Rng) -> Wash {
  (size, fall) = (rng.below(1 << rng.below(13)), 0.02 * rng.float().powi(2))
  samples = List.filled_by(size, n => F32((rng.float() - 0.5) * (-fall * F64(n)).exp()))
  Wash { samples, rise: rng.below(1 << rng.below(9)) }
}

// The level at sample n of a straight fade of this length, down to nothing at the end.
pub fn fade_at(n: Int, length: Int, end: Int) -> F64 {
  (F64(end - n) / F64(length)).clamp(0.0, 1.0)
}

pub fn is_within(actual: [F32], expected: [F64], tolerance: F64) -> Bool {
  actual.size == expected.size
    and every n in 0..actual.size { (F64(actual[n]) - expected[n]).abs() <= tolerance }
}

pub fn energy_of(samples: [F32]) -> F64 { samples.sum(x => F64(x) * F64(x)) }

pub fn dot(a: [F32], b: [F32]) -> F64 { List.filled_by(a.size, n => F64(a[n]) * F64(b[n])).sum() }

pub fn mix(a: [F32], b: [F32]) -> List<F32> { List.filled_by(a.size, n => a[n] + b[n]) }

// Returns a recording of these resonators, over a burst of noise that is `click` loud at first.
pub fn record(tones: [Resonator], rate: SampleRate, size: Size, click: F64 = 0.0) -> List<F32> {
  var rng = random.new(size)
  attack =
    List.filled_by(size, n => F32(click * rng.normal() * (-400.0 * F64(n) / F64(rate)).exp()))
  hit = Hit { sample_rate: rate, onset: 0, resonators: copy tones, attack }
  plain_render(hit, Controls {}, size).map(x => F32(x))
}
