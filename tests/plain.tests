// A slow, obvious renderer, written from the README's formula, and some measures of a sound.

import math { tau }
import resonators { Controls, Hit }

pub fn plain_render(hit: Hit, controls: Controls, size: Size) -> List<F64> {
  rate = F64(hit.sample_rate)
  List.filled_by(size, n => {
    var sample = if n < hit.attack.size { controls.attack * F64(hit.attack[n]) } else { 0.0 }
    seconds = F64(n - hit.onset) / rate
    for resonator in hit.resonators {
      frequency = resonator.frequency * F64(2).pow(controls.pitch / 12.0)
      if seconds < 0.0 or frequency > rate / 2.0 { continue }
      level = resonator.amplitude * F64(1000).pow(-seconds / (resonator.ring * controls.ring))
      sample += level * (tau * frequency * seconds + resonator.phase).cos()
    }

    sample
  })
}

pub fn is_within(actual: [F32], expected: [F64], tolerance: F64) -> Bool {
  actual.size == expected.size
    and every n in 0..actual.size { (F64(actual[n]) - expected[n]).abs() <= tolerance }
}
