// Made-up drums, so that the demo and the benchmark need no recordings.

import math { tau }
import random

// Each has partials that are `spread` times as far apart as a drumhead's, above the lowest `pitch`.
// A hard strike starts them `bend` too sharp. `rattle` is the level of noise that rings with them.
pub table Drum | pitch: F64 | partials: Size | spread: F64 | ring: F64 | bend: F64 | rattle: F64 {
  kick         | 52.0       | 3              | 1.0         | 0.5       | 1.2       | 0.0
  tom          | 110.0      | 8              | 1.0         | 0.9       | 0.06      | 0.0
  snare        | 185.0      | 10             | 1.0         | 0.3       | 0.03      | 0.12
  bell         | 540.0      | 12             | 1.7         | 1.5       | 0.0       | 0.0
  cymbal       | 310.0      | 300            | 0.9         | 2.5       | 0.0       | 0.01
}

// A recording, and the parts of it that are the stick's click and the rattle.
pub data Take { samples: List<F32>, stick: List<F32>, rattle: List<F32> }

// Returns a hit with a peak of 0.8, after 5 ms of hiss. Each take has its own noise, and its own
// levels and phases for the partials.
pub fn Drum.record(self, rate: u32, seconds: F64, number: u32 = 0) -> Take {
  var rng = random.new(Int(self) + Drum.all.size * Int(number))
  times = List.filled_by((seconds * F64(rate)).to_int_clamped(0), n => F64(n) / F64(rate) - 0.005)
  noise = times.map(_ => rng.normal())
  stick = List.filled_by(times.size, n => noise[n] * 0.5 * fall(times[n], 0.012))
  rattle = List.filled_by(times.size, n => noise[n] * @rattle * fall(times[n], @ring))
  var sound = List.filled_by(times.size, n => stick[n] + rattle[n] + noise[n] * 1e-4)

  for partial in 0..@partials {
    order = F64(partial)
    frequency = @pitch * (1.0 + @spread * order.pow(0.75) * (0.55 + 0.04 * rng.float()))
    (ring, level) =
      (@ring / (1.0 + 0.4 * order.sqrt()), (0.6 + 0.4 * rng.float()) / (1.0 + order).sqrt())
    phase = tau * rng.float()
    if frequency * (1.0 + @bend) >= F64(rate) / 2.0 { continue }
    for n, t in times {
      cycles = frequency * (t + @bend * 0.03 * (1.0 - (-t / 0.03).exp()))
      sound[n] += level * fall(t, ring) * (tau * cycles + phase).sin()
    }
  }

  peak = sound.map(x => x.abs()).max() else 0.0
  Take { samples: scaled(sound, peak), stick: scaled(stick, peak), rattle: scaled(rattle, peak) }
}

fn scaled(sound: [F64], peak: F64) -> List<F32> { sound.map(x => F32(0.8 * x / peak)) }

// An envelope that starts at time 0, and falls by 60 dB in `ring` seconds.
fn fall(t: F64, ring: F64) -> F64 {
  if t < 0.0 { 0.0 } else { F64(1000).pow(-t / ring) }
}
