// What resonators leave of a recording, found by playing them as a Voice does. So this subtracts
// what a Voice will add.

import ../sound/bank { Bank, frame_size }
import ../sound/fade { Fade }
import ../sound/hit { Bend, Controls, Resonator, SampleRate }
import ../sound/lanes { Lanes, lane_count, zeros }
import ./products { energy }

// The energy that is left, in all and after the opening.
pub data Left { error: F64, late_error: F64 }

// Subtracts the resonators from the samples.
pub fn subtract(
  edit samples: [F32],
  resonators: [Resonator],
  rate: SampleRate,
  fade: Fade? = none,
  bend: Bend? = none,
) {
  _ = play(resonators, rate, fade, bend, samples.size, (at, played) => {
    subtract_frame(edit samples[at..at + played.size], played)
  })
}

simd fn subtract_frame(edit samples: [F32], played: [F64]) {
  require samples.size == played.size

  for n, edit sample in samples { sample = F32(F64(sample) - played[n]) }
}

pub fn measure(
  samples: [F32],
  opening: Size,
  resonators: [Resonator],
  rate: SampleRate,
  fade: Fade? = none,
  bend: Bend? = none,
) -> Left {
  require opening <= samples.size

  var early = 0.0, late = 0.0, left = [0.0; frame_size]
  end = play(resonators, rate, fade, bend, samples.size, (at, played) => {
    for n, sample in samples[at..at + played.size] { left[n] = F64(sample) - played[n] }
    split = (opening - at).clamp(0, played.size)
    early += energy(left[..split])
    late += energy(left[split..played.size])
  })

  early += recorded_energy(samples[min(end, opening)..opening])
  late += recorded_energy(samples[max(end, opening)..])
  Left { error: early + late, late_error: late }
}

pub simd fn recorded_energy(samples: [F32]) -> F64 {
  var sums = [zeros; 4], total = 0.0
  for block in 0..samples.size / 32 {
    for row in 0..4 {
      eight = samples[32 * block + lane_count * row..][..lane_count]
      wide = Lanes.by(k => F64(eight[k]))
      sums[row] = wide.mul_add(wide, sums[row])
    }
  }

  for sample in samples[samples.size - samples.size % 32..] { total += F64(sample) * F64(sample) }
  total + ((sums[0] + sums[1]) + (sums[2] + sums[3])).at.sum()
}

// Finite floats with no sign are in the same order as their bits, which compare much faster.
pub simd fn peak_of(samples: [F32]) -> F64 {
  var bits = u32(0)
  for sample in samples { bits = max(bits, sample.abs().bits()) }
  F64(F32.from_bits(bits))
}

// Calls `hear` with each frame and its position, up to `size` samples. Returns where it stopped,
// which is sooner if the resonators die away or fade out.
inline fn play(
  resonators: [Resonator],
  rate: SampleRate,
  fade: Fade?,
  bend: Bend?,
  size: Size,
  hear: fn(Size, [F64]),
) -> Size {
  claim result <= size

  var bank = Bank(resonators, rate, bend), frame = [0.0; frame_size], at: Size = 0
  bank.strike()
  bank.tune(Controls {})
  while at < min(size, fade?.end else size) and bank.is_ringing() {
    decreases size - at

    count = min(bank.play(edit frame), size - at)
    if fade is some(line) { line.apply(edit frame[..count], at) }
    hear(at, frame[..count])
    bank.advance(count)
    at += count
  }

  at
}
