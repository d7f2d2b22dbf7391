// Works out a hit's bend, sample by sample.
//
// While its resonators are sharp, their phases run ahead of steady tones'. That lead is measured in
// time, so it's the same for every frequency and under any pitch control.

import ./hit { Bend, SampleRate }
import ./lanes { Lanes, halved, ones, zeros }

const settled_depth = 1e-6

// A float has no digits left for a phase that leads by more samples than this.
const longest_lead = 1e15

// A bend, measured in samples.
pub type Warp {
  pub readonly time: F64,
  pub readonly depths: List<F64>,
  pub readonly length: F64,  // The samples until the fall stops.
}

pub fn Warp.new(time: F64, take depths: List<F64>) -> Warp {
  var times = 0.0
  for at, depth in depths {
    times = max(times, (depth.abs().ln() - F64(settled_depth).ln()) / F64(at + 1))
  }

  Warp { time, depths, length: if times > 0.0 { times * time } else { 0.0 } }
}

pub fn Warp.of(bend: Bend?, rate: SampleRate) -> Warp {
  given = bend else return Warp(1.0, [])
  Warp(given.time * F64(rate), copy given.depths)
}

// Returns what the frequencies are multiplied by at these samples, and the samples that their
// phases lead by.
pub inline fn Warp.at(self, positions: Lanes) -> (Lanes, Lanes) {
  elapsed = positions.at_most(@length)
  times = elapsed / Lanes.all(@time)
  left = halved((times * (1.0 / F64(2).ln())).at_most(1000.0))

  // A term leads by its depth times time * (1 - u^n) / n. Taking out the first term's
  // time * (1 - u) leaves a geometric sum.
  var sharpness = zeros, leads = zeros, power = ones, powers = zeros
  for at, depth in @depths {
    powers += power
    power = power * left
    sharpness += power * depth
    leads += powers * (depth / F64(at + 1))
  }

  // At the very start of a slow fall, 1 - u has too few digits.
  (early, late) = (elapsed * (ones - times * 0.5), (ones - left) * @time)
  lead = leads * Lanes.by(k => if times.at[k] < 1e-5 { early.at[k] } else { late.at[k] })
  (
    ones + Lanes.by(k => if positions.at[k] < @length { sharpness.at[k] } else { 0.0 }),
    -(-lead.at_most(longest_lead)).at_most(longest_lead),
  )
}

pub simd fn Warp.lead_at(self, position: F64) -> F64 { @at(Lanes.all(position)).1.at[0] }
