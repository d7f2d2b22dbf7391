// Endless noise in each of a wash's bands, which carries it on past its recording.
//
// Each band has its own random signs, which go through a Butterworth filter of the fourth order.

import arrays
import math { pi, tau }
import cpu/simd512
import ./band { PerBand, Span, band_count, first_bin, per_band }
import ./bank { block_size }
import ./complex { Complex, one, polar }
import ./lanes { Lanes, lane_count, sums_of, zeros }

pub type Block = [F64; block_size]

// Half of each band's filter, which is (1 - z^-2) / (1 - near z^-1 - far z^-2).
data Stage { near: PerBand, far: PerBand, last: PerBand = silent, earlier: PerBand = silent }

pub const silent: PerBand = [zeros; 2]

pub type Noise {
  stages: [Stage; 2],
  gains: PerBand,  // They give each band an RMS level of 1.
  seed: u64,
  count: u64 = 0,  // The random numbers that it has used.
}

pub fn Noise.new(span: Span, seed: u64) -> Noise {
  var filters = [Filter { poles: [one; 2], gain: 0.0 }; band_count]
  for band, edit filter in filters {
    filter = Filter(edge_of(band, span), edge_of(band + 1, span))
  }

  stages = arrays.map([0, 1], half => Stage {
    near: per_band(band => 2.0 * filters[band].poles[half].re),
    far: per_band(band => -filters[band].poles[half].size_squared()),
  })

  Noise { stages, gains: per_band(band => filters[band].gain), seed: scrambled(seed) }
}

// Starts the same noise again.
pub fn Noise.restart(edit self) {
  for edit stage in @stages { (stage.last, stage.earlier) = (silent, silent) }
  @count = 0
}

// Returns the next block. Each band's RMS level goes in a straight line from `start` to `end`.
pub simd fn Noise.play(edit self, start: PerBand, end: PerBand) -> Block {
  simd512.enable()
  var signs = [u64(0); lane_count]
  for lane in 0..lane_count { signs[lane] = scrambled(@seed +% @count +% u64(lane)) }
  @count = @count +% lane_count

  var block = [0.0; block_size], stages = @stages, levels = start
  steps = [(end[0] - start[0]) / block_size, (end[1] - start[1]) / block_size]
  for row in 0..block_size / lane_count {
    var samples = [zeros; lane_count]
    for n in 0..lane_count {
      for side in 0..2 {
        gain = @gains[side]
        var heard = Lanes.by(k => if signs[k] >> 63 == 0 { gain.at[k] } else { -gain.at[k] })
        for k in 0..lane_count { signs[k] = signs[k] <<% 1 }
        for half in 0..2 { heard = stages[half].filter(side, heard) }
        samples[n] = heard.mul_add(levels[side], samples[n])
        levels[side] += steps[side]
      }
    }

    sums_of(samples).store(edit block[row * lane_count..][..lane_count])
  }

  @stages = stages
  block
}

inline fn Stage.filter(edit self, side: Size, input: Lanes) -> Lanes {
  require side < 2

  (last, earlier) = (@last[side], @earlier[side])
  next = @near[side].mul_add(last, @far[side].mul_add(earlier, input))
  (@last[side], @earlier[side]) = (next, last)
  next - earlier
}

// This is SplitMix64.
inline fn scrambled(count: u64) -> u64 {
  var bits = count *% 0x9e37_79b9_7f4a_7c15
  bits = (bits ^ (bits >> 30)) *% 0xbf58_476d_1ce4_e5b9
  bits = (bits ^ (bits >> 27)) *% 0x94d0_49bb_1331_11eb
  bits ^ (bits >> 31)
}

// The angle at which a band starts. A filter that reached 0 Hz or half the sample rate would have a
// pole that never dies away.
fn edge_of(band: Size, span: Span) -> F64 {
  tau * (F64(first_bin(band, span)) - 0.5).clamp(0.25, F64(span / 2) - 0.25) / F64(span)
}

// Each pole comes with its conjugate.
data Filter { poles: [Complex; 2], gain: F64 }

// Makes a low-pass filter as wide as the band, and moves it to the band's middle.
fn Filter.new(low: F64, high: F64) -> Filter {
  half_width = (high - low) / 2.0
  (width, middle) = (half_width.tan(), (low + half_width).cos() / half_width.cos())
  analog = polar(width, 0.75 * pi)
  pole = (one + analog) * (one - analog).conjugate() / (one - analog).size_squared()

  // The band's poles are the roots of z^2 - middle * (1 + pole) * z + pole.
  mean = (one + pole) * (middle / 2.0)
  square = mean * mean - pole
  gap = polar(square.size().sqrt(), square.im.atan2(square.re) / 2.0)

  // Moving the filter doesn't change the share of white noise's power that it passes.
  (root, squared) = (F64(2).sqrt(), width * width)
  share = (squared * squared + width * (1.0 - squared) / root) / (1.0 + squared * squared)
  gain = squared / (1.0 + root * width + squared) / share.sqrt()
  Filter { poles: [mean + gap, mean - gap], gain }
}
