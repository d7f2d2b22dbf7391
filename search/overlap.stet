// Tone-against-tone products: how much a mode overlaps the dictionary's tones, and the most that it
// can.
//
// Over a signal that never ended, the product of Re(w z^n) with p^n would be the fraction
// (Re w - p Re(w conj z)) / ((1 - z p) (1 - conj z p)). The part after the end is another like it.

import math { pi, tau }
import ../sound/complex { Complex }
import ../sound/lanes { ComplexLanes, Lanes, ones }
import ../sound/tone { Mode, Tone }
import ./dictionary { Grid, group_size }
import ./products { end_of }

// A grid, with the sizes of its tones' second samples and of their first past the signal's end.
pub data Shelf { grid: Grid, size: Size, fall: F64, end: F64 }

pub fn Shelf.new(grid: Grid, size: Size) -> Shelf {
  end = end_of(Tone { decay: grid.decay, angle: 0.0 }, size).re
  Shelf { grid, size, fall: (-grid.decay).exp(), end }
}

// Eight tones of the dictionary, as their samples 1 and 2, and their first two past the end.
pub data Listed { pole: ComplexLanes, square: ComplexLanes, end: ComplexLanes, after: ComplexLanes }

pub inline fn Shelf.tones(self, step: Size) -> Listed {
  (pole, end) = (@grid.rotations(step, 1) * @fall, @grid.rotations(step, @size) * @end)
  Listed { pole, square: pole.squared(), end, after: end * pole }
}

// A mode's part in the fractions.
pub data Source { pole: Complex, first: F64, second: F64, first_past: F64, second_past: F64 }

pub fn Source.new(weight: Complex, pole: Complex, end: Complex) -> Source {
  (back, past) = (pole.conjugate(), weight * end)
  Source {
    pole,
    first: weight.re,
    second: (weight * back).re,
    first_past: past.re,
    second_past: (past * back).re,
  }
}

pub inline fn Listed.numerator(self, source: Source) -> ComplexLanes {
  start = ComplexLanes {
    re: @pole.re.mul_add(Lanes.all(-source.second), Lanes.all(source.first)),
    im: @pole.im * -source.second,
  }

  @after.scale_add(
    Lanes.all(source.second_past),
    @end.scale_add(Lanes.all(-source.first_past), start),
  )
}

// This form keeps its digits near 0 Hz, where both factors are small.
pub inline fn Listed.denominator(self, pole: Complex) -> ComplexLanes {
  gap = ComplexLanes { re: @pole.re.mul_add(Lanes.all(-pole.re), ones), im: @pole.im * -pole.re }
  @square.scale_add(Lanes.all(pole.im * pole.im), gap.squared())
}

// A change from one mode to another. `start` and `end` are the sizes of the difference at the
// signal's first sample and past its last, and `slip` is what retuning adds to it in a sample.
pub data Change { from: Tone, to: Tone, start: F64, end: F64, slip: F64, outlast: F64 }

// Adds to each group's drift the most that the change can move any of its products. Summing by
// parts bounds that by the change's sizes, over the gap 1 - z p for the mode and for its mirror
// image.
pub simd fn Shelf.add_drift(self, edit drifts: [F32], change: Change) {
  (from, to) = (change.from, change.to)
  width = pi * group_size / F64(@grid.count)

  // The margins here and below cover the rounding of F32s.
  (angle, reach) = (F32(to.angle), F32(width / 2.0 + (to.angle - from.angle).abs() + 2e-6))
  least = F32(-(-@grid.decay - min(from.decay, to.decay)).expm1())
  radius = F32((-(@grid.decay + max(from.decay, to.decay)) / 2.0).exp())
  flat = F32(0.5001 * (change.start + change.end * @end))
  steep = F32(0.5001 * change.slip * (1.0 + change.outlast * @end))
  for group, edit drift in drifts {
    middle = (F32(i32(group)) + 0.5) * F32(width)
    direct = least_gap((middle - angle).abs() - reach, radius, least)
    mirror = least_gap(F32(pi) - (middle + angle - F32(pi)).abs() - reach, radius, least)
    both = 1.0 / (direct * mirror)
    (near, far) = (both * mirror, both * direct)
    drift += steep.mul_add(near, flat) * near + steep.mul_add(far, flat) * far
  }
}

// No gap is less than its chord, 2 sin(apart / 2) times the radius, or than the decays make it.
inline fn least_gap(apart: F32, radius: F32, least: F32) -> F32 {
  chord = radius * apart * (apart * apart).mul_add(-1.0 / 24.0, 1.0)
  if chord > least { chord } else { least }
}
