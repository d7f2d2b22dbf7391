// Tone-against-tone products: how much a mode overlaps the dictionary's tones.
//
// Over a signal that never ended, the product of Re(w z^n) with p^n would be the fraction
// (Re w - p Re(w conj z)) / ((1 - z p) (1 - conj z p)). The part after the end is another like it.

import ../sound/complex { Complex }
import ../sound/lanes { ComplexLanes, Lanes, ones }
import ../sound/tone { Tone }
import ./dictionary { Dictionary, Grid, group_size }
import ./products { end_of }

// A grid, with the sizes of its tones' second samples and of their first past the signal's end.
pub data Shelf { grid: Grid, size: Size, fall: F64, end: F64 }

pub fn Shelf.new(grid: Grid, size: Size) -> Shelf {
  claim result.grid.first == grid.first and result.grid.count == grid.count

  end = end_of(Tone { decay: grid.decay, angle: 0.0 }, size).re
  Shelf { grid, size, fall: (-grid.decay).exp(), end }
}

pub fn shelves_of(dictionary: Dictionary, size: Size) -> List<Shelf> {
  claim result.size > 0 and result[0].grid.first == 0
  claim result.all(shelf => shelf.fits(dictionary.size / group_size))

  dictionary.grids.map(grid => Shelf(grid, size))
}

pub fn Shelf.first_group(self) -> Size { @grid.first / group_size }

pub fn Shelf.groups(self) -> Size { @grid.count / group_size }

// Whether all of its groups are among the first `count`.
pub fn Shelf.fits(self, count: Size) -> Bool { @grid.first + @grid.count <= count * group_size }

// Eight tones of the dictionary, as their samples 1 and 2, and their first two past the end.
pub data Listed { pole: ComplexLanes, square: ComplexLanes, end: ComplexLanes, after: ComplexLanes }

pub inline fn Shelf.tones(self, step: Size) -> Listed {
  (pole, end) = (@grid.rotations(step, 1) * @fall, @grid.rotations(step, @size) * @end)
  Listed { pole, square: pole.squared(), end, after: end * pole }
}

// A mode's part in the fractions.
pub data Source { pole: Complex, first: F64, second: F64, first_past: F64, second_past: F64 }

pub fn Source.new(weight: Complex, pole: Complex, end: Complex) -> Source {
  (back, past) = (pole.conjugate(), weight * end)
  Source {
    pole,
    first: weight.re,
    second: (weight * back).re,
    first_past: past.re,
    second_past: (past * back).re,
  }
}

pub inline fn Listed.numerator(self, source: Source) -> ComplexLanes {
  start = ComplexLanes {
    re: @pole.re.mul_add(-Lanes.all(source.second), Lanes.all(source.first)),
    im: -(@pole.im * source.second),
  }

  @after.scale_add(
    Lanes.all(source.second_past),
    @end.scale_add(-Lanes.all(source.first_past), start),
  )
}

// This form keeps its digits near 0 Hz, where both factors are small.
pub inline fn Listed.denominator(self, pole: Complex) -> ComplexLanes {
  gap = ComplexLanes { re: @pole.re.mul_add(-Lanes.all(pole.re), ones), im: -(@pole.im * pole.re) }
  @square.scale_add(Lanes.all(pole.im * pole.im), gap.squared())
}
