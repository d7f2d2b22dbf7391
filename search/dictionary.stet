// The decaying tones that the search chooses from.
//
// They come in grids. Each grid's tones ring twice as long as the last one's, and so have peaks
// half as wide and lie twice as close together.

import math { pi }
import ../sound/complex { Complex }
import ../sound/fft { place_of, transform, twiddles_for }
import ../sound/lanes { ComplexLanes, Lanes, complex_zeros, lane_count, lane_numbers, rotation }
import ../sound/tone { Tone }

// How many tones the SIMD code handles at once. Each grid has a multiple of this many.
pub const group_size = 16

// `count` tones that decay alike, at the middles of equal steps from 0 Hz to half the sample rate.
// `first` is the position of the lowest in the dictionary.
pub data Grid { decay: F64, count: Size, first: Size }
  where (count / 4).is_power_of_two(),
    group_size <= count <= largest_grid,
    count % group_size == 0,
    first % group_size == 0,
    first <= most_grids * largest_grid

// No memory could hold a dictionary that came near to these.
const most_doublings = 45
const largest_grid = group_size << most_doublings
const most_grids = 64

// Neighbors are at most two decays apart, so a pitch between them keeps 80% of its score.
fn Grid.new(decay: F64, first: Size) -> Grid {
  require first % group_size == 0, first <= most_grids * largest_grid

  claim result.first == first

  doublings = (pi / (2.0 * decay * group_size)).log2().ceil().to_int_clamped(0, most_doublings)
  Grid { decay, count: count_for(doublings), first }
}

// A grid's FFT has a row for every four tones.
fn count_for(doublings: Size) -> Size {
  require doublings <= most_doublings

  claim (result / 4).is_power_of_two()
  claim result % group_size == 0 and group_size <= result <= largest_grid

  group_size << doublings
}

// The nth samples of eight tones from `step` on, but for their decay.
pub inline fn Grid.rotations(self, step: Size, n: Size) -> ComplexLanes {
  rotation((lane_numbers + Lanes.all(F64(step) + 0.5)) * (F64(n) / F64(2 * @count)))
}

pub type Dictionary { pub readonly grids: List<Grid>, pub readonly size: Size }
  where grids.size > 0 and grids[0].first == 0,
    size > 0,
    size % group_size == 0,
    grids.all(grid => grid.first + grid.count <= size)

// Returns tones for a signal of `size` samples, with decays from `fastest` down to `slowest`.
// There's always at least one grid.
pub fn Dictionary.new(size: Size, fastest: F64, slowest: F64) -> Dictionary {
  require size > 0

  // The signal can't tell apart tones that outlast it, or tones that are gone in a sample.
  flat = 0.5 / F64(size)
  first = fastest.clamp(flat, 1.0)
  halvings = (first / max(slowest, flat)).log2().to_int_clamped(0, most_grids - 1)
  var grids = List<Grid>(), count: Size = 0
  for index in 0..halvings + 1 {
    grid = Grid(first.ldexp(-index), count)
    grids.push(grid)
    count += grid.count
  }

  Dictionary { grids, size: count }
}

// Returns which grid the tone at this position is in.
pub fn Dictionary.grid_of(self, index: Size) -> Size {
  claim result < @grids.size

  @grids.find_last_where(grid => grid.first <= index) else never
}

pub fn Dictionary.tone(self, index: Size) -> Tone {
  grid = @grids[@grid_of(index)]
  Tone { decay: grid.decay, angle: pi * (F64(index - grid.first) + 0.5) / F64(grid.count) }
}

// Returns the start and the end of the positions whose tones decay as this one does, and are near
// it in pitch. That's within 1.5 kHz if the shortest ring is 20 ms, which is far outside any one
// tone's peak.
pub fn Dictionary.neighbors(self, index: Size) -> (Size, Size) {
  claim result.1 <= @size

  grid = @grids[@grid_of(index)]
  reach = (28.0 * @grids[0].decay * F64(grid.count) / pi).to_int_clamped(0, grid.count)
  (max(index - reach, grid.first), min(index + reach + 1, grid.first + grid.count))
}

// Calls `found` with the signal's products with each eight tones, and the position of the first.
// That takes one FFT for each grid.
pub inline fn Dictionary.correlate(self, signal: [F32], found: fn(Size, ComplexLanes)) {
  twiddles = twiddles_for(@largest_transform())
  for grid in @grids {
    var rows = grid.shifted(fold(signal, grid.decay, 2 * grid.count))
    transform(edit rows, twiddles)
    for row in 0..grid.count / lane_count {
      found(grid.first + lane_count * row, rows[place_of(row, rows.size)])
    }
  }
}

fn Dictionary.largest_transform(self) -> Size {
  claim result.is_power_of_two() and result >= 4
  claim @grids.all(grid => grid.count / 4 <= result)

  var most: Size = 4
  for grid in @grids {
    if grid.count / 4 > most { most = grid.count / 4 }
  }

  most
}

// After `period` samples, each of a grid's tones repeats itself, quieter and upside down. So the
// signal can be folded into one period.
simd fn fold(signal: [F32], decay: F64, period: Size) -> List<F64> {
  require period > 0

  claim result.size == period

  var folded = List.filled(period, 0.0), level = 1.0
  fall = -(-decay * F64(period)).exp()
  for chunk in signal.chunks(period) {
    if level.abs() < F64.epsilon() { break }
    edit sums = folded[..chunk.size]
    for n, sample in chunk { sums[n] = F64(sample).mul_add(level, sums[n]) }
    level *= fall
  }

  folded
}

// Multiplies a period by each of the grid's first eight tones, one in each lane. Every eighth tone
// after those is then a plain bin of a period that's an eighth as long, so it's folded again.
simd fn Grid.shifted(self, folded: [F64]) -> List<ComplexLanes> {
  require folded.size == 2 * @count

  claim result.size == @count / 4 and result.size.is_power_of_two()

  size = @count / 4
  var leaps = [complex_zeros; 8]
  for part in 0..8 {
    leaps[part] = @rotations(0, part * size) * (-@decay * F64(part * size)).exp()
  }

  pole = @rotations(0, 1) * (-@decay).exp()
  var rows = List.filled(size, complex_zeros), power = leaps[0]
  for n, edit row in rows {
    var sum = complex_zeros
    for part in 0..8 {
      sum = leaps[part].scale_add(Lanes.all(folded[part * size + n]), sum)
    }

    row = sum * power
    power = power * pole
  }

  rows
}
