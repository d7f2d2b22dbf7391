// The decaying tones that the search chooses from.
//
// They come in grids. Each grid's tones ring twice as long as the last one's, and so have peaks
// half as wide and lie twice as close together.

import math { pi }
import ../../sound/complex { Complex }
import ../../sound/tone { Tone }
import ./fft { Twiddles, place_of, transform }

// How many tones the SIMD code handles at once. Each grid has a multiple of this many.
pub const group_size = 16

// `count` tones that decay alike, at the middles of equal steps from 0 Hz to half the sample rate.
data Grid { decay: F64, count: Size }

// Neighbors are at most two decays apart, so a pitch between them keeps 80% of its score.
fn Grid.new(decay: F64) -> Grid {
  doublings = (pi / (2.0 * decay * group_size)).log2().ceil().to_int_clamped(0)
  Grid { decay, count: group_size << doublings }
}

pub type Dictionary { grids: List<Grid>, pub readonly tones: List<Tone> }

// Returns tones for a signal of `size` samples, with decays from `fastest` down to `slowest`.
// There's always at least one grid.
pub fn Dictionary.new(size: Size, fastest: F64, slowest: F64) -> Dictionary {
  require size > 0

  // The signal can't tell apart tones that outlast it, or tones that are gone in a sample.
  flat = 0.5 / F64(size)
  first = fastest.clamp(flat, 1.0)
  halvings = (first / max(slowest, flat)).log2().to_int_clamped(0)
  grids = List.filled_by(halvings + 1, index => Grid(first.ldexp(-index)))

  tones = grids.flat_map(grid => List.filled_by(grid.count, step => {
    Tone { decay: grid.decay, angle: pi * (F64(step) + 0.5) / F64(grid.count) }
  }))

  Dictionary { grids, tones }
}

// Returns the positions of the tones that decay as this one does, and are near it in pitch. That's
// within 1.5 kHz if the shortest ring is 20 ms, which is far outside any one tone's peak.
pub fn Dictionary.neighbors(self, tone: Tone) -> List<Size> {
  reach = 28.0 * @grids[0].decay
  var near = List<Size>()
  for index, other in @tones {
    if other.decay == tone.decay and other.angle.is_near(tone.angle, reach) { near.push(index) }
  }

  near
}

// Returns the signal's product with each tone. That takes one FFT for each grid.
pub fn Dictionary.correlate(self, signal: [F64]) -> List<Complex> {
  twiddles = Twiddles(2 * @grids[@grids.size - 1].count)
  var products = List<Complex>()
  for grid in @grids {
    period = 2 * grid.count
    var re = fold(signal, grid.decay, period), im = List.filled(period, 0.0), level = 1.0

    // The twiddles shift the FFT's bins by half a step.
    fall = (-grid.decay).exp()
    for n in 0..period {
      sample = re[n] * level
      (re[n], im[n]) = (sample * twiddles.re[period + n], sample * twiddles.im[period + n])
      level *= fall
    }

    transform(edit re, edit im, twiddles)
    for step in 0..grid.count {
      at = place_of(step, period)
      products.push(Complex { re: re[at], im: im[at] })
    }
  }

  products
}

// After `period` samples, each of a grid's tones repeats itself, quieter and upside down. So the
// signal can be folded into one period.
simd fn fold(signal: [F64], decay: F64, period: Size) -> List<F64> {
  var folded = List.filled(period, 0.0), level = 1.0
  fall = -(-decay * F64(period)).exp()
  for chunk in signal.chunks(period) {
    if level.abs() < F64.epsilon() { break }
    for n, sample in chunk { folded[n] += level * sample }
    level *= fall
  }

  folded
}
