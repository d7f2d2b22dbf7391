// How a wash dies away in each band. Ring moves through these levels faster or slower.

import arrays
import math { pi }
import cpu/simd512
import ./band { PerBand, Span, band_count, first_bin, per_band }
import ./fft { place_of, transform, twiddles_for }
import ./lanes { ComplexLanes, Lanes, complex_zeros, lane_count, zeros }

// This is far below the square of any F32, and has a logarithm.
const least_power = 1e-120

// The start is taken to be at most this many times as powerful as the first spectrum. A sound that
// falls faster than that is the end of a click.
const most_start = 100.0

// The mean squares of a wash's bands at one time, in halvings from 1.
pub data Level {
  // It never rises. Where the wash does, by chance or with a second stroke, this is the mean over
  // the rise and the dip before it.
  falling: PerBand,

  present: PerBand,  // The same, but lower in those dips.
}

// There's a level for the onset, one for the middle of each spectrum, and one for the end.
pub type Levels { points: List<Level>, first: F64, last: F64, size: F64 } where points.size >= 3

// The wash's first `rise` samples are passed over, since they're only part of what was recorded.
pub fn Levels.new(samples: [F32], rise: Size, span: Span) -> Levels {
  risen = samples[min(rise, samples.size / 2)..]
  width = min(span, risen.size)
  powers = measure(risen, width, span)
  first = F64(samples.size - risen.size) + F64(width) / 2.0
  last = F64(samples.size) - F64(width) / 2.0

  var falling = copy powers
  for band in 0..band_count { pool(edit falling, band) }

  // The spectra are too wide to show either end, so a few samples there have their say.
  (early, late) = (risen.first_items(span / 4), risen.last_items(span / 16))
  (top, bottom) = (falling[0], falling[falling.size - 1])
  most = (1.2 * power_of(early) / top.sum()).pow(2.0 * first / F64(max(width - early.size, 1)))
  start = traced_back(falling, first, (last - first), most.clamp(1.0, most_start))
  end = arrays.map(bottom, power => power * min(power_of(late) / bottom.sum(), 1.0))

  var points: List<Level> = [Level(start, start)]
  for at, measured in powers { points.push(Level(falling[at], measured)) }
  points.push(Level(end, end))
  Levels { points, first, last, size: F64(samples.size) }
}

// Returns the level this many samples after the onset. It holds from the end on.
pub inline fn Levels.at(self, age: F64) -> Level {
  steps = F64(@points.size - 3)
  place = if age < @first {
    age / @first
  } else if age < @last {
    1.0 + steps * (age - @first) / (@last - @first)
  } else if age < @size {
    1.0 + steps + (age - @last) / (@size - @last)
  } else {
    2.0 + steps
  }

  at = place.to_int_clamped(0, @points.size - 2)
  (before, after, share) = (@points[at], @points[at + 1], place - F64(at))
  Level {
    falling: between(before.falling, after.falling, share),
    present: between(before.present, after.present, share),
  }
}

inline fn between(before: PerBand, after: PerBand, share: F64) -> PerBand {
  [before[0] + (after[0] - before[0]) * share, before[1] + (after[1] - before[1]) * share]
}

type Powers = [F64; band_count]

fn Level.new(falling: Powers, measured: Powers) -> Level {
  Level {
    falling: per_band(band => -falling[band].log2()),
    present: per_band(band => -min(falling[band], measured[band]).log2()),
  }
}

fn power_of(samples: [F32]) -> F64 {
  var sum = 0.0
  for sample in samples { sum += F64(sample) * F64(sample) }
  least_power + sum / F64(max(samples.size, 1))
}

// Returns the powers in spectra of this width, which overlap by at least half and are evenly spread
// from the first sample to the last. Each lane of a transform has its own.
simd fn measure(samples: [F32], width: Size, span: Span) -> List<Powers> {
  require width <= samples.size, width <= span

  claim not result.is_empty()

  simd512.enable()
  (room, twiddles) = (samples.size - width, twiddles_for(span))
  steps = room.ceil_div(span / 2)
  window = List.filled_by(width, n => (pi * (F64(n) + 0.5) / F64(width)).sin().powi(2))
  var energy = least_power
  for weight in window { energy += weight * weight }

  edges = List.filled_by(band_count + 1, band => first_bin(band, span))
  var powers = List.filled(steps + 1, [0.0; band_count]), rows = List.filled(span, complex_zeros)
  for first in 0..powers.size by lane_count {
    rows.fill(complex_zeros)
    count = min(lane_count, powers.size - first)
    for lane in 0..count {
      start = (F64(room) * F64(first + lane) / F64(max(steps, 1))).to_int_clamped(0, room)
      for n, sample in samples[start..][..width] { rows[n].re.at[lane] = F64(sample) * window[n] }
    }

    transform(edit rows, twiddles)
    for band in 0..band_count {
      var sum = zeros
      for bin in edges[band]..edges[band + 1] {
        sides = if bin == 0 or bin == span / 2 { 1.0 } else { 2.0 }
        sum += rows[place_of(bin, span)].size_squared() * sides
      }

      for lane in 0..count {
        powers[first + lane][band] = least_power + sum.at[lane] / (F64(span) * energy)
      }
    }
  }

  powers
}

// Replaces each run of a band's powers that rises with its mean, until none is left.
fn pool(edit powers: [Powers], band: Size) {
  require band < band_count

  var runs = List<Run>()
  for at, each in powers {
    var run = Run { start: at, size: 1.0, mean: each[band] }
    while runs.last() is some(before) and before.mean < run.mean {
      decreases runs.size

      size = before.size + run.size
      mean = (before.mean * before.size + run.mean * run.size) / size
      run = Run { start: before.start, size, mean }
      _ = runs.pop()
    }

    runs.push(run)
  }

  var end = powers.size
  for _, run in reverse runs {
    for at in run.start..end { powers[at][band] = run.mean }
    end = min(run.start, end)
  }
}

data Run { start: Size, size: F64, mean: F64 }

// Returns the powers at the onset, which is `lead` samples before the first of these. Each band is
// taken to have fallen as fast as it does next, up to a ratio of `most`.
fn traced_back(falling: [Powers], lead: F64, length: F64, most: F64) -> Powers {
  require not falling.is_empty()

  var start = falling[0]
  if falling.size == 1 { return start }
  stride = length / F64(falling.size - 1)
  later = (lead / stride).round().to_int_clamped(1, falling.size - 1)
  for band, edit power in start {
    power *= min((power / falling[later][band]).pow(lead / (F64(later) * stride)), most)
  }

  start
}
