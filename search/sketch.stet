// The start of a hit at a low sample rate, which is enough to follow its pitch and costs little.

import math { dot }
import ../sound/hit { SampleRate, decay_of }
import ../sound/lanes { Lanes, lane_count, lane_numbers, zeros }
import ./pursuit { Options, opening_size }
import ./sinc { sinc_weight }

// Its rate is about this, which keeps the partials under 1.1 kHz as they are.
const low_rate = 4000

// That's about half a second.
pub const most_rows = 256

// The filter reads this many of the sketch's samples on either side.
const reach = 6

// A number for each of a sketch's samples. The rows that it doesn't use are zeros. As an array, it
// would nearly treble the stack that the C header asks of a host, even for a voice's calls.
pub type Rows = List<Lanes> where it.size == most_rows

pub const blank: Rows = List.filled(most_rows, zeros)

// Positions and decays are measured in the sketch's own samples.
pub type Sketch {
  pub readonly rate: F64,
  pub readonly stride: F64,  // The recording's samples for each of these.
  pub readonly size: Size,   // The rows that are in use.
  pub readonly samples: Rows,
  // 1 for each sample, but 0 where the filter would reach past the sound.
  pub readonly known: Rows,
  pub readonly opening: F64,
  pub readonly end: F64,      // The sound's, which may be far past the last row.
  pub readonly fastest: F64,  // The range of decays that are allowed.
  pub readonly slowest: F64,
} where size <= most_rows

// The sound runs from a hit's onset to its end.
pub fn Sketch.new(sound: [F32], rate: SampleRate, options: Options) -> Sketch {
  stride = max(Int(rate) / low_rate, 1)
  count = (sound.size / stride - reach).clamp(0, most_rows * lane_count)
  var samples = blank, known = blank
  if count > reach {
    taps = List.filled_by(2 * reach * stride, n => sinc_weight(F64(n) / F64(stride) - reach, reach))
    wide = sound.first_items((count + reach) * stride).map(x => F64(x))
    for n in reach..count {
      near = wide[(n - reach) * stride..][..taps.size]
      samples[n / lane_count].at[n % lane_count] = dot(near, taps) / F64(stride)
      known[n / lane_count].at[n % lane_count] = 1.0
    }
  }

  Sketch {
    rate: F64(rate) / F64(stride),
    stride: F64(stride),
    size: count.ceil_div(lane_count),
    samples,
    known,
    opening: F64(opening_size(options, rate, sound.size)) / F64(stride),
    end: F64(sound.size) / F64(stride),
    fastest: decay_of(options.shortest_ring, rate) * F64(stride),
    slowest: decay_of(options.longest_ring, rate) * F64(stride),
  }
}

pub inline fn positions_of(row: Size) -> Lanes { lane_numbers + Lanes.all(F64(row) * lane_count) }

pub simd fn Sketch.product(self, a: Rows, b: Rows) -> F64 {
  var sums = [zeros; 4]
  for block in 0..@size.ceil_div(4) {
    for k in 0..4 {
      sums[k] = a[4 * block + k].mul_add(b[4 * block + k], sums[k])
    }
  }

  ((sums[0] + sums[1]) + (sums[2] + sums[3])).at.sum()
}
