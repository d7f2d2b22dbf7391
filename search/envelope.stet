// Estimates a fade from a sound's level alone, so it works on noise and on a pitch that bends.
//
// In decibels, a drum falls along a line, and a fade bends down from that line at its end.

import math { dot }
import ./leftover { peak_of, recorded_energy }

// The end of the sound is measured in this many blocks.
const block_count = 48

// A fade over fewer blocks than this is measured again with smaller ones.
const fewest_blocks = 6

// A fade has to leave less than this share of the levels' departure from a line.
const most_unexplained = 0.3

// Where silence follows, this share will do. A drum that dies away by itself leaves about all.
pub const doubtful_share = 0.4

// The levels that a fade gives the blocks, for each number of them that it could take.
const shapes = List.filled_by(block_count, at => shape_of(at + 1))

// Returns the length of a fade that ends with the sound, if it has one longer than `shortest`.
pub fn estimate_fade(sound: [F32], shortest: Size, allowed: F64 = most_unexplained) -> Size? {
  claim if result is some(length) { 1 <= length <= sound.size }

  var block = sound.size / block_count
  while block_count * block > shortest {
    decreases block

    if blocks_faded(levels_of(sound, block), allowed) is some(count) {
      length = count * block
      if length > shortest and has_waves(sound.last_items(length)) { return length }
    }

    block /= 2
  }

  none
}

// Returns the logarithm of each block's level, from the last block back. A level is the peak from
// there on, which doesn't dip between the crests of a low tone, or in a beat.
fn levels_of(sound: [F32], block: Size) -> [F64; block_count] {
  require block_count * block <= sound.size

  var levels = [0.0; block_count], peak = 0.0
  for at in 0..block_count {
    peak = max(peak, peak_of(sound[sound.size - (at + 1) * block..][..block]))
    levels[at] = peak.ln()
  }

  detrended(levels)
}

// A block's peak is usually a little way into it.
fn shape_of(count: Size) -> [F64; block_count] {
  var levels = [0.0; block_count]
  for at in 0..block_count { levels[at] = min((F64(at) + 0.8) / F64(count), 1.0).ln() }
  detrended(levels)
}

// Subtracts the line that fits best, which stands for the drum's own decay.
fn detrended(levels: [F64; block_count]) -> [F64; block_count] {
  var offsets = [0.0; block_count], left = levels
  for at in 0..block_count { offsets[at] = F64(at) - F64(block_count - 1) / 2.0 }
  (mean, slope) = (levels.sum() / block_count, dot(levels, offsets) / dot(offsets, offsets))
  for at in 0..block_count { left[at] -= mean + slope * offsets[at] }
  left
}

fn blocks_faded(levels: [F64; block_count], allowed: F64) -> Size? {
  claim if result is some(count) { 1 <= count <= block_count }

  best = try shapes.find_min_by(shape => unexplained(levels, shape))
  if best + 1 < fewest_blocks or not (unexplained(levels, shapes[best]) < allowed) { return none }

  best + 1
}

// A curved fade goes deeper than a straight one of its length, so the shape may be scaled up.
fn unexplained(levels: [F64; block_count], shape: [F64; block_count]) -> F64 {
  (shared, own) = (dot(levels, shape), dot(shape, shape))
  depth = max(shared / own, 1.0)
  1.0 - depth * (2.0 * shared - depth * own) / dot(levels, levels)
}

// Whether each third of the samples swings both ways, more or less. Within less than a few cycles,
// a tone on its way to a zero crossing looks just like a fade.
fn has_waves(samples: [F32]) -> Bool {
  third = samples.size / 3
  var offset_shares = 0.0
  for part in [samples[..third], samples[third..2 * third], samples[2 * third..]] {
    var sum = 0.0
    for sample in part { sum += F64(sample) }
    offset_shares += sum * sum / (F64(part.size) * recorded_energy(part))
  }

  offset_shares < 1.0
}
