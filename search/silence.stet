// Finds where a recording's sound gives way to silence, which may hold a faint dither.

import ../sound/hit { SampleRate, samples_in }
import ./checks { faint_share, is_faint, loudest }
import ./leftover { peak_of }

// Dither has to hold its level for this many seconds, or it could be the end of a fade.
const least_dither_time = 0.005

// If zeros follow, it has to last as long as they do, up to this many seconds. A tone that was
// rounded to 16 bits holds its smallest step for a moment before it's gone.
const padded_dither_time = 0.02

// A gate shuts within this many seconds. No tone that the search looks for falls so fast.
const gate_time = 0.001

// Even a low tone has a crest within this many seconds, so their peak is the sound's level.
pub const crest_time = 0.015

pub data Silence {
  hush: Size,     // The sample from which nothing is within 60 dB of the peak.
  start: Size,    // The sample from which there's only dither, or nothing.
  clear: F64,     // A level that is neither faint nor near the dither's.
  descent: Size,  // The samples that the sound takes from that level to the start.
} where hush <= start

pub fn Silence.new(signal: [F32], rate: SampleRate) -> Silence {
  claim result.start <= signal.size
  claim is_faint(signal, result.hush)

  faint = faint_share * F64(loudest(signal).abs())
  hush = end_above(signal, faint)
  tail = signal[hush..][..end_above(signal[hush..], 0.0)]
  padding = min(signal.size - hush - tail.size, samples_in(padded_dither_time, rate))
  (settled, dither) =
    find_dither(tail, max(padding, samples_in(least_dither_time, rate))) else (tail.size, 0.0)
  (start, clear) = (hush + settled, max(faint, 8.0 * dither))
  Silence { hush, start, clear, descent: start - end_above(signal[..hush], clear) }
}

// Returns where a faint tail settles to a steady level, and its peak from there on.
fn find_dither(tail: [F32], shortest: Size) -> (Size, F64)? {
  claim if result is some((start, _)) { start <= tail.size }

  peak = peak_of(tail[tail.size / 2..])
  start = end_above(tail, 2.0 * peak)
  if tail.size - start < shortest { return none }

  // The last eighth of a fade has only a quarter of that peak.
  if 2.0 * peak_of(tail.last_items(tail.size / 8)) >= peak { (start, peak) } else { none }
}

// Returns the position after the last sample that is above a level.
fn end_above(samples: [F32], level: F64) -> Size {
  claim result <= samples.size
  claim every n in result..samples.size { not (F64(samples[n].abs()) > level) }

  last = samples.find_last_where(x => F64(x.abs()) > level) else return 0
  last + 1
}

// Whether the sound goes from a clear level to silence at once.
pub fn Silence.is_sudden(self, rate: SampleRate) -> Bool { @descent <= samples_in(gate_time, rate) }

// Whether the sound was shut off, and didn't die away or go on to the signal's end.
pub fn Silence.is_gate(self, signal: [F32], rate: SampleRate) -> Bool {
  if not 0 < @start < signal.size { return false }

  // A sound may linger near zero as the gate shuts. But at the rate that it was falling, it would
  // still have been clear afterward.
  (sound, span) = (signal[..@start], min(samples_in(crest_time, rate), @start.ceil_div(3)))
  (later, earlier) = (peak_of(sound.last_items(span)), peak_of(sound.last_items(2 * span)))
  if not (@is_sudden(rate) or later * later > 2.0 * @clear * earlier) { return false }
  moment = samples_in(gate_time, rate)
  if signal.size - @start >= moment { return true }

  // A sound that was trimmed at a zero crossing may end with a few zeros, but doesn't jump to them.
  (last, jump) = (sound.last_items(moment + 1), signal[@start - 1].abs())
  every n in 1..last.size { 2.0 * (last[n] - last[n - 1]).abs() < jump }
}
