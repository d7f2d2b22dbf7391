// Finds where a recording's sound gives way to silence, which may hold a faint dither.

import ../sound/hit { SampleRate, samples_in }
import ./checks { faint_share, is_faint, loudest }
import ./leftover { peak_of, recorded_energy }

// Dither has to hold its level for this many seconds, or it could be the end of a fade.
const least_dither_time = 0.005

// A gate shuts within this many seconds. No tone that the search looks for falls so fast.
const gate_time = 0.001

// A slower gate, or one that shuts on a quiet, low tone, shuts within this many.
const slow_gate_time = 0.02

pub data Silence {
  faint: F64,   // The level that is 60 dB below the peak.
  hush: Size,   // The sample from which nothing is above that level.
  start: Size,  // The sample from which there's only dither, or nothing.

  // The samples that the sound takes to get to the start, from well above the dither.
  descent: Size,
} where hush <= start

pub fn Silence.new(signal: [F32], rate: SampleRate) -> Silence {
  claim result.start <= signal.size
  claim is_faint(signal, result.hush)

  faint = faint_share * F64(loudest(signal).abs())
  hush = end_above(signal, faint)
  tail = signal[hush..][..end_above(signal[hush..], 0.0)]
  (settled, dither) = find_dither(tail, rate) else (tail.size, 0.0)
  start = hush + settled
  Silence { faint, hush, start, descent: start - end_above(signal[..hush], 8.0 * dither) }
}

// Returns where a faint tail settles to a steady level, and its peak from there on.
fn find_dither(tail: [F32], rate: SampleRate) -> (Size, F64)? {
  claim if result is some((start, _)) { start <= tail.size }

  peak = peak_of(tail[tail.size / 2..])
  start = end_above(tail, 2.0 * peak)
  size = tail.size - start
  if size < samples_in(least_dither_time, rate) { return none }

  // The last eighth has an eighth of the energy, give or take. In a fade it has far less.
  last = recorded_energy(tail.last_items(size / 8))
  if 24.0 * last > recorded_energy(tail[start..]) { (start, peak) } else { none }
}

// Returns the position after the last sample that is above a level.
fn end_above(samples: [F32], level: F64) -> Size {
  claim result <= samples.size
  claim every n in result..samples.size { not (F64(samples[n].abs()) > level) }

  last = samples.find_last_where(x => F64(x.abs()) > level) else return 0
  last + 1
}

// Whether the sound goes from a clear level to silence at once.
pub fn Silence.is_sudden(self, rate: SampleRate) -> Bool { @descent <= samples_in(gate_time, rate) }

// Whether the sound was shut off, and didn't die away. `attack` is what resonators that are never
// stopped leave of the signal, so in the silence it's what they would play there.
pub fn Silence.is_gate(self, signal: [F32], attack: [F32], rate: SampleRate) -> Bool {
  require @start <= signal.size, attack.size == signal.size

  if not 0 < @start < signal.size { return false }
  moment = samples_in(gate_time, rate)

  // A sound that was trimmed at a zero crossing may end with a few zeros, but doesn't jump to them.
  if signal.size - @start < moment {
    (last, jump) = (signal[..@start].last_items(moment + 1), signal[@start - 1].abs())
    return @is_sudden(rate)
      and every n in 1..last.size { 2.0 * (last[n] - last[n - 1]).abs() < jump }
  }

  @is_sudden(rate)
    or (@descent <= samples_in(slow_gate_time, rate) and peak_of(attack[@start..]) > @faint)
}
