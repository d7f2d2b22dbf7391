// The oscillators that turn modes into samples.
//
// A recurrence from one sample to the next can't be vectorized. So each oscillator keeps its tone's
// first 32 values, and a block of output is those values times one complex number. That takes two
// fused multiply-adds for each sample, and rounding errors only build up once in a block.

import math { pi }
import ../../sound/complex { Complex, one, polar, zero }
import ../../sound/hit { Bend, SampleRate }
import ../../sound/tone { Mode, Tone }
import ./modes { bent_at }

pub const block_size = 32

pub type Block = [F64; block_size]

// A mode is dropped once it has fallen by 180 dB, which saves work and keeps slow subnormal numbers
// away from the audio thread.
pub const inaudible = 1e-9

// A tone's values over one block, and the factor that takes it on to the next block.
pub data Powers { re: Block, im: Block, leap: Complex }

fn Powers.silent(leap: Complex) -> Powers {
  Powers { re: [0.0; block_size], im: [0.0; block_size], leap }
}

pub fn Powers.new(tone: Tone) -> Powers {
  pole = tone.pole()
  var powers = Powers.silent(one)
  for lane in 0..block_size {
    powers.re[lane] = powers.leap.re
    powers.im[lane] = powers.leap.im
    powers.leap = powers.leap * pole
  }

  powers
}

pub type Oscillator { powers: Powers, state: Complex, cutoff: F64, tone: Tone? = none }

pub fn Oscillator.new(mode: Mode) -> Oscillator {
  var oscillator = Oscillator.silent()
  oscillator.tune(mode.tone)
  oscillator.strike(mode.weight)
  oscillator
}

pub fn Oscillator.silent() -> Oscillator {
  Oscillator { powers: Powers.silent(zero), state: zero, cutoff: 0.0 }
}

pub fn Oscillator.strike(edit self, weight: Complex) {
  @state = weight
  @cutoff = rough_size(weight * inaudible)
}

// Changes the pitch and the decay, and carries on from the same level and phase.
pub fn Oscillator.tune(edit self, tone: Tone) { (@powers, @tone) = (Powers(tone), tone) }

// Silences the oscillator until it's next tuned. It goes on decaying in the meantime.
pub fn Oscillator.mute(edit self, decay: F64) {
  @powers = Powers.silent(one * (-decay * block_size).exp())
  @tone = none
}

pub fn Oscillator.is_ringing(self) -> Bool { rough_size(@state) > @cutoff }

fn rough_size(z: Complex) -> F64 { z.re.abs() + z.im.abs() }

// Returns the sum of the oscillators' next samples, and moves them on by a block.
pub simd fn next_block(edit bank: [Oscillator]) -> Block {
  var sum = [0.0; block_size]
  for edit oscillator in bank {
    if not oscillator.is_ringing() { continue }
    state = oscillator.state
    for lane in 0..block_size {
      partial = oscillator.powers.re[lane].mul_add(state.re, sum[lane])
      sum[lane] = oscillator.powers.im[lane].mul_add(-state.im, partial)
    }

    oscillator.state = state * oscillator.powers.leap
  }

  sum
}

// The same, for a block that starts this many samples after the onset of a hit that may bend.
pub fn bent_block(edit bank: [Oscillator], bend: Bend?, rate: SampleRate, start: Size) -> Block {
  if bend is none { return next_block(edit bank) }
  clock = List.filled_by(block_size + 1, n => bent_at(F64(start + n) / F64(rate), bend))
  var sum = [0.0; block_size]
  for edit oscillator in bank {
    if not oscillator.is_ringing() { continue }
    Tone { decay, angle } = oscillator.tone else {
      oscillator.state = oscillator.state * oscillator.powers.leap
      continue
    }

    state = oscillator.state
    for n, (multiplier, w) in clock {
      oscillator.state =
        state * polar((-decay * F64(n)).exp(), angle * F64(rate) * (w - clock[0].1))
      if n < block_size and angle * multiplier.abs() <= pi { sum[n] += oscillator.state.re }
    }
  }

  sum
}

pub simd fn subtract_modes(
  edit signal: [F64],
  modes: [Mode],
  bend: Bend? = none,
  rate: SampleRate = 1,
) {
  var bank = modes.map(mode => Oscillator(mode))
  for at in 0..signal.size by block_size {
    if not bank.any(oscillator => oscillator.is_ringing()) { return }
    block = bent_block(edit bank, bend, rate, at)
    if at + block_size <= signal.size {
      for lane in 0..block_size { signal[at + lane] -= block[lane] }
    } else {
      for n in at..signal.size { signal[n] -= block[n - at] }
    }
  }
}
