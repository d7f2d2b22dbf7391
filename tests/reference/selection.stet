// The resonators that have been accepted so far. The search only proposes changes. This module
// plays each proposal, measures what it leaves, and refuses it if it would break a rule.

import ./bank { subtract_modes }
import ../../sound/hit { Bend, Resonator, SampleRate }
import ./modes { mode_of }
import ./products { energy }

// A new tone has to remove this share of the error. Less isn't worth an oscillator, and might be
// no more than rounding. It also has to remove that much after the opening, so a click that has
// fallen by 40 dB by then gets no tones.
pub const least_gain = 1e-4

// A recording, the level that its fade gives the resonators at each sample, and their bend.
pub data Faded { samples: List<F64>, levels: List<F64>, bend: Bend? = none }

pub type Selection {
  pub readonly signal: List<F64>,  // What the resonators are fitted to.
  faded: Faded?,                   // What they're judged on, if that differs.
  pub readonly rate: SampleRate,
  pub readonly budget: Size,
  pub readonly opening: Size,  // The samples that a click is over within.
  pub readonly resonators: List<Resonator>,
  pub readonly residual: List<F64>,  // The signal minus the resonators.
  pub readonly left: List<F64>,      // The same for the recording, under any fade and bend.
  // The energy that is left with no resonators, with one, and so on.
  pub readonly errors: List<F64>,
  pub readonly late_error: F64,  // The energy that is left after the opening.
}

pub fn Selection.new(
  take signal: List<F64>,
  rate: SampleRate,
  budget: Size,
  opening: Size,
  take faded: Faded? = none,
) -> Selection {
  require opening <= signal.size

  residual = residual_of(signal, [], rate)
  left = left_by([], residual, faded, rate)
  (errors, late_error) = ([energy(left)], energy(left[opening..]))
  Selection {
    signal,
    faded,
    rate,
    budget,
    opening,
    resonators: [],
    errors,
    late_error,
    residual,
    left,
  }
}

pub fn Selection.error(self) -> F64 { @errors[@errors.size - 1] }

// Proposes better values for the resonators, perhaps with one more, and returns whether they were
// accepted.
pub fn Selection.offer(edit self, take proposal: List<Resonator>) -> Bool {
  require @resonators.size <= proposal.size <= @resonators.size + 1

  if proposal.size > @budget or repeats_a_tone(proposal) { return false }
  residual = residual_of(@signal, proposal, @rate)
  left = left_by(proposal, residual, @faded, @rate)
  (error, late_error) = (energy(left), energy(left[@opening..]))

  if proposal.size == @resonators.size {
    // Tones that took some of the click may give it back, so long as the last one still helps.
    ceiling = if late_error < @late_error and proposal.size > 0 {
      @errors[proposal.size - 1]
    } else {
      @error()
    }

    if not (error < ceiling) { return false }
    @errors[@errors.size - 1] = error
  } else {
    if not (error < @error() and late_error < @late_error) { return false }
    if min(@error() - error, @late_error - late_error) < least_gain * @error() { return false }
    @errors.push(error)
  }

  @resonators = proposal
  @residual = residual
  @left = left
  @late_error = late_error
  true
}

fn repeats_a_tone(resonators: [Resonator]) -> Bool {
  for index, later in resonators {
    if resonators[..index].any(
      each => each.frequency == later.frequency and each.ring == later.ring
    ) {
      return true
    }
  }

  false
}

pub fn left_by(
  resonators: [Resonator],
  residual: [F64],
  faded: Faded?,
  rate: SampleRate,
) -> List<F64> {
  Faded { samples, levels, bend } = faded else return copy residual
  inverted = residual_of(List.filled(samples.size, 0.0), resonators, rate, bend)
  List.filled_by(samples.size, n => samples[n] + levels[n] * inverted[n])
}

// This uses the oscillators that a Voice does, so it subtracts exactly what a Voice will add.
fn residual_of(
  signal: [F64],
  resonators: [Resonator],
  rate: SampleRate,
  bend: Bend? = none,
) -> List<F64> {
  var residual = copy signal
  subtract_modes(edit residual, resonators.map(resonator => mode_of(resonator, rate)), bend, rate)
  residual
}
