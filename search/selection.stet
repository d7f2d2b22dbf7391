// The tones that have been accepted so far. The search only proposes changes, and says what each
// would leave. This module refuses one that would break a rule.

import ../sound/complex { Complex }
import ../sound/hit { Resonator }
import ./leftover { Left }

// A new tone has to remove this share of the error. Less isn't worth an oscillator, and might be
// no more than rounding. It also has to remove that much after the opening, so a click that has
// fallen by 40 dB by then gets no tones.
pub const least_gain = 1e-4

// What makes a resonator the tone that it is. Its amplitude and phase change at every refit, so
// they're only filled in at the end.
pub data Voicing { frequency: F64, ring: F64 }

pub type Selection {
  pub readonly budget: Size,
  pub readonly tones: List<Voicing>,
  pub readonly errors: List<F64>,  // The energy that is left with no tones, with one, and so on.
  pub readonly late_error: F64,    // The energy that is left after the opening.
}
  claim @tones.size <= @budget
  claim are_distinct(@tones)
  claim @errors.size == @tones.size + 1
  claim is_falling(@errors)

spec fn are_distinct(tones: [Voicing]) -> Bool {
  every i in 0..tones.size {
    every j in 0..i {
      tones[i].frequency != tones[j].frequency or tones[i].ring != tones[j].ring
    }
  }
}

pub spec fn has_no_repeats(resonators: [Resonator]) -> Bool {
  every i in 0..resonators.size {
    every j in 0..i {
      resonators[i].frequency != resonators[j].frequency or resonators[i].ring != resonators[j].ring
    }
  }
}

pub spec fn is_falling(errors: [F64]) -> Bool {
  every i in 1..errors.size { errors[i] < errors[i - 1] }
}

// Starts with no tones, which leave all of the signal.
pub fn Selection.new(budget: Size, signal: Left) -> Selection {
  Selection { budget, tones: [], errors: [signal.error], late_error: signal.late_error }
}

pub fn Selection.error(self) -> F64 { @errors[@errors.size - 1] }

// Proposes one more tone, and returns whether it was accepted.
pub fn Selection.offer(edit self, tone: Voicing, left: Left) -> Bool {
  claim @budget == old @budget
  claim if result {
    @tones.size == old @tones.size + 1 and @late_error < old @late_error
  }

  claim if result { @error() == left.error } else { identical(self, old self) }

  if @tones.size == @budget or is_among(tone, @tones) { return false }
  if not (left.error < @error() and left.late_error < @late_error) { return false }
  if min(@error() - left.error, @late_error - left.late_error) < least_gain * @error() {
    return false
  }

  @tones.push(tone)
  @errors.push(left.error)
  @late_error = left.late_error
  true
}

// Proposes better values for the same tones, and returns whether they were accepted.
pub fn Selection.offer_retuned(edit self, take tones: List<Voicing>, left: Left) -> Bool {
  require tones.size == @tones.size

  claim @budget == old @budget
  claim if result { identical(@tones, old tones) } else { identical(self, old self) }

  // Tones that took some of the click may give it back, so long as the last one still helps.
  ceiling = if left.late_error < @late_error and tones.size > 0 {
    @errors[tones.size - 1]
  } else {
    @error()
  }

  if not (left.error < ceiling) or repeats_a_tone(tones) { return false }

  @tones = tones
  @errors[@errors.size - 1] = left.error
  @late_error = left.late_error
  true
}

fn is_among(tone: Voicing, tones: [Voicing]) -> Bool {
  tones.any(each => each.frequency == tone.frequency and each.ring == tone.ring)
}

fn repeats_a_tone(tones: [Voicing]) -> Bool {
  claim result or are_distinct(tones)

  for index, later in tones {
    if is_among(later, tones[..index]) { return true }
  }

  false
}

// Returns the accepted tones with these weights.
pub fn Selection.resonators(self, weights: [Complex]) -> List<Resonator> {
  require weights.size == @tones.size

  claim result.size == @tones.size and has_no_repeats(result)

  List.filled_by(@tones.size, at => @tones[at].at_weight(weights[at]))
}

pub fn Voicing.at_weight(self, weight: Complex) -> Resonator {
  amplitude = weight.re.hypot(weight.im)
  Resonator { frequency: @frequency, ring: @ring, amplitude, phase: weight.im.atan2(weight.re) }
}
