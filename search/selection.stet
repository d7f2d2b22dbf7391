// The tones that have been accepted so far. The search only proposes changes. This module works out
// what each would leave of the recording, and refuses one that would break a rule.

import ../sound/complex { Complex }
import ../sound/hit { Resonator }
import ./leftover { Left }
import ./recording { Probe, Recording, Voicing, resonators_of }

// A new tone has to remove this share of the error. Less isn't worth an oscillator, and might be
// no more than rounding. It also has to remove that much after the opening, so a click that has
// fallen by 40 dB by then gets no tones.
pub const least_gain = 1e-4

pub type Selection {
  pub readonly recording: read Recording,
  pub readonly budget: Size,
  pub readonly tones: List<Probe>,
  pub readonly weights: List<Complex>,
  pub readonly errors: List<F64>,  // The energy that is left with no tones, with one, and so on.
  pub readonly late_error: F64,    // The energy that is left after the opening.
} where weights.size == tones.size, errors.size == tones.size + 1
  claim @tones.size <= @budget
  claim are_distinct(@tones)
  claim is_falling(@errors)

  // The errors are those of these very tones and weights, on this recording.
  claim are_probes_of(@recording, @tones)
  claim identical(@errors[@tones.size], @recording.left_by(@tones, @weights).error)
  claim identical(@late_error, @recording.left_by(@tones, @weights).late_error)

spec fn are_probes_of(recording: Recording, tones: [Probe]) -> Bool {
  every tone in tones { identical(tone, recording.probe(tone.voicing)) }
}

spec fn are_distinct(tones: [Probe]) -> Bool {
  every i in 0..tones.size {
    every j in 0..i {
      tones[i].voicing.frequency != tones[j].voicing.frequency
        or tones[i].voicing.ring != tones[j].voicing.ring
    }
  }
}

pub spec fn has_no_repeats(resonators: [Resonator]) -> Bool {
  every i in 0..resonators.size {
    every j in 0..i {
      resonators[i].frequency != resonators[j].frequency or resonators[i].ring != resonators[j].ring
    }
  }
}

pub spec fn is_falling(errors: [F64]) -> Bool {
  every i in 1..errors.size { errors[i] < errors[i - 1] }
}

pub spec fn Selection.has_same_task(self, other: Selection) -> Bool {
  identical(@recording, other.recording) and @budget == other.budget
}

// Starts with no tones, which leave all of the recording.
pub fn Selection.new(recording: Recording, budget: Size) -> Selection {
  from recording

  claim result.tones.size == 0

  (tones, weights) = (List<Probe>(), List<Complex>())
  Left { error, late_error } = recording.left_by(tones, weights)
  Selection { recording, budget, tones, weights, errors: [error], late_error }
}

pub fn Selection.error(self) -> F64 { @errors[@errors.size - 1] }

// Proposes one more tone, with new weights for them all, and returns whether it was accepted. It
// has to remove the `least` share of the error.
pub fn Selection.offer(
  edit self,
  tone: Voicing,
  take weights: List<Complex>,
  least: F64 = least_gain,
) -> Bool {
  require weights.size == @tones.size + 1

  claim @has_same_task(old self)
  claim @tones.size == old @tones.size + Int(result)
  claim if not result { identical(self, old self) }
  claim if result {
    @error() < (old self).error() and @late_error < old @late_error
  }

  claim if result {
    identical(@tones, old @tones + [@recording.probe(tone)])
      and identical(@weights, old weights)
      and identical(@errors, old @errors + [@error()])
  }

  if @tones.size == @budget or is_among(tone, @tones) { return false }
  tones = @tones + [@recording.probe(tone)]
  left = @recording.left_by(tones, weights)
  if not (left.error < @error() and left.late_error < @late_error) { return false }
  if min(@error() - left.error, @late_error - left.late_error) < least * @error() { return false }

  (@tones, @weights, @late_error) = (tones, weights, left.late_error)
  @errors.push(left.error)
  true
}

// Proposes better values for the same tones, and returns whether they were accepted.
pub fn Selection.offer_retuned(
  edit self,
  voicings: [Voicing],
  take weights: List<Complex>,
) -> Bool {
  require voicings.size == @tones.size, weights.size == @tones.size

  claim @has_same_task(old self)
  claim @tones.size == old @tones.size
  claim if not result { identical(self, old self) }
  claim if result {
    @error() < (old self).error() or @late_error < old @late_error
  }

  claim if result {
    (every at, tone in @tones { identical(tone.voicing, voicings[at]) })
      and identical(@weights, old weights)
      and identical(@errors[..@tones.size], (old @errors)[..@tones.size])
  }

  tones = List.filled_by(voicings.size, at => reprobe(@recording, @tones[at], voicings[at]))
  if repeats_a_tone(tones) { return false }
  left = @recording.left_by(tones, weights)

  // Tones that took some of the click may give it back, so long as the last one still helps.
  ceiling = if left.late_error < @late_error and tones.size > 0 {
    @errors[tones.size - 1]
  } else {
    @error()
  }

  if not (left.error < ceiling) { return false }

  (@tones, @weights, @late_error) = (tones, weights, left.late_error)
  @errors[@errors.size - 1] = left.error
  true
}

// Retuning leaves many tones as they were, and those needn't be correlated again.
fn reprobe(recording: Recording, tone: Probe, voicing: Voicing) -> Probe {
  claim if identical(tone, recording.probe(tone.voicing)) {
    identical(result, recording.probe(voicing))
  }

  is_same = tone.voicing.frequency.bits() == voicing.frequency.bits()
    and tone.voicing.ring.bits() == voicing.ring.bits()
  if is_same { tone } else { recording.probe(voicing) }
}

fn is_among(voicing: Voicing, tones: [Probe]) -> Bool {
  tones.any(
    each => each.voicing.frequency == voicing.frequency and each.voicing.ring == voicing.ring
  )
}

fn repeats_a_tone(tones: [Probe]) -> Bool {
  claim result or are_distinct(tones)

  for index, later in tones {
    if is_among(later.voicing, tones[..index]) { return true }
  }

  false
}

// Returns the accepted tones, at the weights that they were accepted with.
pub fn Selection.resonators(self) -> List<Resonator> {
  claim result.size == @tones.size
  claim has_no_repeats(result)
  claim every at, tone in @tones { identical(result[at], tone.voicing.at_weight(@weights[at])) }

  resonators_of(@tones, @weights)
}

// The resonators of selections that each carried on from the last, and the error after each one.
pub type Chain { pub readonly resonators: List<Resonator>, pub readonly errors: List<F64> }
  where errors.size == resonators.size + 1
  claim has_no_repeats(@resonators)
  claim is_falling(@errors)

pub fn Chain.new(first: Selection) -> Chain {
  claim result.resonators.size == first.tones.size

  Chain { resonators: first.resonators(), errors: copy first.errors }
}

pub fn Chain.error(self) -> F64 { @errors[@errors.size - 1] }

// Adds nothing if the selection didn't start from this error, or chose one of the same tones.
pub fn Chain.add(edit self, next: Selection) {
  claim old @resonators.size <= @resonators.size <= old @resonators.size + next.tones.size

  added = next.resonators()
  if next.errors[0] != @error() or added.any(one => is_held(one, @resonators)) { return }
  (@resonators, @errors) = (@resonators + added, @errors + next.errors[1..])
}

fn is_held(one: Resonator, resonators: [Resonator]) -> Bool {
  resonators.any(other => other.frequency == one.frequency and other.ring == one.ring)
}
