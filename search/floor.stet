// Leaves the faint resonators out of an analysis.
//
// The search runs as if there were no floor, so a faint tone is still fitted, and doesn't pull the
// loud ones toward itself. The loud ones are then offered to a new selection, which works out what
// they leave by themselves.

import math { tau }
import ../sound/complex { polar }
import ../sound/hit { Hit, Resonator }
import ./checks { loudest }
import ./ending { Ending }
import ./pursuit { Options, opening_size }
import ./recording { Recording, Voicing }
import ./selection { Selection, has_no_repeats, is_falling }

// The amplitude that a resonator needs, and the hit that was found without asking for it. That
// hit's whole leftover is still in its attack.
pub data Floor { level: F64, unfloored: Hit }

// The amplitude that is this many decibels below a recording's peak.
pub fn level_below(samples: [F32], decibels: F64) -> F64 {
  F64(loudest(samples).abs()) * F64(10).pow(-decibels / 20.0)
}

pub fn is_loud(resonator: Resonator, level: F64) -> Bool { resonator.amplitude.abs() >= level }

// Returns the loud resonators of a signal that starts at its onset, and the error after each.
pub fn find_loud_resonators(
  signal: [F32],
  budget: Size,
  options: Options,
  ending: Ending?,
  floor: Floor,
) -> (List<Resonator>, List<F64>) {
  require if ending is some(given) { given.fade.end <= signal.size }

  claim result.0.size <= budget and has_no_repeats(result.0)
  claim result.1.size == result.0.size + 1
  claim is_falling(result.1)
  claim result.0.all(each => is_loud(each, floor.level))

  Floor { level, unfloored } = floor
  rate = unfloored.sample_rate
  opening = opening_size(options, rate, ending?.fitted else signal.size)
  recording = Recording.under(ending?.fade, signal, signal, rate, opening, copy unfloored.bend)
  var wanted = copy unfloored.resonators, most = budget
  loop {
    invariant most <= budget
    decreases most

    var chosen = Selection(recording, most)
    offer_each(edit chosen, wanted.filter(each => is_loud(each, level)))
    wanted = chosen.resonators()
    if wanted.all(each => is_loud(each, level)) { return (wanted, chosen.errors) }

    // One had to be turned down so far that it's now faint.
    most = wanted.size - 1
  }
}

// The shares of its weight that a tone is tried at. A small step in some direction nearly always
// lowers the error, both in all and after the opening.
const shares = [1.0, 0.4, 0.1].map(share => polar(share, 0.0))
  + List.filled_by(8, eighth => polar(0.01, tau * F64(eighth) / 8.0))

// Offers the resonators in turn. Some that cancel each other may only help together, so one may
// have to come in at a share of its weight until the rest have. Any gain will do, since each has
// earned its place, and the faint tones that are now in the error would dwarf a short one's.
fn offer_each(edit chosen: Selection, resonators: [Resonator]) {
  claim chosen.has_same_task(old chosen)

  var whole = copy chosen.weights
  for resonator in resonators {
    invariant whole.size == chosen.tones.size

    voicing = Voicing { frequency: resonator.frequency, ring: resonator.ring }
    weight = polar(resonator.amplitude, resonator.phase)
    is_accepted = chosen.offer(voicing, whole + [weight], least: 0.0)
      or shares.any(share => chosen.offer(voicing, chosen.weights + [weight * share], least: 0.0))
    if is_accepted { whole.push(weight) }
  }

  _ = chosen.offer_retuned(chosen.tones.map(tone => tone.voicing), whole)
}
