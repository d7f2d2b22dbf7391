// Leaves the faint resonators out of an analysis.
//
// The search runs as if there were no floor, so a faint tone is still fitted, and doesn't pull the
// loud ones toward itself. The loud ones are then offered to a new selection, which works out what
// they leave by themselves. Faint tones may have spent the budget or reached the depth before a
// loud partial's turn came, so a second search looks for those in what the first one left.

import math { tau }
import ../sound/complex { polar }
import ../sound/hit { Hit, Resonator, decay_of }
import ../sound/warp { Warp }
import ./atoms { most_tones }
import ./bent { steadied }
import ./checks { loudest }
import ./ending { Ending }
import ./pursuit { Aim, Options, opening_size, pursue }
import ./recording { Recording, Voicing }
import ./selection { Selection, has_no_repeats, is_falling }

// The amplitude that a resonator needs, and the hit that was found without asking for it. That
// hit's whole leftover is still in its attack.
pub data Floor { level: F64, unfloored: Hit }

// The amplitude that is this many decibels below a recording's peak.
pub fn level_below(samples: [F32], decibels: F64) -> F64 {
  F64(loudest(samples).abs()) * F64(10).pow(-decibels / 20.0)
}

pub fn is_loud(resonator: Resonator, level: F64) -> Bool { resonator.amplitude.abs() >= level }

// Returns the loud resonators of a signal that starts at its onset, and the error after each.
pub fn find_loud_resonators(
  signal: [F32],
  budget: Size,
  options: Options,
  ending: Ending?,
  floor: Floor,
) -> (List<Resonator>, List<F64>) {
  require if ending is some(given) { given.fade.end <= signal.size }
  require floor.unfloored.attack.size == floor.unfloored.onset + signal.size

  claim result.0.size <= budget and has_no_repeats(result.0)
  claim result.1.size == result.0.size + 1
  claim is_falling(result.1)
  claim result.0.all(each => is_loud(each, floor.level))

  Floor { level, unfloored } = floor
  rate = unfloored.sample_rate
  opening = opening_size(options, rate, ending?.fitted else signal.size)
  recording = Recording.under(ending?.fade, signal, signal, rate, opening, copy unfloored.bend)
  var chosen = Selection(recording, budget)
  offer_each(edit chosen, unfloored.resonators.filter(each => is_loud(each, level)))

  goal = chosen.errors[0] * F64(10).pow(-options.depth / 10.0)
  if chosen.error() > goal {
    aim = Aim { level, count: budget - chosen.tones.size }
    for partial in missed_by(unfloored, ending, options, aim) {
      if chosen.error() > goal and is_loud(partial, level) { offer_each(edit chosen, [partial]) }
    }
  }

  loop {
    invariant chosen.budget <= budget
    decreases chosen.budget

    resonators = chosen.resonators()
    if resonators.all(each => is_loud(each, level)) { return (resonators, chosen.errors) }

    // One had to be turned down so far that it's now faint.
    chosen = Selection(recording, resonators.size - 1)
    offer_each(edit chosen, resonators.filter(each => is_loud(each, level)))
  }
}

// Returns the loud partials that are still in a hit's attack, and any faint ones that it took to
// find them.
fn missed_by(hit: Hit, ending: Ending?, options: Options, aim: Aim) -> List<Resonator> {
  require hit.onset + (ending?.fade.end else 0) <= hit.attack.size

  (left, rate) = (hit.attack[hit.onset..], hit.sample_rate)
  var steady = if ending is some(given) { given.restored(left) } else { copy left }
  opening = opening_size(options, rate, steady.size)
  if hit.bend is some(bend) and hit.resonators.first() is some(first) {
    steady = steadied(steady, Warp.of(bend, rate), decay_of(first.ring, rate), opening)
  }

  recording = Recording(steady, rate, opening)
  var chosen = Selection(recording, most_tones)

  // No loud partial is left once the error is well under the energy that the shortest would have.
  span = min(0.5 / decay_of(options.shortest_ring, rate), F64(steady.size))
  depth = 10.0 * (chosen.error() / (aim.level * aim.level * span / 8.0)).log10()
  pursue(edit chosen, recording, Options { ..options, depth }, aim)
  chosen.resonators()
}

// The shares of its weight that a tone is tried at. A small step in some direction nearly always
// lowers the error, both in all and after the opening.
const shares = [1.0, 0.4, 0.1].map(share => polar(share, 0.0))
  + List.filled_by(8, eighth => polar(0.01, tau * F64(eighth) / 8.0))

// Offers the resonators in turn. Some that cancel each other may only help together, so one may
// have to come in at a share of its weight until the rest have. Any gain will do, since each has
// earned its place, and the faint tones that are now in the error would dwarf a short one's.
fn offer_each(edit chosen: Selection, resonators: [Resonator]) {
  claim chosen.has_same_task(old chosen)

  var whole = copy chosen.weights
  for resonator in resonators {
    invariant whole.size == chosen.tones.size

    voicing = Voicing { frequency: resonator.frequency, ring: resonator.ring }
    weight = polar(resonator.amplitude, resonator.phase)
    is_accepted = chosen.offer(voicing, whole + [weight], least: 0.0)
      or shares.any(share => chosen.offer(voicing, chosen.weights + [weight * share], least: 0.0))
    if is_accepted { whole.push(weight) }
  }

  _ = chosen.offer_retuned(chosen.tones.map(tone => tone.voicing), whole)
}
