// Leaves the faint resonators out of an analysis.
//
// The search runs as if there were no floor, so a faint tone is still fitted, and doesn't pull the
// loud ones toward itself. The loud ones are then offered to a new selection, which works out what
// they leave by themselves. Faint tones may have spent the budget or reached the depth before a
// loud partial's turn came, so a second search looks for those in what the first one left.

import math { tau }
import ../sound/complex { Complex, polar }
import ../sound/hit { Hit, Resonator, decay_of }
import ../sound/warp { Warp }
import ./atoms { most_tones }
import ./bent { steadied }
import ./checks { loudest }
import ./ending { Ending }
import ./pursuit { Aim, Options, opening_size, pursue }
import ./recording { Recording, Voicing }
import ./selection { Selection, has_no_repeats, is_falling }

// The amplitude that a resonator needs, and the hit that was found without asking for it. That
// hit's whole leftover is still in its attack.
pub data Floor { level: F64, unfloored: Hit }

// The amplitude that is this many decibels below a recording's peak.
pub fn level_below(samples: [F32], decibels: F64) -> F64 {
  F64(loudest(samples).abs()) * F64(10).pow(-decibels / 20.0)
}

pub fn is_loud(resonator: Resonator, level: F64) -> Bool { resonator.amplitude.abs() >= level }

// Returns the loud resonators of a signal that starts at its onset, and the error after each.
pub fn find_loud_resonators(
  signal: [F32],
  budget: Size,
  options: Options,
  ending: Ending?,
  floor: Floor,
) -> (List<Resonator>, List<F64>) {
  require if ending is some(given) { given.fade.end <= signal.size }
  require floor.unfloored.attack.size == floor.unfloored.onset + signal.size

  claim result.0.size <= budget and has_no_repeats(result.0)
  claim result.1.size == result.0.size + 1
  claim is_falling(result.1)
  claim result.0.all(each => is_loud(each, floor.level))

  Floor { level, unfloored } = floor
  rate = unfloored.sample_rate
  opening = opening_size(options, rate, ending?.fitted else signal.size)
  recording = Recording.under(ending?.fade, signal, signal, rate, opening, copy unfloored.bend)
  var chosen = select(recording, budget, unfloored.resonators, level)

  goal = chosen.errors[0] * F64(10).pow(-options.depth / 10.0)
  if chosen.error() <= goal { return (chosen.resonators(), chosen.errors) }
  aim = Aim { level, count: budget - chosen.tones.size }
  for partial in missed_by(unfloored, ending, options, aim) {
    (voicing, weight) = parts_of(partial)
    if chosen.error() > goal and is_loud(voicing.at_weight(weight), level) {
      _ = chosen.offer(voicing, chosen.weights + [weight], least: 0.0)
    }
  }

  (chosen.resonators(), chosen.errors)
}

spec fn has_only_loud(chosen: Selection, level: F64) -> Bool {
  every at, tone in chosen.tones { is_loud(tone.voicing.at_weight(chosen.weights[at]), level) }
}

fn parts_of(resonator: Resonator) -> (Voicing, Complex) {
  voicing = Voicing { frequency: resonator.frequency, ring: resonator.ring }
  (voicing, polar(resonator.amplitude, resonator.phase))
}

// Returns the loud partials that are still in a hit's attack, and any faint ones that it took to
// find them.
fn missed_by(hit: Hit, ending: Ending?, options: Options, aim: Aim) -> List<Resonator> {
  require hit.onset + (ending?.fade.end else 0) <= hit.attack.size

  (left, rate) = (hit.attack[hit.onset..], hit.sample_rate)
  var steady = if ending is some(given) { given.restored(left) } else { copy left }
  opening = opening_size(options, rate, steady.size)
  if hit.bend is some(bend) and hit.resonators.first() is some(first) {
    steady = steadied(steady, Warp.of(bend, rate), decay_of(first.ring, rate), opening)
  }

  recording = Recording(steady, rate, opening)
  var chosen = Selection(recording, most_tones)

  // No loud partial is left once the error is well under the energy that the shortest would have.
  span = min(0.5 / decay_of(options.shortest_ring, rate), F64(steady.size))
  depth = 10.0 * (chosen.error() / (aim.level * aim.level * span / 8.0)).log10()
  pursue(edit chosen, recording, Options { ..options, depth }, aim)
  chosen.resonators()
}

// Selects the loud resonators as they are, but for any that only helped by canceling faint ones.
fn select(recording: Recording, budget: Size, resonators: [Resonator], level: F64) -> Selection {
  from recording

  claim result.budget == budget and has_only_loud(result, level)

  var wanted = resonators.filter(each => is_loud(each, level))
  loop {
    decreases wanted.size

    var chosen = Selection(recording, budget)
    whole = offer_each(edit chosen, wanted)
    wanted = []
    found = chosen.resonators()
    for at, resonator in found {
      invariant wanted.size < at or every earlier in 0..at { is_loud(found[earlier], level) }

      if chosen.weights[at] == whole[at] and is_loud(resonator, level) { wanted.push(resonator) }
    }

    if wanted.size == chosen.tones.size { return chosen }
  }
}

// A tone that removes this share of the error by itself is a partial. Each of the wires' removes
// much less.
const partial_gain = 0.01

// A slight step in one of these directions nearly always lowers the error, both in all and after
// the opening.
const slight_shares = List.filled_by(8, eighth => polar(1e-3, tau * F64(eighth) / 8.0))

// Offers the resonators in turn, and returns the whole weights of those that were accepted. Any
// gain will do, since each has earned its place, and the faint tones in the error may dwarf a short
// one.
//
// Tones that cancel each other only help together, so one may wait at a slight share of its weight
// until the rest have come. Keeping just those that help by themselves would pick out the wires
// that happen to match the click, and take it from the attack.
fn offer_each(edit chosen: Selection, resonators: [Resonator]) -> List<Complex> {
  claim chosen.has_same_task(old chosen)
  claim result.size == chosen.tones.size <= old chosen.tones.size + resonators.size

  var whole = copy chosen.weights
  for resonator in resonators {
    (voicing, weight) = parts_of(resonator)
    is_accepted = chosen.offer(voicing, whole + [weight], least: 0.0)
      or chosen.offer(voicing, chosen.weights + [weight], least: partial_gain)
      or slight_shares.any(
        share => chosen.offer(voicing, chosen.weights + [weight * share], least: 0.0)
      )
    if is_accepted { whole.push(weight) }
  }

  whole
}
