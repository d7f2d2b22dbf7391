// Chooses the resonators of a hit that bends.
//
// The partials that were found with the bend come first. The pursuit then looks for more in what
// they leave, with the bend taken out of it. That's only a way to propose tones, since each one is
// played under the bend and measured against the recording itself.

import math { dot }
import ../sound/complex { Complex, polar }
import ../sound/hit { Resonator, SampleRate, decay_of }
import ../sound/warp { Warp }
import ./bending { Bending }
import ./leftover { subtract }
import ./pursuit { Options, opening_size, pursue }
import ./recording { Recording, Voicing }
import ./selection { Chain, Selection, has_no_repeats, is_falling }
import ./sinc { sinc_weight }

// Taking the bend out isn't exact, so a pursuit that has added many tones may propose only ones
// that are refused. If it added this many, another starts from what they really leave.
pub const least_round = 16

// Returns the resonators of a signal that starts at its onset, and the error after each.
pub fn find_bent_resonators(
  signal: [F32],
  rate: SampleRate,
  budget: Size,
  options: Options,
  bending: Bending,
) -> (List<Resonator>, List<F64>) {
  require bending.ending.fade.end <= signal.size

  claim result.0.size <= budget and has_no_repeats(result.0)
  claim result.1.size == result.0.size + 1
  claim is_falling(result.1)

  Bending { bend, partials, ending } = bending
  opening = opening_size(options, rate, ending.fitted)
  whole = Recording.under(ending.fade, signal, signal[..opening], rate, opening, bend)
  var chosen = Selection(whole, budget)
  offer_all(edit chosen, partials)

  var chain = Chain(chosen)
  decay = if chain.resonators.first() is some(first) { decay_of(first.ring, rate) } else { 0.0 }
  loop {
    decreases budget - chain.resonators.size

    earlier = copy chain.resonators
    var left = copy signal
    subtract(edit left, earlier, rate, ending.fade, bend)
    steady = steadied(ending.restored(left), Warp.of(bend, rate), decay, opening)
    recording = Recording.under(ending.fade, signal, steady, rate, opening, copy bend, earlier)
    var rest = Selection(recording, budget - earlier.size)
    reached = 10.0 * (chain.errors[0] / chain.error()).log10()
    pursue(edit rest, recording, Options { ..options, depth: options.depth - reached })
    chain.add(rest)
    count = chain.resonators.size
    if count == budget or count < earlier.size + least_round { break }
  }

  (chain.resonators, chain.errors)
}

// Offers each partial until it's accepted. Two that overlap may each raise the error alone, so one
// may have to come in at part of its level until the other has.
fn offer_all(edit chosen: Selection, partials: [Resonator]) {
  claim chosen.has_same_task(old chosen)

  var waiting = copy partials, whole = copy chosen.weights
  for share in [1.0, 1.0, 0.4, 0.1] {
    var refused = List<Resonator>()
    for partial in waiting {
      invariant whole.size == chosen.tones.size

      (voicing, weight) = (
        Voicing { frequency: partial.frequency, ring: partial.ring },
        polar(partial.amplitude, partial.phase),
      )
      if not chosen.offer(voicing, chosen.weights + [weight * share]) {
        refused.push(partial)
        continue
      }

      whole.push(weight)
      if share < 1.0 {
        _ = chosen.offer_retuned(chosen.tones.map(tone => tone.voicing), whole)
      }
    }

    waiting = refused
  }
}

// The filter reads this many samples on either side, at one of this many places between two. A
// shorter one dulls a snare's wires, and the tones that are proposed for them are then refused.
const reach = 64
const places = 256
const filters = List.filled_by(places + 1, place => filter_at(F64(place) / places))

fn filter_at(place: F64) -> [F32; 2 * reach] {
  var taps = [F32(0); 2 * reach]
  for n, edit tap in taps { tap = F32(sinc_weight(F64(n + 1 - reach) - place, reach)) }
  taps
}

// Plays the samples slower while the pitch is sharp, so that a tone that follows the bend becomes
// steady. That slows its decay too, which is put right for a tone that has this one. A click that
// would be stretched past the opening is cut off there, but for its faint last eighth.
pub fn steadied(samples: [F32], warp: Warp, decay: F64, opening: Size) -> List<F32> {
  claim result.size == samples.size

  padded = List.filled(reach, F32(0)) + samples + List.filled(reach, F32(0))
  var steady = List.filled(samples.size, F32(0)), at: Size = 0, lead = 0.0, gain = F32(1)
  for n in 0..samples.size {
    var next = lead
    if F64(n) < warp.length {
      (next, gain) = (warp.lead_at(F64(n + 1)), F32((-decay * lead).exp()))
    }

    while at < steady.size and F64(at) < F64(n + 1) + next {
      decreases steady.size - at

      place = (F64(at - n) - lead) / (1.0 + next - lead)
      taps = filters[(place * places).round().to_int_clamped(0, places)]
      if at < opening or n >= opening - opening / 8 {
        steady[at] = gain * dot(padded[n + 1..][..taps.size], taps)
      }

      at += 1
    }

    lead = next
  }

  steady
}
