// Passes over a drum whose pitch is plainly steady, since a search for a bend takes longer than the
// rest of its analysis. It goes by what the steady resonators made of the drum.

import math { tau }
import ../sound/fade { Fade }
import ../sound/hit { Hit, Resonator, decay_of }
import ../sound/warp { Warp }
import ./focus { Guess }
import ./leftover { subtract }
import ./partials { Fit, Partial, least_curve, typical_time }
import ./pursuit { Options }
import ./sketch { Sketch }

// A smaller budget shows too little of a drum, and might get a different answer.
pub const telling_budget = 12

// A fall brings a steady drum into focus by less than the first of these, and mostly by less than
// the second. So does a slight bend, though.
const sure_focus = 1.15
const likely_focus = 1.05

// The share of the strongest resonator's energy that a neighbor has to have.
const least_neighbor = 1e-4

// `size` is the samples from the hit's onset to its end.
pub fn is_plainly_steady(
  hit: Hit,
  errors: [F64],
  size: Size,
  guesses: [Guess],
  options: Options,
) -> Bool {
  require hit.onset <= hit.attack.size

  tones = hit.resonators.map(resonator => Partial {
    decay: max(decay_of(resonator.ring, hit.sample_rate), 1.0 / F64(size)),
    angle: tau * resonator.frequency / F64(hit.sample_rate),
    amplitude: resonator.amplitude,
    phase: resonator.phase,
  })

  strongest = tones.max_by(tone => tone.energy()) else return true
  if guesses.any(guess => guess.focus > sure_focus) { return false }

  // A bend gives the strongest resonator a neighbor that overlaps it, unless the budget ran out
  // while each tone was still removing much more than that would.
  least = least_neighbor * strongest.energy()
  has_neighbor = tones.count(tone => tone.energy() > least and tone.overlaps(strongest)) > 1
  was_cut_short = errors is [.., before, after] and min(before - after, after) > 10.0 * least
  if not (has_neighbor or was_cut_short) { return true }
  if guesses.any(guess => guess.focus > likely_focus) { return false }

  // So do beats and distortion, but they don't need a crowd of strong tones, or curve its phase.
  strong = tones.filter(tone => tone.energy() > 0.1 * strongest.energy())
  if strong.count(tone => tone.overlaps(strongest)) > 3 { return false }
  var near = List<Resonator>()
  for at, tone in tones {
    if tone.overlaps(strongest) or tone.angle.is_near(strongest.angle, strongest.angle / 4.0) {
      near.push(hit.resonators[at])
    }
  }

  // A curve that is far the other way comes of a fit that went astray.
  -10.0 * least_curve < curve_with(near, hit, size, options) < least_curve
}

// Fits one partial with a bend to the first quarter of a second of these resonators and the attack.
fn curve_with(resonators: [Resonator], hit: Hit, size: Size, options: Options) -> F64 {
  require hit.onset <= hit.attack.size

  var sound = copy hit.attack[hit.onset..].first_items(min(size, Int(hit.sample_rate) / 4))
  inverted = resonators.map(resonator => Resonator { ..resonator, amplitude: -resonator.amplitude })
  subtract(edit sound, inverted, hit.sample_rate, Fade {
    end: size,
    length: max(hit.fade else 1, 1),
  })

  sketch = Sketch(sound, hit.sample_rate, options)
  empty = Fit(sketch, Warp(typical_time * sketch.rate, [0.0]), 1.0)
  rough = empty.with_partial(sketch).settled(sketch, 2).reweighed(sketch)
  rough.settled(sketch, 3, holds_fade: true).curve(sketch)
}
