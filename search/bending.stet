// Finds whether a drum's pitch falls. Steady tones can only fit a fall by canceling each other,
// which they stop doing once they're edited.

import math { tau }
import ../sound/fade { Fade }
import ../sound/hit { Bend, Hit, Resonator, SampleRate, decay_of, frequency_of, ring_of }
import ../sound/lanes { lane_count }
import ../sound/tone { Tone }
import ../sound/warp { Warp }
import ./ending { Ending }
import ./focus { Guess, guess_falls }
import ./partials { Fit, Partial, most_partials, most_terms }
import ./products { correlate }
import ./pursuit { Options }
import ./sketch { Sketch }

// A sketch of fewer rows, which is 32 ms, has too little of a fall to measure.
const fewest_rows = 16

// No steady drum is brought into focus this much by a fall.
const sure_focus = 1.15

// A bend has to curve the strongest partial's phase by this many radians after the click.
const least_curve = 0.02

// A fit is complete once it leaves this share of the sketch.
const complete_share = 1e-6

// A fade that the ending didn't have is looked for from this many seconds.
const first_fade = 0.005

pub data Bending {
  bend: Bend,
  partials: List<Resonator>,  // The strongest comes first.
  ending: Ending,             // A fade is easier to measure once the bend is known.
}

// Returns none for a signal whose pitch is steady. `steady` and `errors` are its analysis with no
// bend, and are only used to save time, so that the answer is the same at any budget.
pub fn find_bending(
  signal: [F32],
  ending: Ending?,
  options: Options,
  steady: Hit,
  errors: [F64],
) -> Bending? {
  require if ending is some(given) { given.fade.end <= signal.size }
  require steady.onset <= steady.attack.size

  claim if result is some(found) { found.ending.fade.end == (ending?.fade.end else signal.size) }

  (rate, given) = (steady.sample_rate, ending?.fade else Fade { end: signal.size })
  sketch = Sketch(signal[..given.end], rate, options)
  if sketch.size < fewest_rows { return none }
  guesses = guess_falls(sketch)
  is_sure = guesses.any(guess => guess.focus > sure_focus)
  if not (is_sure or may_hide_a_bend(steady, errors, sketch)) { return none }

  is_faded = given.length > 1
  fade = if is_faded { F64(given.length) / sketch.stride } else { first_fade * sketch.rate }
  fit = try best_fit(sketch, guesses, fade)
  bend = Bend { time: fit.warp.time / sketch.rate, depths: fit.warp.depths }
  if not (curve_of(fit, sketch) > least_curve and bend.is_playable()) { return none }

  is_needed = is_faded or fit.with_fade(sketch, 1.0).error > 1.5 * fit.error
  length = if is_needed { (fit.fade * sketch.stride).round() } else { 1.0 }
  measured = Fade { end: given.end, length: length.to_int_clamped(1, max(given.end, 1)) }
  partials = fit.partials.sorted_by(partial => -partial.energy()).map(partial => Resonator {
    frequency: frequency_of(partial.angle / sketch.stride, rate),
    ring: ring_of(partial.decay / sketch.stride, rate)
      .clamp(options.shortest_ring, options.longest_ring),
    amplitude: partial.amplitude,
    phase: partial.phase,
  })

  Bending {
    bend,
    partials,
    ending: Ending { fade: measured, fitted: given.end - measured.length / 4 },
  }
}

// A slight bend hardly changes the focus. But it gives the strongest resonator a neighbor that
// overlaps it, unless the budget ran out before one could be found.
fn may_hide_a_bend(steady: Hit, errors: [F64], sketch: Sketch) -> Bool {
  require steady.onset <= steady.attack.size

  tones = steady.resonators.map(resonator => Partial {
    decay: max(decay_of(resonator.ring, steady.sample_rate), 1.0 / (sketch.end * sketch.stride)),
    angle: tau * resonator.frequency / F64(steady.sample_rate),
    amplitude: resonator.amplitude,
    phase: resonator.phase,
  })

  strongest = tones.max_by(tone => tone.energy()) else return false
  least = 1e-4 * strongest.energy()
  if tones.count(tone => tone.energy() > least and tone.overlaps(strongest)) > 1 { return true }

  [.., before, after] = errors else return false
  if not (before - after > 10.0 * least) { return false }

  // The neighbor would then still be in the attack. These rise from nothing, so that they take
  // little from a click or from another partial.
  size = (0.3 * F64(steady.sample_rate)).to_int_clamped(0)
  left = steady.attack[steady.onset..].first_items(size).map(x => F64(x))
  [0.01, 0.04].any(time => {
    decay = strongest.decay + 1.0 / (time * F64(steady.sample_rate))
    product = correlate(left, Tone { decay, angle: strongest.angle }.pole()).timed
    8.0 * decay.powi(3) * product.size_squared() > 0.3 * least
  })
}

// One fit starts from the best guess. Another starts steady, and only takes a bend where that does
// more than another partial would, which suits a slight one among many partials.
fn best_fit(sketch: Sketch, guesses: [Guess], fade: F64) -> Fit? {
  guess = try guesses.map(rough => rough.refined(sketch)).max_by(refined => refined.focus)
  steady = Fit(sketch, Warp(0.03 * sketch.rate, []), fade)
  guessed = Fit(sketch, Warp(guess.time * sketch.rate, [guess.depth]), fade)
  goal = complete_share * steady.error
  var fits = completed([steady, guessed].map(fit => started(fit, sketch)), sketch, goal)

  // While the bend was still rough, partials may have been added to make up for it. They then hold
  // it where it is, so the fit is grown again without them.
  best = try simplest(fits, goal)
  thinned = best.without_overlaps(sketch)
  if best.warp.depths.is_empty() or thinned.partials.size == best.partials.size { return best }
  fits.append(completed([thinned.settled(sketch, 12).reweighed(sketch)], sketch, goal))
  simplest(fits, goal)
}

// Each partial or term has to pay its way.
fn simplest(fits: [Fit], goal: F64) -> Fit? {
  fits.min_by(fit => max(fit.error, goal) * F64(1.4).powi(fit.partials.size + fit.warp.depths.size))
}

// Grows the fits side by side until one reaches the goal, and drops any that falls far behind.
fn completed(take fits: List<Fit>, sketch: Sketch, goal: F64) -> List<Fit> {
  var growing = fits, finished = List<Fit>(), least = F64.infinity()
  for _ in 0..most_partials + most_terms {
    for fit in growing { least = min(least, fit.error) }
    if least < goal { break }
    var next = List<Fit>()
    for fit in growing {
      if not (fit.error < 10.0 * least) { continue }
      if grown(fit, sketch) is some(better) { next.push(better) } else { finished.push(fit) }
    }

    growing = next
  }

  finished + growing
}

// Gives a fit its first partial, and as many terms as that partial's pitch calls for. The fade is
// held until then, or it would hide the part where a rough bend is wrong.
fn started(empty: Fit, sketch: Sketch) -> Fit {
  require empty.partials.is_empty()

  var tried = empty.with_partial(sketch).settled(sketch, 6, holds_fade: true), best = copy tried
  for terms in [1, 3, most_terms] {
    if empty.warp.depths.is_empty() { break }
    tried = tried.with_terms(terms)
    for _ in 0..3 { tried = tried.tracked(sketch) }
    tried = tried.settled(sketch, 4, holds_fade: true)
    if tried.error * F64(1.15).powi(terms - best.warp.depths.size) < best.error {
      best = copy tried
    }
  }

  best.settled(sketch, 12).reweighed(sketch)
}

// Makes whichever change helps most, or returns none if none removes a tenth of the error.
fn grown(fit: Fit, sketch: Sketch) -> Fit? {
  var tries = List<Fit>()
  if fit.partials.size < most_partials { tries.push(fit.with_partial(sketch).settled(sketch, 2)) }
  if fit.warp.depths.size < most_terms {
    tries.push(fit.with_terms(fit.warp.depths.size + 1).settled(sketch, 5))
  }

  // Steps can't find a fade that is far from the last one, and more partials would stand in for it.
  if fit.partials.size <= 4 and sketch.end - 4.0 * fit.fade < F64(sketch.size * lane_count) {
    for scale in [0.3, 4.0] {
      tries.push(fit.with_fade(sketch, scale * fit.fade).settled(sketch, 5))
    }
  }

  next = (try tries.min_by(tried => tried.error)).settled(sketch, 12).reweighed(sketch)
  if next.error < 0.9 * fit.error { next } else { none }
}

// How far the strongest partial's phase is ahead of a straight line while it's loud, in radians.
// It's below 0 for a pitch that rises.
fn curve_of(fit: Fit, sketch: Sketch) -> F64 {
  strongest = fit.partials.max_by(partial => partial.energy()) else return 0.0
  (start, span) = (sketch.opening / 2.0, min(1.0 / strongest.decay, F64(sketch.size * lane_count)))
  [first, middle, last] = [0.0, span / 3.0, span].map(at => fit.warp.lead_at(start + at)) else never
  strongest.angle * (middle - first - (last - first) / 3.0)
}
