// Finds whether a drum's pitch falls. Steady tones can only fit a fall by canceling each other,
// which they stop doing once they're edited.

import ../sound/fade { Fade }
import ../sound/hit { Bend, Hit, Resonator, frequency_of, ring_of }
import ../sound/lanes { lane_count }
import ../sound/warp { Warp }
import ./ending { Ending }
import ./focus { Guess, guess_falls }
import ./partials { Fit, least_curve, most_partials, most_terms, typical_time }
import ./pursuit { Options }
import ./sketch { Sketch }
import ./steadiness { is_plainly_steady }

// A sketch of fewer rows, which is 32 ms, has too little of a fall to measure.
const fewest_rows = 16

// The strongest partial has to ring for this many seconds. A shorter one fits too many bends.
const least_ring = 0.08

// The partials have to leave under this share of the sketch with their bend, and this many times as
// much without it.
const most_left = 0.2
const least_gain = 4.0

// A fit is complete once it leaves this share of the sketch.
const complete_share = 1e-6

// A fade that the ending didn't have is looked for from this many seconds.
const first_fade = 0.005

// The shapes of bend that are tried in turn, each with this multiple of the last one's time. A fall
// that starts slowly or has a corner needs a longer time than it seems to have.
data Shape { terms: Size, slowing: F64 = 1.0 } where terms <= most_terms

const shapes = [
  Shape { terms: 1 },
  Shape { terms: 3 },
  Shape { terms: most_terms },
  Shape { terms: most_terms, slowing: 2.0 },
  Shape { terms: most_terms, slowing: 2.0 },
]

// A longer time isn't tried once one partial leaves under this share of the sketch.
const close_share = 1e-3

pub data Bending {
  bend: Bend,
  partials: List<Resonator>,  // The strongest comes first.
  ending: Ending,             // A fade is easier to measure once the bend is known.
}

// Returns none for a signal whose pitch is steady. `steady` and `errors` are its analysis with no
// bend, and are only used to save time.
pub fn find_bending(
  signal: [F32],
  ending: Ending?,
  options: Options,
  steady: Hit,
  errors: [F64],
) -> Bending? {
  require if ending is some(given) { given.fade.end <= signal.size }
  require steady.onset <= steady.attack.size

  claim if result is some(found) { found.ending.fade.end == (ending?.fade.end else signal.size) }

  (rate, given) = (steady.sample_rate, ending?.fade else Fade { end: signal.size })
  sketch = Sketch(signal[..given.end], rate, options)
  if sketch.size < fewest_rows { return none }
  guesses = guess_falls(sketch)
  if is_plainly_steady(steady, errors, given.end, guesses, options) { return none }

  // A fade that starts out too long can hide among the partials' decays, and would stay so.
  is_faded = given.length > 1
  longest = min(given.length, given.end / 2)
  fade = if is_faded { F64(longest) / sketch.stride } else { first_fade * sketch.rate }
  fit = try best_fit(sketch, guesses, fade)
  bend = Bend { time: fit.warp.time / sketch.rate, depths: fit.warp.depths }
  if not (is_convincing(fit, sketch) and bend.is_playable()) { return none }

  is_needed = is_faded or fit.with_fade(sketch, 1.0).error > 1.5 * fit.error
  length = if is_needed { (fit.fade * sketch.stride).round() } else { 1.0 }
  measured = Fade { end: given.end, length: length.to_int_clamped(1, max(given.end, 1)) }
  partials = fit.partials.sorted_by(partial => -partial.energy()).map(partial => Resonator {
    frequency: frequency_of(partial.angle / sketch.stride, rate),
    ring: ring_of(partial.decay / sketch.stride, rate)
      .clamp(options.shortest_ring, options.longest_ring),
    amplitude: partial.amplitude,
    phase: partial.phase,
  })

  Bending {
    bend,
    partials,
    ending: Ending { fade: measured, fitted: given.end - measured.length / 4 },
  }
}

// A bend has enough freedom to fit a little of anything, so it has to be needed.
fn is_convincing(fit: Fit, sketch: Sketch) -> Bool {
  strongest = fit.partials.max_by(partial => partial.energy()) else return false
  fit.curve(sketch) > least_curve
    and ring_of(strongest.decay, 1) > least_ring * sketch.rate
    and fit.error < most_left * sketch.product(sketch.samples, sketch.samples)
    and fit.without_bend(sketch).settled(sketch, 6).error > least_gain * fit.error
}

// One fit starts from the best guess. Another starts steady, and only takes a bend where that does
// more than another partial would, which suits a slight one among many partials.
fn best_fit(sketch: Sketch, guesses: [Guess], fade: F64) -> Fit? {
  guess = try guesses.map(rough => rough.refined(sketch)).max_by(refined => refined.focus)
  steady = Fit(sketch, Warp(typical_time * sketch.rate, []), fade)
  guessed = Fit(sketch, Warp(guess.time * sketch.rate, [guess.depth]), fade)
  goal = complete_share * steady.error
  var fits = completed([steady, guessed].map(fit => started(fit, sketch)), sketch, goal)

  // While the bend was still rough, partials may have been added to make up for it. They then hold
  // it where it is, so the fit is grown again without them.
  best = try simplest(fits, goal)
  thinned = best.without_overlaps(sketch)
  if best.warp.depths.is_empty() or thinned.partials.size == best.partials.size { return best }
  fits.append(completed([thinned.settled(sketch, 12).reweighed(sketch)], sketch, goal))
  simplest(fits, goal)
}

// Each partial or term has to pay its way.
fn simplest(fits: [Fit], goal: F64) -> Fit? {
  fits.min_by(fit => max(fit.error, goal) * F64(1.4).powi(fit.partials.size + fit.warp.depths.size))
}

// Grows the fits side by side until one reaches the goal, and drops any that falls far behind.
fn completed(take fits: List<Fit>, sketch: Sketch, goal: F64) -> List<Fit> {
  var growing = fits, finished = List<Fit>(), least = F64.infinity()
  for _ in 0..most_partials + most_terms {
    for fit in growing { least = min(least, fit.error) }
    if least < goal { break }
    var next = List<Fit>()
    for fit in growing {
      if not (fit.error < 10.0 * least) { continue }
      if grown(fit, sketch) is some(better) { next.push(better) } else { finished.push(fit) }
    }

    growing = next
  }

  finished + growing
}

// Gives a fit its first partial, and as many terms as that partial's pitch calls for. The fade is
// held until then, or it would hide the part where a rough bend is wrong.
fn started(empty: Fit, sketch: Sketch) -> Fit {
  require empty.partials.is_empty()

  var tried = empty.with_partial(sketch).settled(sketch, 6, holds_fade: true), best = copy tried
  for Shape { terms, slowing } in shapes {
    is_close = best.error < close_share * empty.error
    if empty.warp.depths.is_empty() or (slowing > 1.0 and is_close) { break }
    tried = tried.tracked(sketch, slowing * tried.warp.time, terms)
    for _ in 0..2 { tried = tried.tracked(sketch, tried.warp.time, terms) }
    tried = tried.settled(sketch, 4, holds_fade: true)
    if tried.error * F64(1.35).powi(terms - best.warp.depths.size) < best.error {
      best = copy tried
    }
  }

  best.settled(sketch, 12).reweighed(sketch)
}

// Makes whichever change helps most, or returns none if none removes a tenth of the error.
fn grown(fit: Fit, sketch: Sketch) -> Fit? {
  var tries = List<Fit>()
  if fit.partials.size < most_partials { tries.push(fit.with_partial(sketch).settled(sketch, 2)) }
  if fit.warp.depths.size < most_terms { tries.push(fit.with_term().settled(sketch, 5)) }

  // Steps can't find a fade that is far from the last one, and more partials would stand in for it.
  if fit.partials.size <= 4 and sketch.end - 4.0 * fit.fade < F64(sketch.size * lane_count) {
    for scale in [0.3, 4.0] {
      tries.push(fit.with_fade(sketch, scale * fit.fade).settled(sketch, 5))
    }
  }

  next = (try tries.min_by(tried => tried.error)).settled(sketch, 12).reweighed(sketch)
  if next.error < 0.9 * fit.error { next } else { none }
}
