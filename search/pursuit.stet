// Orthogonal matching pursuit: take the dictionary's best tone, tune it, refit it together with the
// earlier ones, and update the scores from the table.

import ../sound/complex { zero }
import ../sound/hit { SampleRate, decay_of, frequency_of, ring_of }
import ../sound/tone { Mode, Tone }
import ./atoms { Atoms, Weights, most_tones }
import ./dictionary { Dictionary }
import ./opening { Opening }
import ./products { Correlation, correlate, energy }
import ./recording { Recording, Voicing }
import ./refit { Click, Refit }
import ./scores { Scores, standout_power }
import ./selection { Selection, least_gain }
import ./signal { Atom, Signal }
import ./tuning { Tuned, Tuner }

pub data Options {
  // The range of ring times to look for, in seconds. What has fallen by 40 dB within half of the
  // shortest is a click, and is left in the attack.
  shortest_ring: F64 = 0.02,
  longest_ring: F64 = 20.0,

  // The search stops once the error is this many decibels below the recording.
  depth: F64 = 60.0,

  // The sample at which the drum was struck. By default, it's where the sound first rises.
  onset: Size? = none,

  // Leaves out any resonator that is more than this many decibels below the recording's peak.
  floor: F64? = none,
}

pub fn Options.is_valid(self) -> Bool {
  0.0 < @shortest_ring <= @longest_ring
    and @longest_ring.is_finite()
    and 0.0 < @depth
    and @depth.is_finite()
    and (if @floor is some(floor) { 0.0 < floor and floor.is_finite() } else { true })
}

// The samples that a click is over within. A very short signal keeps half of its own for the tones.
pub fn opening_size(options: Options, rate: SampleRate, size: Size) -> Size {
  claim result <= size / 2

  (0.5 * options.shortest_ring * F64(rate)).to_int_clamped(0, size / 2)
}

// The dictionary's longest ring, in seconds. Tuning reaches longer ones from there, at much less
// cost than another grid, which would double the table.
const longest_listed_ring = 0.7

// The best tones are tried first, so after this many refusals in a row the rest won't do better.
const most_refusals = 8

// The share of the error by which a row of the table may lag.
const slack = 2e-6

// The parts of the refit's penalty on loudness, which `ridge_for` explains. They were chosen by
// trying the demo's drums, and the results change little if they're halved or doubled.
const first_ridge = 0.02
const canceling_ridge = 0.5
const least_ridge = 1e-9

// Retuning costs several passes over the signal for each tone, so it waits until the misfit has
// fallen to this share of what it was when the last one began.
const retune_share = 0.97

// Tones that haven't settled after this many rounds carry on once the next one is added.
const most_retunes = 200

// A tone predicts a held click if it was tuned without hearing it, and leaves less than this share
// of its energy. Noise seldom does.
const predicted_share = 0.9

// A tone that has this share of what's left after the opening is a partial. In wide noise, even
// a short burst of it, the best tone has much less.
const dominant_share = 0.2

// A search with an aim tries a tone that is 10 dB above most of its neighbors, as 1 in 1,000 of
// noise's are. It can't ask for more, since a short partial's own skirts raise its neighbors.
const promising_power = 10.0

// The residual is never kept whole. Its products with a tone are the signal's minus the chosen
// tones', and the selection works out its energy.
type Pursuit {
  options: Options,
  rate: SampleRate,
  energy: F64,  // The signal's.
  signal: read Signal,
  dictionary: Dictionary,
  scores: Scores,  // Of the signal after the opening, so that a click proposes no tones.
  refit: Refit,    // Its tones are the selection's.
  fit: Fit,
  retuned_at: F64,  // The misfit when retuning last began.
}
  where refit.click.samples.size <= fit.head.size,
    fit.head.size == signal.opening.ceil_div(3),
    scores.count() == dictionary.size

// Weights for some tones, and the start of the residual that they leave.
data Fit { weights: Weights, head: List<F64> }

// A search for `count` partials whose amplitude is at least `level`.
pub data Aim { level: F64, count: Size }

// Adds tones to an empty selection, until its budget is spent or nothing is left to find.
//
// With an aim, it still adds faint partials, which could hide a short loud one. But noise has no
// end of tones, so once it gets to that, it only tries those that stand out and may be loud.
pub fn pursue(edit chosen: Selection, recording: Recording, options: Options, aim: Aim? = none) {
  require chosen.tones.size == 0

  claim chosen.has_same_task(old chosen)

  goal = chosen.error() * F64(10).pow(-options.depth / 10.0)
  if not (wants_more(chosen, goal) and chosen.error() > 0.0) { return }
  if recording.signal.opening == recording.samples.size { return }

  var pursuit = Pursuit(chosen, recording, options), refusals = 0, is_past_noise = false
  for _ in 0..pursuit.dictionary.size {
    // A tone that the selection refuses is taken back out of the refit.
    invariant pursuit.is_level_with(chosen)

    if not wants_more(chosen, goal) or refusals == most_refusals { break }
    if aim is some(given) and given.is_met_by(chosen) { break }
    pursuit.scores.update(pursuit.late_modes(), slack * chosen.late_error)
    best = pursuit.scores.take_best() else break
    tuner = pursuit.tuner(chosen)
    tone = tuner.limit(pursuit.dictionary.tone(best))
    if pursuit.refit.atoms.items.any(atom => tuner.are_alike(atom.tone, tone)) { continue }
    if pursuit.meets_noise(chosen, best, tone) { pursuit.hold_click() }
    if aim is some(given) and not is_past_noise and pursuit.is_noise(chosen, best, tone) {
      pursuit.scores.drop_fainter(given.level, recording.signal.opening)
      is_past_noise = true
    }

    if is_past_noise and not pursuit.stands_out(best, promising_power) { continue }
    refusals = if pursuit.add(edit chosen, tone) { 0 } else { refusals + 1 }
    for _ in 0..most_retunes {
      if not (goal < chosen.error() and misfit_of(chosen) < retune_share * pursuit.retuned_at) {
        break
      }

      pursuit.retune(edit chosen)
    }
  }
}

fn Aim.is_met_by(self, chosen: Selection) -> Bool {
  chosen.weights.count(weight => weight.size_squared().sqrt() >= @level) >= @count
}

fn wants_more(chosen: Selection, goal: F64) -> Bool {
  claim if result { chosen.tones.size < most_tones }

  chosen.tones.size < min(chosen.budget, most_tones)
    and chosen.error() > goal
    and chosen.late_error >= least_gain * chosen.error()
}

// A click would pull the tones toward itself, and more tones would then be spent on putting them
// right. So in a fit, the opening's error never counts for more than half of the late error.
fn misfit_of(chosen: Selection) -> F64 { min(chosen.error(), 1.5 * chosen.late_error) }

// The share of the opening to ignore, to make a fit's error equal to the misfit.
fn ignored_for(chosen: Selection) -> F64 {
  excess = chosen.error() - misfit_of(chosen)
  if excess > 0.0 { excess / (chosen.error() - chosen.late_error) } else { 0.0 }
}

fn Pursuit.new(chosen: Selection, recording: Recording, options: Options) -> Pursuit {
  from recording
  require recording.signal.opening < recording.samples.size
  proved require chosen.error() > 0.0

  claim result.refit.atoms.items.size == 0 and result.scores.rows.size == 0
  claim result.fit.weights.rows.size == 0

  (samples, rate, signal) = (recording.samples, recording.rate, recording.signal)
  fastest = decay_of(options.shortest_ring, rate)
  slowest = decay_of(min(options.longest_ring, longest_listed_ring), rate)
  dictionary = Dictionary(samples.size - signal.opening, fastest, slowest)
  scores = Scores(dictionary, samples[signal.opening..], chosen.error())
  Pursuit {
    options,
    rate,
    energy: chosen.error(),
    dictionary,
    scores,
    refit: Refit(signal, first_ridge, ignored_for(chosen)),
    fit: Fit { weights: Weights {}, head: copy click_span(signal) },
    signal,
    retuned_at: misfit_of(chosen),
  }
}

// Whether the fit is for the refit's tones, and those are as many as the selection's.
fn Pursuit.is_level_with(self, chosen: Selection) -> Bool {
  @refit.atoms.items.size == chosen.tones.size
    and @fit.weights.is_for(chosen.tones.size)
    and @scores.rows.size <= chosen.tones.size
}

// The modes as they carry on after the opening.
fn Pursuit.late_modes(self) -> List<Mode> {
  require @fit.weights.is_for(@refit.atoms.items.size)

  claim result.size == @refit.atoms.items.size

  atoms = @refit.atoms.items
  List.filled_by(atoms.size, at => Mode {
    tone: atoms[at].tone,
    weight: @fit.weights.get(at) * atoms[at].late,
  })
}

fn Pursuit.tuner(self, chosen: Selection) -> Tuner {
  Tuner {
    size: @signal.size,
    fastest: decay_of(@options.shortest_ring, @rate),
    slowest: decay_of(@options.longest_ring, @rate),
    ridge: @refit.ridge,
    tolerance: least_gain * misfit_of(chosen),
    opening: @refit.opening,
  }
}

// Tunes a new tone, or returns none if it's only the tail of the click. Noise is tuned to be quiet
// during a held click. That would make a partial ring too long, so one that predicts some of the
// click is tuned to all of the residual.
fn Pursuit.tune(self, chosen: Selection, listed: Tone) -> Tuned? {
  require @is_level_with(chosen)

  (tuner, held, click) = (@tuner(chosen), @held(), @refit.click.samples)
  start = @signal.atom(listed)
  if @holds_click() {
    deaf = Tuner { ..tuner, opening: Opening { size: click.size, ignored: 1.0 } }
    guess = @tune_by(deaf, held, start)
    if energy(@left_by(guess, click)) < predicted_share * energy(click) {
      partial = @tune_by(tuner, [], guess.atom)
      return if partial.atom.tone.decay < tuner.fastest { partial } else { none }
    }
  }

  @tune_by(tuner, held, start)
}

fn Pursuit.tune_by(self, tuner: Tuner, held: [F64], start: Atom) -> Tuned {
  require @fit.weights.is_for(@refit.atoms.items.size)

  atoms = @refit.atoms
  tuner.tune(
    @signal,
    start,
    atom => unfitted(atoms, @fit.weights, @refit.opening.ignored, held, atom),
    candidate => atoms.items.any(atom => tuner.are_alike(atom.tone, candidate)),
  )
}

// What one tone leaves of some samples.
fn Pursuit.left_by(self, tuned: Tuned, samples: [F64]) -> List<F64> {
  var atoms = Atoms(@signal), weights = Weights {}
  atoms.push(tuned.atom)
  weights.set(0, tuned.weight)
  atoms.left_of(samples, weights)
}

// Tunes a tone and refits it with the others. Returns whether the selection accepted it.
fn Pursuit.add(edit self, edit chosen: Selection, listed: Tone) -> Bool {
  from constants
  require @is_level_with(chosen), chosen.tones.size < most_tones

  claim @is_level_with(chosen)
  claim chosen.has_same_task(old chosen)

  found = @tune(chosen, listed) else return false
  @refit.push(found.atom)
  click = copy @refit.click
  @refit.narrow_click(@signal.head)
  (tone, count, weights) = (@voicing(found.atom.tone), @refit.atoms.items.size, @refit.weights())
  if chosen.offer(tone, weights.first(count)) {
    @fit = @fit_of(@refit, weights)
    return true
  }

  @refit.hold(click)

  // If the click happens to cancel a faint tone's start, the whole tone would raise the error. Half
  // of it may still lower it, and that's three quarters of its energy.
  var halved = copy @fit.weights
  halved.set(count - 1, found.weight / 2.0)
  if chosen.offer(tone, halved.first(count)) {
    @fit = @fit_of(@refit, halved)
    return true
  }

  @refit.pop()
  false
}

// The samples that a click is held within. That's the first third of the opening, since even the
// longest click has 95% of its energy there.
fn click_span(signal: Signal) -> [F64] { signal.head[..signal.opening.ceil_div(3)] }

// Returns a refit's weights, and what they leave where a click may be held.
fn Pursuit.fit_of(self, refit: Refit, take weights: Weights) -> Fit {
  require weights.is_for(refit.atoms.items.size)

  claim result.weights.is_for(refit.atoms.items.size) and result.head.size == @fit.head.size

  Fit { head: refit.atoms.left_of(click_span(@signal), weights), weights }
}

// The residual where a click is being held. Tuning leaves it out, so that no tone is drawn toward
// it.
fn Pursuit.held(self) -> [F64] { @fit.head[..@refit.click.samples.size] }

// Correlates a tone with the signal minus the weighted tones, and minus what's held at its start.
fn unfitted(atoms: Atoms, weights: Weights, ignored: F64, held: [F64], atom: Atom) -> Correlation {
  require weights.is_for(atoms.items.size)

  left = atom.correlation(ignored) - atoms.correlate(weights, atom, ignored)
  if held.is_empty() { left } else { left - correlate(held, atom.pole()) }
}

fn Pursuit.holds_click(self) -> Bool { not @refit.click.samples.is_empty() }

// Noise that rings, such as a snare's wires, takes many tones, and together they could fit any
// click. Returns whether the dictionary's best tone is the first of those.
fn Pursuit.meets_noise(edit self, chosen: Selection, best: Size, tone: Tone) -> Bool {
  require @is_level_with(chosen), best < @scores.count()

  @signal.opening > 0 and not @holds_click() and @is_noise(chosen, best, tone)
}

fn Pursuit.is_noise(edit self, chosen: Selection, best: Size, tone: Tone) -> Bool {
  require @is_level_with(chosen), best < @scores.count()

  not @stands_out(best, standout_power) and not @dominates(chosen, tone)
}

fn Pursuit.stands_out(edit self, index: Size, power: F64) -> Bool {
  require index < @scores.count()

  @scores.stands_out(index, @dictionary.neighbors(index), power)
}

// Short partials have such wide peaks that a few of them fill the spectrum, and none stands out.
// But unlike noise, the best of them is much of what rings after the opening.
fn Pursuit.dominates(self, chosen: Selection, listed: Tone) -> Bool {
  require @is_level_with(chosen)

  deaf = Tuner { ..@tuner(chosen), opening: Opening { size: @signal.opening, ignored: 1.0 } }
  found = deaf.tune(
    @signal,
    @signal.atom(listed),
    atom => unfitted(@refit.atoms, @fit.weights, 1.0, [], atom),
    _ => false,
  )

  found.atom.own(1.0).energy(found.weight) > dominant_share * chosen.late_error
}

// Takes what's left at the start as the click. Later fits leave it alone, so they can count the
// opening in full.
fn Pursuit.hold_click(edit self) {
  claim @refit.atoms.items.size == old @refit.atoms.items.size

  click = Click(@signal.head, @fit.head)
  @refit = @refit.retuned(copy @refit.atoms, @refit.ridge, 0.0)
  @refit.hold(click)
}

// Each tone was tuned while its neighbors still pulled at it. This tunes them again in turn, with
// the others subtracted, and then refits them all.
fn Pursuit.retune(edit self, edit chosen: Selection) {
  from constants
  require @is_level_with(chosen)

  claim @is_level_with(chosen)
  claim chosen.has_same_task(old chosen)

  @retuned_at = misfit_of(chosen)
  ridge = @ridge_for(chosen)
  opening = Opening {
    ..@refit.opening,
    ignored: if @holds_click() { 0.0 } else { ignored_for(chosen) },
  }

  tuner = Tuner { ..@tuner(chosen), ridge, opening }
  held = @held()
  var atoms = copy @refit.atoms, weights = copy @fit.weights
  for index, before in @refit.atoms.items {
    weight = weights.get(index)
    weights.set(index, zero)
    after = tuner.tune(
      @signal,
      before,
      atom => unfitted(atoms, weights, opening.ignored, held, atom),
      candidate => any other in 0..atoms.items.size {
        other != index and tuner.are_alike(atoms.items[other].tone, candidate)
      },
    )

    is_same = after.atom.tone == before.tone and opening == @refit.opening
    weights.set(index, if is_same { weight } else { after.weight })
    if after.atom.tone != before.tone { atoms.set(index, after.atom) }
  }

  var refit = @refit.retuned(atoms, ridge, opening.ignored)
  refit.narrow_click(@signal.head)
  (voicings, refitted) = (refit.atoms.items.map(atom => @voicing(atom.tone)), refit.weights())
  if chosen.offer_retuned(voicings, refitted.first(voicings.size)) {
    @fit = @fit_of(refit, refitted)
    @refit = refit
  }
}

// A pitch that bends is fitted best by loud tones that partly cancel, and a longer ring would
// unmask them. So the penalty grows as the tones have more energy apart than the recording has. It
// shrinks with the error, so that a clean hit still gets its exact amplitudes. A click's error
// never shrinks, so it only counts until it's 30 times what still rings.
fn Pursuit.ridge_for(self, chosen: Selection) -> F64 {
  require @is_level_with(chosen)

  unexplained = min(chosen.error(), 30.0 * chosen.late_error) / @energy
  canceled = max(@refit.atoms.energy_apart(@fit.weights) / @energy - 1.0, 0.0)
  least_ridge + first_ridge * unexplained + canceling_ridge * canceled * unexplained.sqrt()
}

fn Pursuit.voicing(self, tone: Tone) -> Voicing {
  // Rounding can put a ring at either end of its range just outside it.
  ring = ring_of(tone.decay, @rate).clamp(@options.shortest_ring, @options.longest_ring)
  Voicing { frequency: frequency_of(tone.angle, @rate), ring }
}
