// Orthogonal matching pursuit: take the dictionary's best tone, tune it, refit it together with the
// earlier ones, and update the scores from the table.

import resonators { Options }
import ./bank { subtract_modes }
import ../../sound/complex { zero }
import ../../sound/hit { Resonator, SampleRate, decay_of }
import ./modes as units { resonator_of }
import ../../sound/tone { Mode, Tone }
import ./dictionary { Dictionary }
import ./opening { Opening }
import ./products { correlate, end_of, energy, inner_product }
import ./refit { Click, Refit }
import ./scores { Scores }
import ./selection { Selection, least_gain }
import ./tuning { Tuner }

// The samples that a click is over within. A very short signal keeps half of its own for the tones.
pub fn opening_size(options: Options, rate: SampleRate, size: Size) -> Size {
  (0.5 * options.shortest_ring * F64(rate)).to_int_clamped(0, size / 2)
}

// The dictionary's longest ring, in seconds. Tuning reaches longer ones from there, at much less
// cost than another grid, which would double the table.
const longest_listed_ring = 0.7

// The best tones are tried first, so after this many refusals in a row the rest won't do better.
const most_refusals = 8

// The share of the error by which a row of the table may lag.
const slack = 2e-6

// The parts of the refit's penalty on loudness, which `ridge_for` explains. They were chosen by
// trying the demo's drums, and the results change little if they're halved or doubled.
const first_ridge = 0.02
const canceling_ridge = 0.5
const least_ridge = 1e-9

// Retuning costs several passes over the signal for each tone, so it waits until the misfit has
// fallen to this share of what it was when the last one began.
const retune_share = 0.97

// Tones that haven't settled after this many rounds carry on once the next one is added.
const most_retunes = 200

// A tone predicts a held click if it was tuned without hearing it, and leaves less than this share
// of its energy. Noise seldom does.
const predicted_share = 0.9

// A tone that has this share of what's left after the opening is a partial.
const dominant_share = 0.2

type Pursuit {
  options: Options,
  dictionary: Dictionary,
  scores: Scores,  // Of the signal after the opening, so that a click proposes no tones.
  refit: Refit,
  energy: F64,             // The signal's.
  retuned_at: F64,         // The misfit when retuning last began.
  modes: List<Mode> = [],  // The selection's resonators, measured in samples.
}

// Adds resonators to an empty selection, until its budget is spent or nothing is left to find.
pub fn pursue(edit chosen: Selection, options: Options) {
  goal = chosen.error() * F64(10).pow(-options.depth / 10.0)
  if not wants_more(chosen, goal) { return }

  var pursuit = Pursuit(chosen, options), refusals = 0
  for _ in 0..pursuit.dictionary.tones.size {
    if not wants_more(chosen, goal) or refusals == most_refusals { return }
    pursuit.scores.update(pursuit.late_modes(), slack * chosen.late_error)
    best = pursuit.scores.take_best() else return
    tuner = pursuit.tuner(chosen)
    tone = tuner.limit(pursuit.dictionary.tones[best])
    if pursuit.modes.any(mode => tuner.are_alike(mode.tone, tone)) { continue }
    if pursuit.meets_noise(chosen, best, tone) { pursuit.hold_click(chosen) }
    refusals = if pursuit.add(edit chosen, tone) { 0 } else { refusals + 1 }
    for _ in 0..most_retunes {
      if not (goal < chosen.error() and misfit_of(chosen) < retune_share * pursuit.retuned_at) {
        break
      }

      pursuit.retune(edit chosen)
    }
  }
}

fn wants_more(chosen: Selection, goal: F64) -> Bool {
  chosen.resonators.size < chosen.budget
    and chosen.error() > goal
    and chosen.late_error >= least_gain * chosen.error()
}

// A click would pull the tones toward itself, and more tones would then be spent on putting them
// right. So in a fit, the opening's error never counts for more than half of the late error.
fn misfit_of(chosen: Selection) -> F64 { min(chosen.error(), 1.5 * chosen.late_error) }

// The opening that makes a fit's error equal to the misfit.
fn opening_for(chosen: Selection) -> Opening {
  excess = chosen.error() - misfit_of(chosen)
  ignored = if excess > 0.0 { excess / (chosen.error() - chosen.late_error) } else { 0.0 }
  Opening { size: chosen.opening, ignored }
}

fn Pursuit.new(chosen: Selection, options: Options) -> Pursuit {
  size = chosen.signal.size
  fastest = decay_of(options.shortest_ring, chosen.rate)
  slowest = decay_of(min(options.longest_ring, longest_listed_ring), chosen.rate)
  late = chosen.signal[chosen.opening..]
  dictionary = Dictionary(late.size, fastest, slowest)
  scores = Scores(dictionary, late, chosen.error())
  Pursuit {
    options,
    dictionary,
    scores,
    refit: Refit(size, first_ridge, opening_for(chosen)),
    energy: chosen.error(),
    retuned_at: misfit_of(chosen),
  }
}

// The modes as they carry on after the opening.
fn Pursuit.late_modes(self) -> List<Mode> {
  @modes.map(mode => Mode { ..mode, weight: mode.weight * end_of(mode.tone, @refit.opening.size) })
}

fn Pursuit.tuner(self, chosen: Selection) -> Tuner {
  Tuner {
    size: chosen.signal.size,
    fastest: decay_of(@options.shortest_ring, chosen.rate),
    slowest: decay_of(@options.longest_ring, chosen.rate),
    ridge: @refit.ridge,
    tolerance: least_gain * misfit_of(chosen),
    opening: @refit.opening,
  }
}

// Tunes a new tone, or returns none if it's only the tail of the click. Noise is tuned to be quiet
// during a held click. That would make a partial ring too long, so one that predicts some of the
// click is tuned to all of the residual.
fn Pursuit.tune(self, chosen: Selection, listed: Tone) -> Mode? {
  (tuner, residual, click) = (@tuner(chosen), @unfitted(chosen), @refit.click.samples)
  if @holds_click() {
    deaf = Tuner { ..tuner, opening: Opening { size: click.size, ignored: 1.0 } }
    guess = @tune_by(deaf, residual, listed)
    var left = copy click
    subtract_modes(edit left, [guess])
    if energy(left) < predicted_share * energy(click) {
      partial = @tune_by(tuner, chosen.residual, guess.tone)
      return if partial.tone.decay < tuner.fastest { partial } else { none }
    }
  }

  @tune_by(tuner, residual, listed)
}

fn Pursuit.tune_by(self, tuner: Tuner, residual: [F64], listed: Tone) -> Mode {
  tuner.tune(residual, Mode { tone: listed, weight: zero }, candidate => {
    @modes.any(mode => tuner.are_alike(mode.tone, candidate))
  })
}

// Tunes a tone and refits it with the others. Returns whether the selection accepted it.
fn Pursuit.add(edit self, edit chosen: Selection, listed: Tone) -> Bool {
  found = @tune(chosen, listed) else return false
  @refit.push(found.tone, @refit.opening.correlate(chosen.signal, found.tone).plain)
  click = copy @refit.click
  @refit.narrow_click(chosen.signal)
  if @offer(edit chosen, @refit.modes()) { return true }
  @refit.hold(click)

  // If the click happens to cancel a faint tone's start, the whole tone would raise the error. Half
  // of it may still lower it, and that's three quarters of its energy.
  if @offer(edit chosen, @modes + [Mode { ..found, weight: found.weight / 2.0 }]) { return true }

  @refit.pop()
  false
}

// Returns whether the selection accepted these modes, which are then kept.
fn Pursuit.offer(edit self, edit chosen: Selection, take modes: List<Mode>) -> Bool {
  is_accepted = chosen.offer(@resonators_of(modes, chosen.rate))
  if is_accepted { @modes = modes }
  is_accepted
}

// The residual, silenced where a click is being held, so that no tone is tuned toward it.
fn Pursuit.unfitted(self, chosen: Selection) -> List<F64> {
  var residual = copy chosen.residual
  for n in 0..@refit.click.samples.size { residual[n] = 0.0 }
  residual
}

fn Pursuit.holds_click(self) -> Bool { not @refit.click.samples.is_empty() }

// Noise that rings, such as a snare's wires, takes many tones, and together they could fit any
// click. Returns whether the dictionary's best tone is the first of those.
fn Pursuit.meets_noise(self, chosen: Selection, best: Size, tone: Tone) -> Bool {
  chosen.opening > 0
    and not @holds_click()
    and not @scores.stands_out(best, @dictionary.neighbors(@dictionary.tones[best]))
    and not @dominates(chosen, tone)
}

// Short partials fill the spectrum, but the best of them is much of what rings after the opening.
fn Pursuit.dominates(self, chosen: Selection, listed: Tone) -> Bool {
  deaf = Tuner { ..@tuner(chosen), opening: Opening { size: chosen.opening, ignored: 1.0 } }
  found = deaf.tune(chosen.residual, Mode { tone: listed, weight: zero }, _ => false)
  var played = List.filled(chosen.signal.size, 0.0)
  subtract_modes(edit played, [found])
  energy(played[chosen.opening..]) > dominant_share * chosen.late_error
}

// Takes what's left in the first third of the opening as the click, since even the longest click
// has 95% of its energy there. Later fits leave it alone, so they can count the opening in full.
fn Pursuit.hold_click(edit self, chosen: Selection) {
  click = Click(chosen.signal, chosen.residual[..chosen.opening.ceil_div(3)])
  @refit = Refit(chosen.signal.size, @refit.ridge, Opening { size: chosen.opening }, click)
  for mode in @modes {
    @refit.push(mode.tone, correlate(chosen.signal, mode.tone).plain)
  }
}

// Each tone was tuned while its neighbors still pulled at it. This tunes them again in turn, with
// the others subtracted, and then refits them all.
fn Pursuit.retune(edit self, edit chosen: Selection) {
  @retuned_at = misfit_of(chosen)
  ridge = @ridge_for(chosen)
  opening = if @holds_click() { @refit.opening } else { opening_for(chosen) }
  tuner = Tuner { ..@tuner(chosen), ridge, opening }
  var residual = @unfitted(chosen), modes = copy @modes
  var refit = Refit(residual.size, ridge, opening, @refit.click)
  for index, before in @modes {
    after = tuner.tune(residual, before, candidate => {
      any other in 0..modes.size {
        other != index and tuner.are_alike(modes[other].tone, candidate)
      }
    })

    if after.tone == before.tone and opening == @refit.opening {
      refit.push(before.tone, @refit.product(index))
    } else {
      subtract_modes(edit residual, [after, Mode { ..before, weight: -before.weight }])
      modes[index] = after
      refit.push(after.tone, opening.correlate(chosen.signal, after.tone).plain)
    }
  }

  refit.narrow_click(chosen.signal)
  if @offer(edit chosen, refit.modes()) { @refit = refit }
}

// A pitch that bends is fitted best by loud tones that partly cancel, and a longer ring would
// unmask them. So the penalty grows as the tones have more energy apart than the recording has. It
// shrinks with the error, so that a clean hit still gets its exact amplitudes. A click's error
// never shrinks, so it only counts until it's 30 times what still rings.
fn Pursuit.ridge_for(self, chosen: Selection) -> F64 {
  unexplained = min(chosen.error(), 30.0 * chosen.late_error) / @energy
  apart = @modes.sum(mode => inner_product(mode, mode, chosen.signal.size))
  canceled = max(apart / @energy - 1.0, 0.0)
  least_ridge + first_ridge * unexplained + canceling_ridge * canceled * unexplained.sqrt()
}

fn Pursuit.resonators_of(self, modes: [Mode], rate: SampleRate) -> List<Resonator> {
  modes.map(mode => {
    // Rounding can put a ring at either end of its range just outside it.
    resonator = resonator_of(mode, rate)
    Resonator {
      ..resonator,
      ring: resonator.ring.clamp(@options.shortest_ring, @options.longest_ring),
    }
  })
}
