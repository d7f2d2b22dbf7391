// The package as it was before it was tuned, for tests to compare with. It plays every proposal to
// measure its error, and keeps every product in its table. Don't speed it up, or share the search's
// or the voice's code with it. It only borrows where the hit starts, how it ends and how it bends,
// and a wash's levels and noise.

import math { pi }
import resonators { Analysis, Controls, Hit, Options, Resonator, SampleRate, Wash }
import ../../search/bending { Bending, find_bending }
import ../../search/bent { least_round, steadied }
import ../../search/ending { Ending, find_ending }
import ../../search/onset { find_onset }
import ../../search/steadiness { telling_budget }
import ../../sound/hit as hits { decay_of }
import ../../sound/warp { Warp }
import ./pursuit
import ./selection { Faded, Selection, left_by }
import ./voice { Voice }

// The samples and the options have to be ones that the package accepts.
pub fn analyze(
  samples: [F32],
  rate: SampleRate,
  budget: Size,
  options: Options = Options {},
) -> Analysis {
  var analysis = fit_whole(samples, rate, budget, options)
  if options.floor is some(floor) {
    analysis = floored(analysis, samples, budget, options, floor)
  }

  edit hit = analysis.hit
  size = (hit.end else samples.size) - hit.onset
  var wash = Wash { samples: [], rise: pursuit.opening_size(options, rate, size) }

  // The handover is half a cosine, over the second half of the opening.
  for n, edit left in hit.attack[hit.onset..][..size] {
    progress = if n < wash.rise { max(2.0 * F64(n) / F64(wash.rise) - 1.0, 0.0) } else { 1.0 }
    wash.samples.push(left * F32((1.0 - (pi * progress).cos()) / 2.0))
    left -= wash.samples[n]
  }

  hit.wash = wash
  analysis
}

// This is more than any drum that's tested with a floor has partials.
const ample_budget = 64

// Takes the first loud resonators of a search that isn't cut short. The package goes about it in
// another way, so the two only agree on partials that stand clear, and not to the last digit.
fn floored(
  plain: Analysis,
  samples: [F32],
  budget: Size,
  options: Options,
  floor: F64,
) -> Analysis {
  level = F64(samples.map(x => x.abs()).max() else 0.0) * F64(10).pow(-floor / 20.0)
  if not plain.hit.resonators.any(each => each.amplitude.abs() < level) { return plain }

  deep = Options { ..options, depth: max(options.depth, 60.0) }
  all = fit_whole(samples, plain.hit.sample_rate, max(budget, ample_budget), deep).hit.resonators
  var hit = Hit { ..copy plain.hit, resonators: [], attack: copy samples }
  var errors = copy plain.errors[..1]
  for resonator in all.filter(each => each.amplitude.abs() >= level).first_items(budget) {
    if errors[errors.size - 1] <= errors[0] * F64(10).pow(-options.depth / 10.0) { break }
    hit.resonators.push(resonator)
    played = render(Hit { ..copy hit, attack: [] }, tail: samples.size)
    hit.attack = List.filled_by(samples.size, n => samples[n] - played[n])
    errors.push(hit.attack[hit.onset..].sum(x => F64(x) * F64(x)))
  }

  Analysis { hit, errors }
}

// Leaves the whole leftover in the attack.
fn fit_whole(samples: [F32], rate: SampleRate, budget: Size, options: Options) -> Analysis {
  onset = options.onset else find_onset(samples)
  signal = samples[onset..].map(x => F64(x))
  plain = fit(samples[..onset], signal, none, rate, budget, options)
  ending = find_ending(samples[onset..], plain.hit.attack[onset..], rate)
  told = fit_steady(samples[..onset], signal, ending, rate, max(budget, telling_budget), options)
  if find_bending(samples[onset..], ending, options, told.hit, told.errors) is some(bending) {
    return ended(fit_bent(samples[..onset], signal, bending, rate, budget, options), bending.ending)
  }

  if ending is none {
    plain
  } else {
    fit_steady(samples[..onset], signal, ending, rate, budget, options)
  }
}

fn fit_steady(
  before: [F32],
  signal: [F64],
  ending: Ending?,
  rate: SampleRate,
  budget: Size,
  options: Options,
) -> Analysis {
  given = ending else return fit(before, signal, none, rate, budget, options)
  faded = under(given, signal)
  restored = List.filled_by(given.fitted, n => F64(F32(signal[n] / faded.levels[n])))
  ended(fit(before, restored, faded, rate, budget, options), given)
}

fn ended(take found: Analysis, ending: Ending) -> Analysis {
  var analysis = found
  analysis.hit.end = analysis.hit.onset + ending.fade.end
  if ending.fade.length > 1 { analysis.hit.fade = ending.fade.length }
  analysis
}

fn under(ending: Ending, signal: [F64]) -> Faded {
  (end, length) = (ending.fade.end, ending.fade.length)
  levels = List.filled_by(signal.size, n => (F64(end - n) / F64(length)).clamp(0.0, 1.0))
  Faded { samples: copy signal, levels }
}

// The bend's own partials come first, and then whatever pursuits find in what they leave.
fn fit_bent(
  before: [F32],
  signal: [F64],
  bending: Bending,
  rate: SampleRate,
  budget: Size,
  options: Options,
) -> Analysis {
  faded = Faded { ..under(bending.ending, signal), bend: bending.bend }
  opening = pursuit.opening_size(options, rate, bending.ending.fitted)
  var first = Selection(copy signal, rate, budget, opening, faded), accepted = List<Resonator>()
  for share in [1.0, 1.0, 0.4, 0.1] {
    for partial in bending.partials {
      if accepted.has(partial) { continue }
      if first.offer(
        first.resonators + [Resonator { ..partial, amplitude: share * partial.amplitude }]
      ) {
        accepted.push(partial)
        if share < 1.0 { _ = first.offer(copy accepted) }
      }
    }
  }

  decay = if accepted.is_empty() { 0.0 } else { decay_of(accepted[0].ring, rate) }
  var resonators = copy first.resonators, errors = copy first.errors
  loop {
    left = left_by(resonators, signal, faded, rate)
    restored = List.filled_by(bending.ending.fitted, n => F32(F64(F32(left[n])) / faded.levels[n]))
    steady = steadied(restored, Warp.of(bending.bend, rate), decay, opening).map(x => F64(x))
    depth = options.depth - 10.0 * (errors[0] / errors[errors.size - 1]).log10()
    rest = Faded { ..faded, samples: left }
    more = fit(before, steady, rest, rate, budget - resonators.size, Options { ..options, depth })
    resonators.append(more.hit.resonators)
    errors.append(more.errors[1..])
    if more.hit.resonators.size < least_round {
      return Analysis { hit: Hit { ..more.hit, resonators, bend: bending.bend }, errors }
    }
  }
}

fn fit(
  before: [F32],
  signal: [F64],
  take faded: Faded?,
  rate: SampleRate,
  budget: Size,
  options: Options,
) -> Analysis {
  opening = pursuit.opening_size(options, rate, signal.size)
  var chosen = Selection(copy signal, rate, budget, opening, faded)
  pursuit.pursue(edit chosen, options)

  attack = copy before + chosen.left.map(x => F32(x))
  (onset, end) = (before.size, attack.size)
  hit = Hit { sample_rate: rate, onset, resonators: chosen.resonators, attack, end }
  Analysis { hit, errors: chosen.errors }
}

pub fn render(hit: Hit, controls: Controls = Controls {}, tail: Size = 0) -> List<F32> {
  var voice = Voice.new(hit, controls), samples = List.filled(hit.attack.size + tail, F32(0))
  voice.strike()
  voice.fill(edit samples)
  samples
}
