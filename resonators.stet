// Rebuilds a recorded drum hit from a few decaying tones, an attack and a wash, and plays it with
// separate controls for pitch, ring, attack and wash.

pub module

// A panic would stop the host.
must not panic

import ./search/bending { Bending, find_bending }
import ./search/bent { find_bent_resonators }
import ./search/checks {
  gives_back, has_energy, is_faint, is_in_proportion, keeps_proportion, loudest, reproduces,
}
import ./search/ending { Ending, find_ending }
import ./search/floor { Floor, find_loud_resonators, is_loud, level_below }
import ./search/handover { take_wash }
import ./search/leftover
import ./search/onset { find_onset }
import ./search/pursuit
import ./search/recording { Recording }
import ./search/selection { Selection, has_no_repeats, is_falling }
import ./search/steadiness { telling_budget }
import ./sound/hit as hits
import ./sound/voice as voices

pub type SampleRate = hits.SampleRate
pub type Resonator = hits.Resonator
pub type Bend = hits.Bend
pub type Wash = hits.Wash
pub type Hit = hits.Hit
pub type Controls = hits.Controls
pub type PlayError = hits.PlayError
pub type Voice = voices.Voice
pub type Options = pursuit.Options

pub data Analysis {
  hit: Hit,

  // The sum of the squared samples that were left, from the onset on: with no resonators, then with
  // one, and so on.
  errors: List<F64>,
}

// Why a recording can't be analyzed. A bad sample comes with its position. `failed_check` means
// that the analysis broke one of its own rules, which no recording is known to cause.
pub type AnalysisError = bad_sample(Size) | bad_options | late_onset | too_loud | failed_check

AnalysisError is Shown {
  fn text(self) -> Text {
    match self {
      :bad_sample(at) => "sample {at} of the recording isn't finite"
      :bad_options => "the options need 0 < shortest_ring <= longest_ring, and depth and floor above 0, all finite"
      :late_onset => "the onset is past the end of the recording"
      :too_loud => "the recording is so loud that its leftover doesn't fit in 32-bit floats"
      :failed_check => "the analysis didn't add up to the recording, which is a bug"
    }
  }
}

// Splits one channel of a recording into at most `budget` resonators, in the order that they were
// found, and the attack and the wash that they leave. It allocates, so keep it off the audio
// thread.
export fn analyze(
  samples: [F32],
  rate: SampleRate,
  budget: Size,
  options: Options = Options {},
) -> Analysis fails AnalysisError {
  claim if succeeds { result.hit.resonators.size <= budget }
  claim if succeeds { has_no_repeats(result.hit.resonators) }
  claim if succeeds { result.errors.size == result.hit.resonators.size + 1 }
  claim if succeeds { is_falling(result.errors) }
  claim if succeeds and options.floor is some(floor) {
    has_none_under(result.hit.resonators, floor, samples)
  }

  claim if succeeds {
    result.hit.attack.size == samples.size and result.hit.sample_rate == rate
  }

  claim if succeeds {
    result.hit.end is some(end)
      and result.hit.onset <= end <= samples.size
      and is_faint(samples, end)
      and identical(result.hit.attack[end..], samples[end..])
      and result.hit.wash is some(wash)
      and wash.samples.size == end - result.hit.onset
  }

  claim if succeeds {
    has_energy(result.hit.leftover()[result.hit.onset..], result.errors[result.errors.size - 1])
  }

  claim if succeeds { reproduces(render(result.hit), samples) }
  claim if succeeds { is_in_proportion(result.hit.leftover(), samples) }

  claim (fails :bad_options) == not options.is_valid()
  claim if succeeds { samples.all(x => x.is_finite()) }
  claim if fails :bad_sample(at) { at < samples.size and not samples[at].is_finite() }
  claim if fails :late_onset { options.onset is some(given) and given > samples.size }
  claim terminates

  tested claim never fails :failed_check
  tested claim if succeeds { reports_its_error(result, samples) }
  tested claim if fails :too_loud { samples.any(x => x.abs() > 1e30) }

  if not options.is_valid() { fail :bad_options }
  if samples.find_where(x => not x.is_finite()) is some(at) { fail :bad_sample(at) }

  onset = options.onset else find_onset(samples)
  if onset > samples.size { fail :late_onset }

  var steady = split(samples, rate, budget, options, onset, none)
  var ending = find_ending(samples[onset..], steady.hit.attack[onset..], rate)
  if ending is not none {
    steady = split(samples, rate, budget, options, onset, ending)
  }

  // Whether it bends mustn't depend on a budget that cut the search short.
  is_cut_short = steady.hit.resonators.size == budget and budget < telling_budget
  fuller = if is_cut_short {
    some(split(samples, rate, telling_budget, options, onset, ending))
  } else {
    none
  }

  told = fuller else steady
  bending = find_bending(samples[onset..], ending, options, told.hit, told.errors)
  var found = take steady
  if bending is some(given) {
    ending = given.ending
    found = split(samples, rate, budget, options, onset, ending, bending)
  }

  // The floor comes last, so that it can't change the onset, the ending or the bend.
  decibels = options.floor else return finished(found, samples, options)
  level = level_below(samples, decibels)
  if not found.hit.resonators.all(each => is_loud(each, level)) {
    // Nothing measures a bent partial as well as the bend's own fit, so each of those has its turn.
    if bending is some(given) and budget < given.partials.size {
      found = split(samples, rate, given.partials.size, options, onset, ending, bending)
    }

    floor = Floor { level, unfloored: found.hit }
    found = split(samples, rate, budget, options, onset, ending, bending, floor)
  }

  // The prover needs a long search without this step.
  proof loud_is_not_under(found.hit.resonators, decibels, samples)
  finished(found, samples, options)
}

// Takes the wash out of the attack, and checks that the three parts add up.
fn finished(take found: Analysis, samples: [F32], options: Options) -> Analysis
    fails AnalysisError {
  require found.hit.end is some(end) and found.hit.onset <= end <= found.hit.attack.size
  require not found.errors.is_empty()

  var hit = take found.hit
  (onset, end) = (hit.onset, hit.end else hit.attack.size)
  rise = pursuit.opening_size(options, hit.sample_rate, end - onset)
  hit.wash = take_wash(edit hit.attack[onset..end], rise)
  if not is_as_reported(hit.leftover(), onset, samples, found.errors[found.errors.size - 1]) {
    fail :failed_check
  }

  played = render(hit) catch _ { fail :failed_check }
  if not gives_back(played, samples) { fail :failed_check }
  Analysis { hit, errors: take found.errors }
}

fn is_as_reported(left: [F32], onset: Size, samples: [F32], error: F64) -> Bool {
  require onset <= left.size

  keeps_proportion(left, samples) and has_energy(left[onset..], error)
}

// Analyzes a recording whose resonators have this ending, or else ring until it's over. If they
// bend, the ending is the bending's. With a floor, it starts from the resonators that were found
// without one. The whole leftover is still in the attack.
fn split(
  samples: [F32],
  rate: SampleRate,
  budget: Size,
  options: Options,
  onset: Size,
  ending: Ending?,
  bending: Bending? = none,
  floor: Floor? = none,
) -> Analysis fails AnalysisError {
  require onset <= samples.size
  require if bending is some(given) { ending == given.ending }
  require if floor is some(given) {
    given.unfloored.onset == onset and given.unfloored.attack.size == samples.size
  }

  require if ending is some(given) { given.fade.end <= samples.size - onset }

  (fade, bend) = (ending?.fade, bending?.bend)
  end = onset + (fade?.end else samples.size - onset)

  // Hundreds of resonators can peak together where a recording was clipped, and the leftover has to
  // cancel them. Fewer have a lower peak, and with none the leftover is the recording.
  var most = budget
  loop {
    invariant most <= budget
    decreases most

    (resonators, errors) = if floor is some(given) {
      find_loud_resonators(samples[onset..], most, options, ending, given)
    } else if bending is some(given) {
      find_bent_resonators(samples[onset..], rate, most, options, given)
    } else {
      find_resonators(samples[onset..], rate, most, options, ending)
    }

    var attack = copy samples
    leftover.subtract(edit attack[onset..end], resonators, rate, fade, bend)
    if not attack.all(x => x.is_finite()) { fail :too_loud }
    if not keeps_proportion(attack, samples) {
      if resonators.is_empty() { fail :failed_check }
      most = resonators.size * 3 / 4
      continue
    }

    hit = Hit { sample_rate: rate, onset, resonators, attack, end, fade: ending?.hit_fade(), bend }
    return Analysis { hit, errors }
  }
}

// Returns the resonators of a signal that starts at its onset, and the error after each.
fn find_resonators(
  signal: [F32],
  rate: SampleRate,
  budget: Size,
  options: Options,
  ending: Ending?,
) -> (List<Resonator>, List<F64>) {
  require if ending is some(given) { given.fade.end <= signal.size }

  claim result.0.size <= budget and has_no_repeats(result.0)
  claim result.1.size == result.0.size + 1
  claim is_falling(result.1)

  restored = ending.map(given => given.restored(signal))
  fitted: [F32] = if restored is some(samples) { samples[..] } else { signal }
  opening = pursuit.opening_size(options, rate, fitted.size)
  recording = Recording.under(ending?.fade, signal, fitted, rate, opening)
  var chosen = Selection(recording, budget)
  pursuit.pursue(edit chosen, recording, options)
  (chosen.resonators(), chosen.errors)
}

// Whether each resonator is within `floor` decibels of the size of the largest sample, or above it.
spec fn has_none_under(resonators: [Resonator], floor: F64, samples: [F32]) -> Bool {
  samples.is_empty() or any peak in samples {
    (every sample in samples { sample.abs() <= peak.abs() }) and every resonator in resonators {
      resonator.amplitude.abs() >= F64(peak.abs()) * F64(10).pow(-floor / 20.0)
    }
  }
}

proof fn loud_is_not_under(resonators: [Resonator], floor: F64, samples: [F32]) {
  require samples.all(x => x.is_finite())
  require resonators.all(each => is_loud(each, level_below(samples, floor)))

  claim has_none_under(resonators, floor, samples)

  // The loudest sample is the peak that the claim asks for.
  spec peak = loudest(samples)
  prove every sample in samples { sample.abs() <= peak.abs() }
  prove every resonator in resonators {
    resonator.amplitude.abs() >= F64(peak.abs()) * F64(10).pow(-floor / 20.0)
  }
}

// Whether the last error is the leftover's energy from the onset on. This adds up the samples
// plainly, and allows less than `has_energy` does, so that tests fail before a caller would be
// refused.
spec fn reports_its_error(analysis: Analysis, samples: [F32]) -> Bool {
  left = analysis.hit.leftover()[analysis.hit.onset..].sum(x => F64(x) * F64(x))
  rounding = 1.5e-45 * F64(samples.size).sqrt()
  left.sqrt()
    .is_near(analysis.errors[analysis.errors.size - 1].sqrt(), 1e-6 * left.sqrt() + rounding)
}

// Returns the whole hit, with as many samples as its attack has. To make room for a longer ring,
// ask for `tail` samples more.
export fn render(hit: Hit, controls: Controls = Controls {}, tail: Size = 0) -> List<F32>
    fails PlayError {
  claim if succeeds { result.size == hit.attack.size + tail }
  claim succeeds
    == (controls.is_playable()
      and hit.resonators.all(each => each.is_playable())
      and hit.attack.all(x => x.is_finite())
      and (if hit.bend is some(bend) { bend.is_playable() } else { true })
      and (if hit.wash is some(wash) { wash.samples.all(x => x.is_finite()) } else { true }))

  var voice = voices.voice_for(hit, controls, is_fixed: true)
  var samples = List.filled(hit.attack.size + tail, F32(0))
  voice.strike()
  voice.fill(edit samples)
  samples
}
