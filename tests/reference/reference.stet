// The package as it was before it was tuned, for tests to compare with. It plays every proposal to
// measure its error, and keeps every product in its table. Don't speed it up, or share the search's
// or the voice's code with it. It only borrows where the hit starts and how it ends.

import resonators { Analysis, Controls, Hit, Options, SampleRate }
import ../../search/ending { find_ending }
import ../../search/onset { find_onset }
import ./pursuit
import ./selection { Faded, Selection }
import ./voice { Voice }

// The samples and the options have to be ones that the package accepts.
pub fn analyze(
  samples: [F32],
  rate: SampleRate,
  budget: Size,
  options: Options = Options {},
) -> Analysis {
  onset = options.onset else find_onset(samples)
  signal = samples[onset..].map(x => F64(x))
  plain = fit(samples[..onset], signal, none, rate, budget, options)
  ending = find_ending(samples[onset..], plain.hit.attack[onset..], rate) else return plain

  (end, length) = (ending.fade.end, ending.fade.length)
  levels = List.filled_by(signal.size, n => (F64(end - n) / F64(length)).clamp(0.0, 1.0))
  restored = List.filled_by(ending.fitted, n => F64(F32(signal[n] / levels[n])))
  var found =
    fit(samples[..onset], restored, Faded { samples: signal, levels }, rate, budget, options)
  found.hit.end = onset + end
  if length > 1 { found.hit.fade = length }
  found
}

fn fit(
  before: [F32],
  signal: [F64],
  take faded: Faded?,
  rate: SampleRate,
  budget: Size,
  options: Options,
) -> Analysis {
  opening = pursuit.opening_size(options, rate, signal.size)
  var chosen = Selection(copy signal, rate, budget, opening, faded)
  pursuit.pursue(edit chosen, options)

  attack = copy before + chosen.left.map(x => F32(x))
  (onset, end) = (before.size, attack.size)
  hit = Hit { sample_rate: rate, onset, resonators: chosen.resonators, attack, end }
  Analysis { hit, errors: chosen.errors }
}

pub fn render(hit: Hit, controls: Controls = Controls {}, tail: Size = 0) -> List<F32> {
  var voice = Voice.new(hit, controls), samples = List.filled(hit.attack.size + tail, F32(0))
  voice.strike()
  voice.fill(edit samples)
  samples
}
