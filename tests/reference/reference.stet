// The package as it was before it was tuned, for tests to compare with. It plays every proposal to
// measure its error, and keeps every product in its table. Don't speed it up, or share the search's
// or the voice's code with it.

import resonators { Analysis, Controls, Hit, Options, SampleRate }
import ../../search/onset { find_onset }
import ./pursuit
import ./selection { Selection }
import ./voice { Voice }

// The samples and the options have to be ones that the package accepts.
pub fn analyze(
  samples: [F32],
  rate: SampleRate,
  budget: Size,
  options: Options = Options {},
) -> Analysis {
  onset = options.onset else find_onset(samples)
  opening = pursuit.opening_size(options, rate, samples.size - onset)
  var chosen = Selection(samples[onset..].map(x => F64(x)), rate, budget, opening)
  pursuit.pursue(edit chosen, options)

  attack = copy samples[..onset] + chosen.residual.map(x => F32(x))
  hit = Hit { sample_rate: rate, onset, resonators: chosen.resonators, attack, end: samples.size }
  Analysis { hit, errors: chosen.errors }
}

pub fn render(hit: Hit, controls: Controls = Controls {}, tail: Size = 0) -> List<F32> {
  var voice = Voice.new(hit, controls), samples = List.filled(hit.attack.size + tail, F32(0))
  voice.strike()
  voice.fill(edit samples)
  samples
}
