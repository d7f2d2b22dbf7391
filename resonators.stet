// Plays a drum hit from a few decaying tones and a leftover attack, with separate controls for
// pitch, ring and attack.

pub module

import ./sound/hit as hits
import ./sound/voice as voices

pub type SampleRate = hits.SampleRate
pub type Resonator = hits.Resonator
pub type Hit = hits.Hit
pub type Controls = hits.Controls
pub type PlayError = hits.PlayError
pub type Voice = voices.Voice

// Returns the whole hit, with as many samples as its attack has. To make room for a longer ring,
// ask for `tail` samples more.
export fn render(hit: Hit, controls: Controls = Controls {}, tail: Size = 0) -> List<F32>
    fails PlayError {
  claim if succeeds { result.size == hit.attack.size + tail }

  var voice = Voice.new(hit, controls), samples = List.filled(hit.attack.size + tail, F32(0))
  voice.strike()
  voice.fill(edit samples)
  samples
}
