// Finds whether a recording was gated. Tones can't stop by themselves, so they're fitted to the
// sound before the gate, and then stopped with it.

import ../sound/fade { Fade }
import ../sound/hit { SampleRate }
import ./checks { is_faint }
import ./silence { Silence }

pub data Ending {
  fade: Fade,
  fitted: Size,  // How many of the first samples the tones are to be fitted to.
} where fitted <= fade.end

// Returns none for a signal that died away by itself, or was cut off with no silence after it.
// `attack` is what resonators with no fade leave of it.
pub fn find_ending(signal: [F32], attack: [F32], rate: SampleRate) -> Ending? {
  require attack.size == signal.size

  claim if result is some(ending) {
    ending.fade.end <= signal.size and is_faint(signal, ending.fade.end)
  }

  silence = Silence(signal, rate)
  if not silence.is_gate(signal, attack, rate) { return none }
  Ending { fade: Fade { end: silence.start }, fitted: silence.start }
}

// Returns the samples to fit the tones to, as they were before they were faded.
pub fn Ending.restored(self, signal: [F32]) -> List<F32> {
  require @fade.end <= signal.size

  claim result.size <= signal.size

  List.filled_by(@fitted, n => F32(F64(signal[n]) / @fade.level_at(n)))
}
