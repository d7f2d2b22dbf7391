// The opening is the start of a hit, where the stick's click is mixed with the tones. What's left
// after it can only be something that rings.

import ../../sound/complex { Complex }
import ../../sound/tone { Mode, Tone }
import ./products { Correlation, PowerSums }

// A fit ignores this share of the error in the first `size` samples. The methods return the same
// products as their namesakes do, with that share taken off.
pub data Opening { size: Size = 0, ignored: F64 = 0.0 }

pub fn Opening.correlate(self, signal: [F64], tone: Tone) -> Correlation {
  whole = products.correlate(signal, tone)
  if @ignored == 0.0 { return whole }
  whole - products.correlate(signal[..@size], tone) * @ignored
}

pub fn Opening.correlate_mode(self, mode: Mode, tone: Tone, size: Size) -> Correlation {
  whole = products.correlate_mode(mode, tone, size)
  if @ignored == 0.0 { return whole }
  whole - products.correlate_mode(mode, tone, @size) * @ignored
}

pub fn Opening.power_sums(self, pole: Complex, size: Size) -> PowerSums {
  whole = products.power_sums(pole, size)
  if @ignored == 0.0 { return whole }
  whole - products.power_sums(pole, @size) * @ignored
}
