// A drum hit as a caller sees it, and the controls that reshape it.

import math { pi, tau }

// The natural logarithm of 1000, which is how far a tone falls in its ring time.
const sixty_db = 6.907755278982137

// Samples in a second.
pub type SampleRate = u32 where it > 0

// One decaying tone. At t seconds after the hit's onset, its value is
// amplitude * 1000^(-t / ring) * cos(2 pi * frequency * w + phase), where w is t unless the hit has
// a bend. Then w is the integral of the bend's multiplier, from 0 to t.
pub data Resonator {
  frequency: F64,  // In hertz, and not negative.
  ring: F64,       // The seconds that it takes to fall by 60 dB, which is more than 0.
  amplitude: F64,
  phase: F64 = 0.0,  // In radians.
}

// A fall in pitch. At t seconds after the onset, each frequency is multiplied by
// 1 + depths[0] * u + depths[1] * u^2 + ..., where u = e^(-t / time). The fall stops once each of
// those terms is down to a millionth.
pub data Bend {
  time: F64,  // In seconds, and more than 0.

  // They add up to how sharp it starts, as a share of the frequency. One is enough for a plain
  // fall in hertz, and more give it another curve.
  depths: List<F64>,
}

// What the resonators leave out after the click, such as a snare's wires.
pub data Wash {
  samples: List<F32>,  // From the hit's onset on.

  // How many of them it takes to rise, as the attack hands over to it.
  rise: Size = 0,
}

pub data Hit {
  sample_rate: SampleRate,
  onset: Size,  // The sample at which the resonators are struck.
  resonators: List<Resonator>,
  attack: List<F32>,  // What the other two parts leave out, from the recording's first sample.

  // The sample at which the resonators are stopped, unless a longer ring moves it later. Without
  // one, they ring until they die away, which may be long after the recording.
  end: Size? = none,

  // The samples over which the resonators fade, in a straight line down to nothing at the end. A
  // longer ring moves it along with the end, and it does nothing without one.
  fade: Size? = none,

  // The fall that takes every resonator down to its own frequency. No control changes it.
  bend: Bend? = none,

  wash: Wash? = none,
}

// The defaults leave a hit as it was recorded.
pub data Controls {
  pitch: F64 = 0.0,   // Semitones to move each resonator by.
  ring: F64 = 1.0,    // Multiplies each resonator's ring time and the wash's. It's more than 0.
  attack: F64 = 1.0,  // Multiplies the attack's level.
  wash: F64 = 1.0,    // Multiplies the wash's level.
}

// Why a hit can't be played. A bad resonator comes with its position in the list.
pub type PlayError =
  | bad_resonator(Size)
  | bad_attack_sample(Size)
  | bad_controls
  | bad_bend
  | bad_wash_sample(Size)

PlayError is Shown {
  fn text(self) -> Text {
    match self {
      :bad_resonator(at) =>
        "resonator {at} needs finite numbers, a frequency of 0 or more, and a ring above 0"
      :bad_attack_sample(at) => "sample {at} of the attack isn't finite"
      :bad_controls => "the controls need finite numbers, and a ring above 0"
      :bad_bend => "the bend needs finite numbers, and a time above 0"
      :bad_wash_sample(at) => "sample {at} of the wash isn't finite"
    }
  }
}

pub fn Resonator.is_playable(self) -> Bool {
  [@frequency, @ring, @amplitude, @phase].all(x => x.is_finite())
    and @frequency >= 0.0
    and @ring > 0.0
}

pub fn Bend.is_playable(self) -> Bool {
  @time.is_finite() and @time > 0.0 and @depths.all(depth => depth.is_finite())
}

pub fn Controls.is_playable(self) -> Bool {
  [@pitch, @ring, @attack, @wash].all(x => x.is_finite()) and @ring > 0.0
}

pub fn Hit.check(self) fails PlayError {
  if @resonators.find_where(each => not each.is_playable()) is some(at) { fail :bad_resonator(at) }
  if @attack.find_where(x => not x.is_finite()) is some(at) { fail :bad_attack_sample(at) }
  if @bend is some(bend) and not bend.is_playable() { fail :bad_bend }
  if @wash is some(wash) and wash.samples.find_where(x => not x.is_finite()) is some(at) {
    fail :bad_wash_sample(at)
  }
}

// Returns the attack and the wash together, which is all that the resonators leave out.
pub fn Hit.leftover(self) -> List<F32> {
  claim result.size == @attack.size

  var sum = copy @attack
  wash = @wash else return sum
  edit struck = sum[min(@onset, sum.size)..]
  for n, sample in wash.samples.first_items(struck.size) { struck[n] += sample }
  sum
}

// The wash's share of the leftover, n samples after the onset. It has none for the first half of
// its rise, which is where a click is loud.
pub fn risen(n: Size, rise: Size) -> F64 {
  if n >= rise { return 1.0 }
  (pi * max(F64(n) / F64(rise) - 0.5, 0.0)).sin().powi(2)
}

// Converts seconds to the nearest number of samples.
pub fn samples_in(seconds: F64, rate: SampleRate) -> Size {
  claim result <= 1 << 32

  (seconds * F64(rate)).round().to_int_clamped(0, 1 << 32)
}

// Converts a ring time in seconds to a decay for each sample.
pub fn decay_of(ring: F64, rate: SampleRate) -> F64 { sixty_db / (ring * F64(rate)) }

pub fn ring_of(decay: F64, rate: SampleRate) -> F64 { sixty_db / (decay * F64(rate)) }

// Converts an angle for each sample, in radians, to hertz.
pub fn frequency_of(angle: F64, rate: SampleRate) -> F64 { angle / tau * F64(rate) }
