// Works out what some tones leave of a recording, from nothing but the recording and those tones.
//
// Playing every proposal would take most of an analysis. But the error is the recording's energy,
// less twice its product with the tones, plus their own energy, and that has a closed form. So the
// tones are only played where rounding could spoil it.

import math { tau }
import cpu/simd512
import ../sound/complex { Complex }
import ../sound/fade { Fade }
import ../sound/hit { Bend, Resonator, SampleRate, decay_of }
import ../sound/lanes { ComplexLanes, Lanes, complex_zeros, inverses, lane_count, ones }
import ../sound/tone { Tone }
import ./leftover { Left, measure }
import ./signal { Signal }

// The closed form is used if it's good to these shares of the error and of the late error.
const error_accuracy = 5e-7
const late_accuracy = 5e-5

// It's out by less than this share of the energies that went into it.
const energy_rounding = 5e-12

// A slow tone's pole is so near to 1 that rounding it changes its decay. That moves its energy by
// up to this, times (amplitude / decay)^2. The worst are at 0 Hz and half the sample rate.
const pole_rounding = 1e-16

// The samples from the onset on. If they fade or bend, the search is given them with that taken
// off, but every error is still that of the original.
pub type Recording {
  pub readonly samples: [F32],
  pub readonly rate: SampleRate,
  pub readonly signal: Signal,
  pub readonly energy: Left,
  original: [F32],
  fade: Fade?,
  bend: Bend?,
  // An earlier search chose these, and they're played along with any tones.
  earlier: List<Resonator>,
} where signal.opening <= samples.size <= original.size

pub fn Recording.new(samples: [F32], rate: SampleRate, opening: Size) -> Recording {
  from samples
  require opening <= samples.size

  Recording.under(none, samples, samples, rate, opening)
}

pub fn Recording.under(
  fade: Fade?,
  original: [F32],
  samples: [F32],
  rate: SampleRate,
  opening: Size,
  take bend: Bend? = none,
  take earlier: List<Resonator> = [],
) -> Recording {
  from original, samples
  require opening <= samples.size <= original.size

  energy = measure(original, opening, earlier, rate, fade, bend)
  Recording {
    samples,
    rate,
    signal: Signal(samples, opening),
    energy,
    original,
    fade,
    bend,
    earlier,
  }
}

// What makes a resonator the tone that it is. Its amplitude and phase change at every refit.
pub data Voicing { frequency: F64, ring: F64 }

pub fn Voicing.at_weight(self, weight: Complex) -> Resonator {
  amplitude = weight.re.hypot(weight.im)
  Resonator { frequency: @frequency, ring: @ring, amplitude, phase: weight.im.atan2(weight.re) }
}

// A tone, with all that its share of the error depends on besides the weights.
pub type Probe {
  pub readonly voicing: Voicing,
  pole: Complex,
  late: Complex,  // Its first samples past the opening and past the end.
  end: Complex,
  product: Complex,  // With the recording, and with what's after its opening.
  late_product: Complex,
  rounding: F64,  // How far out its share may be, at an amplitude of 1.
}

pub fn Recording.probe(self, voicing: Voicing) -> Probe {
  claim identical(result.voicing, voicing)

  (decay, turns) = (decay_of(voicing.ring, @rate), voicing.frequency / F64(@rate))
  atom = @signal.atom(Tone { decay, angle: tau * turns })
  rounding = energy_rounding * atom.whole.own.envelope[0] / 2.0 + pole_rounding / (decay * decay)
  Probe {
    voicing,
    pole: atom.pole(),
    late: atom.late,
    end: atom.end,
    product: atom.whole.signal.plain,
    late_product: atom.correlation(1.0).plain,

    // The closed form knows nothing of a tone that a voice would mute.
    rounding: if 0.0 <= turns <= 0.5 and decay > 0.0 { rounding } else { F64.infinity() },
  }
}

pub fn resonators_of(tones: [Probe], weights: [Complex]) -> List<Resonator> {
  require weights.size == tones.size

  claim result.size == tones.size
  claim every at, tone in tones { identical(result[at], tone.voicing.at_weight(weights[at])) }

  List.filled_by(tones.size, at => tones[at].voicing.at_weight(weights[at]))
}

// Returns the energy that is left once the tones, at these weights, are subtracted.
pub fn Recording.left_by(self, tones: [Probe], weights: [Complex]) -> Left {
  require weights.size == tones.size

  @computed(tones, weights) else @played(tones, weights)
}

fn Recording.played(self, tones: [Probe], weights: [Complex]) -> Left {
  require weights.size == tones.size

  resonators = @earlier + resonators_of(tones, weights)
  measure(@original, @signal.opening, resonators, @rate, @fade, @bend)
}

// Returns none if rounding could have spoiled the answer, or if there's a fade, a bend or an
// earlier search, which the closed form knows nothing of.
fn Recording.computed(self, tones: [Probe], weights: [Complex]) -> Left? {
  require weights.size == tones.size

  if tones.is_empty() { return @energy }
  if @fade is not none or @bend is not none or not @earlier.is_empty() { return none }
  var product = 0.0, late_product = 0.0, rounding = energy_rounding * @energy.error
  for at, tone in tones {
    product += (weights[at] * tone.product).re
    late_product += (weights[at] * tone.late_product).re
    rounding += weights[at].size_squared() * tone.rounding
  }

  [from_start, from_late, from_end] = endless_energies(tones, weights)
  error = @energy.error - 2.0 * product + (from_start - from_end)
  late_error = @energy.late_error - 2.0 * late_product + (from_late - from_end)
  if not (rounding < error_accuracy * error and rounding < late_accuracy * late_error) {
    return none
  }

  Left { error, late_error }
}

// Eight weighted tones, with their values at the start, after the opening and past the end. A spare
// lane is all zeros.
data Group {
  pole: ComplexLanes = complex_zeros,
  values: [ComplexLanes; 3] = [complex_zeros; 3],
  backs: [Lanes; 3] = [complex_zeros.re; 3],  // The real part of each value times conj(pole).
}

// The energy of the tones' sum if it never ended, from each of those three samples on.
//
// Such a product of Re(w z^n) with Re(u p^n) is the real part of
// u (Re w - p Re(w conj z)) / ((1 - z p) (1 - conj z p)), so the three share their divisions.
simd fn endless_energies(tones: [Probe], weights: [Complex]) -> [F64; 3] {
  require weights.size == tones.size

  simd512.enable()
  groups = groups_of(tones, weights)
  var energies = [0.0; 3]
  for at, own in groups {
    // A pair of tones from two groups is only visited once, so it counts twice.
    var sums = Fractions {}
    for other in groups[..at] { sums.add(own.pole, other) }
    sums = sums + sums
    sums.add(own.pole, own)
    for from in 0..3 {
      energies[from] += (
        own.values[from] * (sums.first[from] - own.pole * sums.second[from])
      ).re.at.sum()
    }
  }

  energies
}

inline fn groups_of(tones: [Probe], weights: [Complex]) -> List<Group> {
  var groups = List.filled(tones.size.ceil_div(lane_count), Group {})
  for at, tone in tones {
    edit group = groups[at / lane_count]
    group.pole.set(at % lane_count, tone.pole)
    for from, value in [weights[at], weights[at] * tone.late, weights[at] * tone.end] {
      group.values[from].set(at % lane_count, value)
      group.backs[from].at[at % lane_count] = (value * tone.pole.conjugate()).re
    }
  }

  groups
}

// The sums of Re w and of Re(w conj z), over the denominator, for eight poles p.
data Fractions {
  first: [ComplexLanes; 3] = [complex_zeros; 3],
  second: [ComplexLanes; 3] = [complex_zeros; 3],
}

Fractions is vector

inline fn Fractions.add(edit self, poles: ComplexLanes, others: Group) {
  for pair in 0..lane_count / 2 {
    (even, odd) = inverses(
      denominator(poles, others.pole.lane(2 * pair)),
      denominator(poles, others.pole.lane(2 * pair + 1)),
    )

    @add_lane(even, others, 2 * pair)
    @add_lane(odd, others, 2 * pair + 1)
  }
}

inline fn Fractions.add_lane(edit self, inverse: ComplexLanes, others: Group, lane: Size) {
  for from in 0..3 {
    @first[from] = inverse.scale_add(Lanes.all(others.values[from].re.at[lane]), @first[from])
    @second[from] = inverse.scale_add(Lanes.all(others.backs[from].at[lane]), @second[from])
  }
}

// This form keeps its digits near 0 Hz, where both factors are small.
inline fn denominator(poles: ComplexLanes, pole: Complex) -> ComplexLanes {
  gap = ComplexLanes { re: poles.re.mul_add(-Lanes.all(pole.re), ones), im: -(poles.im * pole.re) }
  poles.squared().scale_add(Lanes.all(pole.im * pole.im), gap.squared())
}
