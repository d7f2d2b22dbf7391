// The recording from its onset on, and what a fit needs to know about one tone in it.

import ../sound/complex { Complex, one, polar }
import ../sound/tone { Tone }
import ./bands { Bands, fastest_in_bands, span }
import ./products {
  Correlation, correlate, end_of, geometric_sums, is_narrow, power_sums, reach_of,
}

pub type Signal {
  pub readonly size: Size,

  // The opening is the start of a hit, where the stick's click is mixed with the tones. What's left
  // after it can only be something that rings.
  pub readonly opening: Size,

  // The first samples, which cover the opening and any tone that's too fast for the bands.
  pub readonly head: List<F64>,

  bands: Bands?,  // A very short signal has none.
} where opening <= head.size

pub fn Signal.new(samples: [F32], opening: Size) -> Signal {
  require opening <= samples.size

  claim result.opening == opening

  head = samples[..max(opening, reach_of(fastest_in_bands, samples.size))].map(x => F64(x))
  Signal {
    size: samples.size,
    opening,
    head,
    bands: if samples.size > span { Bands(samples) } else { none },
  }
}

// A tone's products with itself. The envelope is its size squared, and the sums are of that times
// 1, n and n^2. The square is the tone times itself.
pub data OwnSums { envelope: [F64; 3], square: Correlation }

pub OwnSums is vector

// The sums over the whole signal, or over its opening.
pub data Sums { signal: Correlation, own: OwnSums }

// A tone, with everything about it that doesn't depend on the other tones.
pub data Atom {
  tone: Tone,
  turn: Complex,  // Its pole is turn * fall.
  fall: F64,
  late: Complex,  // Its first samples past the opening and past the end.
  end: Complex,
  whole: Sums,
  early: Sums,
}

pub fn Signal.atom(self, tone: Tone) -> Atom {
  (turn, fall) = (polar(1.0, tone.angle), (-tone.decay).exp())
  (pole, late, end) = (turn * fall, end_of(tone, @opening), end_of(tone, @size))
  reach = reach_of(tone.decay, @size)
  whole = if @bands is some(bands) and tone.decay <= fastest_in_bands {
    bands.correlate(tone)
  } else {
    correlate(@head.first_items(reach), pole)
  }

  early = correlate(@head[..min(reach, @opening)], pole)
  gap = -(-2.0 * tone.decay).expm1()
  Atom {
    tone,
    turn,
    fall,
    late,
    end,
    whole: Sums { signal: whole, own: @own_sums(pole, gap, end, @size) },
    early: Sums { signal: early, own: @own_sums(pole, gap, late, @opening) },
  }
}

// Returns a tone's own sums over the first `size` samples.
pub fn Signal.own_sums_to(self, atom: Atom, size: Size) -> OwnSums {
  if size == @opening { return atom.early.own }
  @own_sums(atom.pole(), -(-2.0 * atom.tone.decay).expm1(), end_of(atom.tone, size), size)
}

// A part's sums are only ever taken from the whole signal's, so they need no more digits than
// those. The envelope's gap comes from the decay, since the pole's rounding would swamp a slow
// tone's.
fn Signal.own_sums(self, pole: Complex, gap: F64, end: Complex, size: Size) -> OwnSums {
  envelope = if is_narrow(one * gap, @size) {
    power_sums(pole * pole.conjugate(), size)
  } else {
    geometric_sums(one * gap, one * end.size_squared(), size)
  }

  square = if is_narrow(one - pole * pole, @size) {
    power_sums(pole * pole, size)
  } else {
    geometric_sums(one - pole * pole, end * end, size)
  }

  OwnSums {
    envelope: [envelope.plain.re, envelope.timed.re, envelope.twice_timed.re],
    square: Correlation { plain: square.plain, timed: square.timed },
  }
}

pub fn Atom.pole(self) -> Complex { @turn * @fall }

// The tone's products with the signal, when this share of the opening is ignored.
pub inline fn Atom.correlation(self, ignored: F64) -> Correlation {
  @whole.signal - @early.signal * ignored
}

pub inline fn Atom.own(self, ignored: F64) -> OwnSums { @whole.own - @early.own * ignored }

// Returns the energies of the tone's cosine and its sine, each with the ridge's penalty, and then
// their product at weights of 1 and i.
pub fn Atom.own_products(self, ridge: F64, ignored: F64) -> (Complex, F64) {
  own = @own(ignored)
  (total, square) = ((1.0 + ridge) * own.envelope[0], own.square.plain)
  (Complex { re: total + square.re, im: total - square.re } / 2.0, -square.im / 2.0)
}

// The energy of the tone's samples at this weight.
pub fn OwnSums.energy(self, weight: Complex) -> F64 {
  (@envelope[0] * weight.size_squared() + (@square.plain * weight * weight).re) / 2.0
}
