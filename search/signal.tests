import math { pi }
import random
import ../sound/plain { are_near, as_recorded, noise, plain_product, samples_of, times_n }
import ../sound/tone { Mode }

test "an atom has the plain products, whether or not they come from the bands" (seed: Int) {
  var rng = random.new(seed)
  samples = noise(seed, [1, 2048, 2049, 4096, 1 + rng.below(7000)][rng.below(5)])
  decay = fastest_in_bands * [0.0, 1.0, 1.01, 30.0, rng.float(), rng.float().powi(6)][rng.below(6)]

  // Half way between two bands is the hardest pitch.
  angle = pi * [0.0, 1.0, (F64(rng.below(128)) + 0.5) / 128.0, rng.float()][rng.below(4)]
  (tone, opening) = (Tone { decay, angle }, rng.below(samples.size))
  atom = Signal(as_recorded(samples), opening).atom(tone)
  for (sums, size) in [(atom.whole, samples.size), (atom.early, opening)] {
    expect are_near(sums.signal.plain, plain_product(samples[..size], tone), 1e-9)
    expect are_near(sums.signal.timed, plain_product(times_n(samples[..size]), tone), 1e-5)

    weight = polar(1.0, rng.normal())
    played = samples_of([Mode { tone, weight }], size)
    expect sums.own.energy(weight).is_near(played.sum(x => x * x), 1e-8)
  }
}

test "a long signal's tail is left out only once the tone has died away" {
  samples = noise(1, 40_000)
  tone = Tone { decay: fastest_in_bands * each(0.1, 1.0, 1.01), angle: 1.0 }
  found = Signal(as_recorded(samples), 0).atom(tone).whole.signal
  expect are_near(found.plain, plain_product(samples, tone), 1e-9)
}

test "the textbook sums are those that doubling gives" (seed: Int) {
  var rng = random.new(seed)
  (size, tone) =
    (1 + rng.below(300), Tone { decay: rng.float().powi(8), angle: pi * rng.float().powi(4) })
  own = Signal(List.filled(size, F32(0)), 0).atom(tone).whole.own
  pole = tone.pole()
  (envelope, square) = (power_sums(pole * pole.conjugate(), size), power_sums(pole * pole, size))
  expect own.envelope[1].is_near(envelope.timed.re, 1e-6)
  expect own.envelope[2].is_near(envelope.twice_timed.re, 1e-3)
  expect are_near(own.square.timed, square.timed, 1e-6)
}
