import ../sound/plain {
  are_near, as_recorded, noise, plain_product, random_modes, samples_of, times_n,
}
import ../sound/tone { Mode }

const tuner = Tuner { size: 400, fastest: 0.05, slowest: 0.001, ridge: 1e-9, tolerance: 1e-12 }
const truth = Mode { tone: Tone { decay: 0.01, angle: 0.5 }, weight: Complex { re: 0.6, im: -0.8 } }

// Tunes a tone to these samples, by plain sums.
fn Tuner.fit(self, samples: [F64], decay: F64, angle: F64, is_taken: fn(Tone) -> Bool) -> Mode {
  var heard = copy samples
  for n in 0..@opening.size { heard[n] *= 1.0 - @opening.ignored }
  signal = Signal(as_recorded(samples), 0)
  found = @tune(
    signal,
    signal.atom(Tone { decay, angle }),
    atom => Correlation {
      plain: plain_product(heard, atom.tone),
      timed: plain_product(times_n(heard), atom.tone),
    },
    is_taken,
  )

  Mode { tone: found.atom.tone, weight: found.weight }
}

fn minus(signal: [F64], mode: Mode) -> List<F64> {
  played = samples_of([mode], signal.size)
  List.filled_by(signal.size, n => signal[n] - played[n])
}

test "a tone is found from its neighbors in the dictionary" {
  found =
    tuner.fit(samples_of([truth], 400), each(0.007, 0.014, 0.04), each(0.493, 0.507), _ => false)
  expect found.tone.decay.is_near(0.01, 1e-7) and found.tone.angle.is_near(0.5, 1e-7)
  expect are_near(found.weight, truth.weight, 1e-5)
}

test "a mode that is nearly right is retuned" {
  found = tuner.fit(samples_of([truth], 400), 0.012, 0.503, _ => false)
  expect found.tone.decay.is_near(0.01, 1e-7) and found.tone.angle.is_near(0.5, 1e-7)
}

test "the decay stays in its range" {
  (decay, limit) = each((-0.002, 0.001), (0.2, 0.05))
  signal = samples_of([Mode { ..truth, tone: Tone { decay, angle: 0.5 } }], 400)
  expect tuner.fit(signal, 0.01, 0.502, _ => false).tone.decay == limit
}

test "a tone keeps clear of one that is taken" {
  signal = samples_of([truth], 400)
  found = tuner.fit(signal, 0.02, 0.51, tone => tuner.are_alike(tone, truth.tone))
  expect not tuner.are_alike(found.tone, truth.tone)
}

test "tuning never makes a fit worse" (seed: Int) {
  signal = noise(seed, 400)
  start = tuner.limit(random_modes(seed, 1)[0].tone)
  untuned = tuner.fit(signal, start.decay, start.angle, _ => true)
  tuned = tuner.fit(signal, start.decay, start.angle, _ => false)
  expect minus(signal, tuned).sum(x => x * x) <= minus(signal, untuned).sum(x => x * x) + 1e-6
}

test "a click in an opening that is ignored doesn't pull at the tone" {
  var signal = samples_of([truth], 400)
  for n, sample in noise(1, 40) { signal[n] += sample }
  deaf = Tuner { ..tuner, opening: Opening { size: 40, ignored: 1.0 } }
  found = deaf.fit(signal, 0.012, 0.503, _ => false)
  expect found.tone.decay.is_near(0.01, 1e-7) and found.tone.angle.is_near(0.5, 1e-7)
  expect are_near(found.weight, truth.weight, 1e-5)
}
