import ../sound/complex { zero }
import ../sound/plain { are_near, noise, random_modes, samples_of }

const tuner = Tuner { size: 400, fastest: 0.05, slowest: 0.001, ridge: 1e-9, tolerance: 1e-12 }
const truth = Mode { tone: Tone { decay: 0.01, angle: 0.5 }, weight: Complex { re: 0.6, im: -0.8 } }

fn fresh(decay: F64, angle: F64) -> Mode { Mode { tone: Tone { decay, angle }, weight: zero } }

fn minus(signal: [F64], mode: Mode) -> List<F64> {
  played = samples_of([mode], signal.size)
  List.filled_by(signal.size, n => signal[n] - played[n])
}

test "a tone is found from its neighbors in the dictionary" {
  start = fresh(each(0.007, 0.014, 0.04), each(0.493, 0.507))
  found = tuner.tune(samples_of([truth], 400), start, _ => false)
  expect found.tone.decay.is_near(0.01, 1e-7) and found.tone.angle.is_near(0.5, 1e-7)
  expect are_near(found.weight, truth.weight, 1e-5)
}

test "a mode that has already been subtracted is retuned" {
  start = Mode { ..truth, tone: Tone { decay: 0.012, angle: 0.503 } }
  found = tuner.tune(minus(samples_of([truth], 400), start), start, _ => false)
  expect found.tone.decay.is_near(0.01, 1e-7) and found.tone.angle.is_near(0.5, 1e-7)
}

test "the decay stays in its range" {
  (decay, limit) = each((-0.002, 0.001), (0.2, 0.05))
  signal = samples_of([Mode { ..truth, tone: Tone { decay, angle: 0.5 } }], 400)
  expect tuner.tune(signal, fresh(0.01, 0.502), _ => false).tone.decay == limit
}

test "a tone keeps clear of one that is taken" {
  signal = samples_of([truth], 400)
  found = tuner.tune(signal, fresh(0.02, 0.51), tone => tuner.are_alike(tone, truth.tone))
  expect not tuner.are_alike(found.tone, truth.tone)
}

test "tuning never makes a fit worse" (seed: Int) {
  signal = noise(seed, 400)
  start = Mode { tone: tuner.limit(random_modes(seed, 1)[0].tone), weight: zero }
  untuned = tuner.trial(signal, start, start.tone).mode
  tuned = tuner.tune(signal, start, _ => false)
  expect minus(signal, tuned).sum(x => x * x) <= minus(signal, untuned).sum(x => x * x) + 1e-6
}

test "a click in an opening that is ignored doesn't pull at the tone" {
  var signal = samples_of([truth], 400)
  for n, sample in noise(1, 40) { signal[n] += sample }
  deaf = Tuner { ..tuner, opening: Opening { size: 40, ignored: 1.0 } }
  start = Mode { ..truth, tone: Tone { decay: 0.012, angle: 0.503 } }
  found = deaf.tune(minus(signal, start), start, _ => false)
  expect found.tone.decay.is_near(0.01, 1e-7) and found.tone.angle.is_near(0.5, 1e-7)
  expect are_near(found.weight, truth.weight, 1e-5)
}
