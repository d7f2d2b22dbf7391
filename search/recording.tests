import random
import ../sound/complex { one, polar }
import ../sound/plain { as_recorded, noise, samples_of }
import ../sound/tone { Mode }

const rate = 8000

// Some are at 0 Hz or half the sample rate, some all but share a pitch, and some outlast any
// signal.
fn random_voicings(edit rng: random.Rng, count: Size) -> List<Voicing> {
  var frequency = 0.0, voicings = List<Voicing>()
  for _ in 0..count {
    near = frequency + 0.01 * rng.normal()
    anywhere = 4400.0 * rng.float() - 200.0
    frequency = (if rng.below(4) == 0 { near } else { anywhere }).clamp(0.0, 4000.0)
    voicings.push(Voicing { frequency, ring: 0.001 * (14.0 * rng.float().powi(2)).exp() })
  }

  voicings
}

fn plain_samples(voicings: [Voicing], weights: [Complex], size: Size) -> List<F64> {
  modes = List.filled_by(voicings.size, at => {
    Voicing { frequency, ring } = voicings[at]
    tone = Tone { decay: F64(1000).ln() / (ring * rate), angle: tau * frequency / rate }
    Mode { tone, weight: weights[at] }
  })

  samples_of(modes, size)
}

test "the error is the energy of the samples minus the tones, however little they leave" (
  seed: Int,
) {
  var rng = random.new(seed)
  (size, hiss) = (1 + rng.below(3000), F64(10).pow(-4.0 * rng.float().powi(2)))
  voicings = random_voicings(edit rng, rng.below(20))
  weights = voicings.map(_ => polar(rng.float(), tau * rng.float()))
  (tones, rest) = (plain_samples(voicings, weights, size), noise(seed, size))
  samples = as_recorded(List.filled_by(size, n => tones[n] + hiss * rest[n]))
  squares = List.filled_by(size, n => (F64(samples[n]) - tones[n]).powi(2))

  opening = rng.below(size / 2 + 1)
  recording = Recording(samples, rate, opening)
  probes = voicings.map(voicing => recording.probe(voicing))
  left = recording.left_by(probes, weights)
  expect left.error.is_near(squares.sum(), 1e-5 * left.error)
  expect left.late_error.is_near(squares[opening..].sum(), 1e-5 * left.late_error)
  if recording.computed(probes, weights) is some(computed) {
    expect computed.error.is_near(squares.sum(), 1e-6 * computed.error)
  }
}

test "an ordinary tone isn't played, and one that the closed form can't follow is" {
  samples = as_recorded(noise(1, 500))
  recording = Recording(samples, rate, 20)
  ordinary = Voicing { frequency: 440.0, ring: 1.0 }
  odd = each(Voicing { ..ordinary, frequency: 4001.0 }, Voicing { ..ordinary, ring: 1e9 })
  expect recording.computed([recording.probe(ordinary)], [one]) is not none
  expect recording.computed([recording.probe(odd)], [one]) is none
}
