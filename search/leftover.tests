import ../sound/hit { Hit }
import ../sound/voice { Voice }
import ../tests/reference/modes as units { resonator_of }
import ../sound/plain { as_recorded, noise, random_modes, samples_of }

test "what's left is the samples minus the resonators, even once those have died away" (
  seed: Int,
  size: u16,
  count: u8,
) {
  (samples, modes) = (noise(seed, size % 1200), random_modes(seed, count % 4))
  (resonators, played) =
    (modes.map(mode => resonator_of(mode, 8000)), samples_of(modes, samples.size))
  expected = List.filled_by(samples.size, n => samples[n] - played[n])
  opening = samples.size / 3
  left = measure(as_recorded(samples), opening, resonators, 8000)
  expect left.error.is_near(energy(expected), 1e-5)
  expect left.late_error.is_near(energy(expected[opening..]), 1e-5)

  var attack = as_recorded(samples)
  subtract(edit attack, resonators, 8000)
  for n, sample in attack { expect F64(sample).is_near(expected[n], 1e-6) }
}

// Loud resonators may cancel each other, so even their last 180 dB could be heard if it differed.
test "what's subtracted is exactly what a voice plays, down to where it stops" (
  seed: Int,
  count: u8,
) {
  tones = random_modes(seed, 1 + count % 3).map(mode => resonator_of(mode, 8000))
  var voice = Voice(Hit { sample_rate: 8000, onset: 0, resonators: tones, attack: [] })
  var played = [F32(0); 2000], left = [F32(0); 2000]
  voice.strike()
  voice.fill(edit played)
  subtract(edit left, tones, 8000)
  for n, sample in played { expect left[n] == -sample }
}
