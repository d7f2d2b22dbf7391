import ../sound/plain { as_recorded, samples_of }
import ../tests/reference/modes { mode_of }

const loud = Resonator { frequency: 200.0, ring: 0.5, amplitude: 1.0 }

// Returns what a floor of 0.1 keeps of the resonators that were found in a recording of `tones`.
fn kept(tones: [Resonator], found: [Resonator]) -> List<Resonator> {
  signal = as_recorded(samples_of(tones.map(each => mode_of(each, 8000)), 400))
  attack = List.filled(400, F32(0))
  unfloored = Hit { sample_rate: 8000, onset: 0, resonators: copy found, attack }
  find_loud_resonators(signal, 8, Options {}, none, Floor { level: 0.1, unfloored }).0
}

test "a resonator that is just at the floor is kept" {
  tones = [loud, Resonator { ..loud, frequency: 900.0, amplitude: 0.1 }]
  expect kept(tones, tones + [Resonator { ..loud, frequency: 50.0, amplitude: 0.0999 }]) == tones
}

test "loud tones that only help together are all kept whole" {
  tones = [loud, Resonator { ..loud, frequency: 201.0, amplitude: 0.9, phase: 3.0 }]
  expect kept(tones, tones).map(each => each.amplitude.to_fixed(6)) == ["1.000000", "0.900000"]
}

test "a loud tone that would raise the error is left out" {
  stray = Resonator { ..loud, frequency: 900.0, amplitude: 0.5 }
  expect kept([loud, Resonator { ..stray, amplitude: 0.05 }], [loud, stray]) == [loud]
}
