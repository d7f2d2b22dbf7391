import ../sound/complex { one }
import ../tests/reference/modes { mode_of }
import ../sound/plain { as_recorded, samples_of }
import ./leftover { measure }

const low = Resonator { frequency: 200.0, ring: 0.05, amplitude: 1.0 }
const high = Resonator { frequency: 900.0, ring: 0.05, amplitude: 0.5, phase: 1.0 }

// A selection, and the signal that its proposals are measured on.
data Trial { signal: List<F32>, selection: Selection }

fn Trial.new(signal: [F64], budget: Size) -> Trial {
  recorded = as_recorded(signal)
  Trial { selection: Selection(budget, measure(recorded, 20, [], 8000)), signal: recorded }
}

fn Trial.offer(edit self, resonators: [Resonator]) -> Bool {
  left = measure(@signal, 20, resonators, 8000)
  tones = resonators.map(each => Voicing { frequency: each.frequency, ring: each.ring })
  if tones.size == @selection.tones.size { return @selection.offer_retuned(tones, left) }
  @selection.offer(tones[tones.size - 1], left)
}

// Starts on a signal that is made of both resonators, and accepts the low one.
fn halfway(budget: Size) -> Trial {
  var trial = Trial(samples_of([mode_of(low, 8000), mode_of(high, 8000)], 100), budget)
  expect trial.offer([low])
  trial
}

test "a tone that lowers the error is accepted" {
  var trial = halfway(2)
  expect trial.selection.error()
    .is_near(samples_of([mode_of(high, 8000)], 100).sum(x => x * x), 1e-6)
  expect trial.selection.resonators([one]) == [low]
  expect trial.offer([low, high]) and trial.selection.error() < 1e-12
}

test "a good tone is refused once the budget is spent" {
  var trial = halfway(1)
  expect not trial.offer([low, high])
}

test "a tone is refused a second time, even if the error would fall" {
  var trial = halfway(3)
  half = Resonator { ..high, amplitude: 0.25 }
  expect trial.offer([low, half])
  expect not trial.offer([low, half, half])
}

test "retuning can't make two tones the same" {
  var trial = Trial(samples_of([mode_of(low, 8000)], 100), 2)
  (half, sharp) =
    (Resonator { ..low, amplitude: 0.5 }, Resonator { ..low, amplitude: 0.5, frequency: 201.0 })
  expect trial.offer([half]) and trial.offer([half, sharp])
  expect not trial.offer([half, half])
}

test "a tone that doesn't help enough is refused" {
  var trial = halfway(2)
  amplitude = each(-0.5, 0.0, 1e-6, F64.nan(), F64.infinity())
  expect not trial.offer([low, Resonator { ..high, amplitude }])
}

test "better values for the same resonators replace the last error, and worse ones are refused" {
  var trial = halfway(2)
  expect trial.offer([low, Resonator { ..high, amplitude: 0.25 }])
  expect not trial.offer([low, Resonator { ..high, amplitude: 0.2 }])
  expect trial.offer([low, high])
  expect trial.selection.errors.size == 3 and trial.selection.error() < 1e-12
}

// Starts on the low resonator, plus a click that is the high one's first 20 samples.
fn clicked() -> Trial {
  var signal = samples_of([mode_of(low, 8000)], 100)
  for n, sample in samples_of([mode_of(high, 8000)], 20) { signal[n] += sample }
  Trial(signal, 2)
}

test "a tone that only helps in the opening is refused" {
  var trial = clicked()
  short = Resonator { ..high, ring: 0.005 }
  expect trial.offer([low])
  expect measure(trial.signal, 20, [low, short], 8000).error < 0.7 * trial.selection.error()
  expect not trial.offer([low, short])
}

test "a tone may give the click back, though that raises the last error" {
  var trial = Trial(List.filled_by(100, n => if n < 20 { 3.0 } else { 1.0 }), 1)
  level = Resonator { frequency: 0.0, ring: 1e9, amplitude: 1.4 }
  expect trial.offer([level])
  least = trial.selection.error()
  expect trial.offer([Resonator { ..level, amplitude: 1.0 }])
  expect least < trial.selection.error() < trial.selection.errors[0]
  expect trial.selection.late_error < 1e-9
}
