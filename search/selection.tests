import ../sound/plain { samples_of }

const low = Resonator { frequency: 200.0, ring: 0.05, amplitude: 1.0 }
const high = Resonator { frequency: 900.0, ring: 0.05, amplitude: 0.5, phase: 1.0 }

// Starts on a signal that is made of both resonators, and accepts the low one.
fn halfway(budget: Size) -> Selection {
  signal = samples_of([mode_of(low, 8000), mode_of(high, 8000)], 100)
  var selection = Selection(signal, 8000, budget, 20)
  expect selection.offer([low])
  selection
}

test "a tone that lowers the error is accepted, and subtracted" {
  var selection = halfway(2)
  rest = samples_of([mode_of(high, 8000)], 100)
  expect every n in 0..100 { selection.residual[n].is_near(rest[n], 1e-12) }
  expect selection.error().is_near(rest.sum(x => x * x), 1e-9)
  expect selection.offer([low, high]) and selection.error() < 1e-20
}

test "a good tone is refused once the budget is spent" {
  var selection = halfway(1)
  expect not selection.offer([low, high])
}

test "a tone is refused a second time, even if the error would fall" {
  var selection = halfway(3)
  half = Resonator { ..high, amplitude: 0.25 }
  expect selection.offer([low, half])
  expect not selection.offer([low, half, half])
}

test "a tone that doesn't help enough is refused" {
  var selection = halfway(2)
  amplitude = each(-0.5, 0.0, 1e-6, F64.nan(), F64.infinity())
  expect not selection.offer([low, Resonator { ..high, amplitude }])
}

test "better values for the same resonators replace the last error, and worse ones are refused" {
  var selection = halfway(2)
  expect selection.offer([low, Resonator { ..high, amplitude: 0.25 }])
  expect not selection.offer([low, Resonator { ..high, amplitude: 0.2 }])
  expect selection.offer([low, high]) and selection.errors.size == 3 and selection.error() < 1e-20
}

// Starts on the low resonator, plus a click that is the high one's first 20 samples.
fn clicked() -> Selection {
  var signal = samples_of([mode_of(low, 8000)], 100)
  for n, sample in samples_of([mode_of(high, 8000)], 20) { signal[n] += sample }
  Selection(signal, 8000, 2, 20)
}

test "a tone that only helps in the opening is refused" {
  var selection = clicked()
  short = Resonator { ..high, ring: 0.005 }
  expect selection.offer([low])
  expect energy(residual_of(selection.signal, [low, short], 8000)) < 0.7 * selection.error()
  expect not selection.offer([low, short])
}

test "a tone may give the click back, though that raises the last error" {
  var selection = Selection(List.filled_by(100, n => if n < 20 { 3.0 } else { 1.0 }), 8000, 1, 20)
  level = Resonator { frequency: 0.0, ring: 1e9, amplitude: 1.4 }
  expect selection.offer([level])
  least = selection.error()
  expect selection.offer([Resonator { ..level, amplitude: 1.0 }])
  expect least < selection.error() < selection.errors[0] and selection.late_error < 1e-9
}
