import ../sound/complex { polar }
import ../sound/fade { Fade }
import ../tests/reference/modes { mode_of }
import ../sound/plain { as_recorded, samples_of }
import ./leftover { measure }

const low = Resonator { frequency: 200.0, ring: 0.05, amplitude: 1.0 }
const high = Resonator { frequency: 900.0, ring: 0.05, amplitude: 0.5, phase: 1.0 }

fn recording_of(signal: [F32]) -> Recording {
  from signal

  Recording(signal, 8000, 20)
}

fn Selection.offer_all(edit self, resonators: [Resonator]) -> Bool {
  tones = resonators.map(each => Voicing { frequency: each.frequency, ring: each.ring })
  weights = resonators.map(each => polar(each.amplitude, each.phase))
  if tones.size == @tones.size { return @offer_retuned(tones, weights) }
  @offer(tones[tones.size - 1], weights)
}

const both = as_recorded(samples_of([mode_of(low, 8000), mode_of(high, 8000)], 100))

// Accepts the low resonator.
fn halfway(recording: Recording, budget: Size) -> Selection {
  from recording

  var chosen = Selection(recording, budget)
  expect chosen.offer_all([low])
  chosen
}

test "a tone that lowers the error is accepted" {
  recording = recording_of(both)
  var chosen = halfway(recording, 2)
  expect chosen.error().is_near(samples_of([mode_of(high, 8000)], 100).sum(x => x * x), 1e-6)
  expect chosen.resonators() == [low]
  expect chosen.offer_all([low, high]) and chosen.error() < 1e-12
}

test "a good tone is refused if the earlier ones' new weights would raise the error" {
  recording = recording_of(both)
  var chosen = halfway(recording, 2)
  expect not chosen.offer_all([Resonator { ..low, amplitude: 2.0 }, high])
}

test "a good tone is refused once the budget is spent" {
  recording = recording_of(both)
  var chosen = halfway(recording, 1)
  expect not chosen.offer_all([low, high])
}

test "a tone is refused a second time, even if the error would fall" {
  recording = recording_of(both)
  var chosen = halfway(recording, 3)
  half = Resonator { ..high, amplitude: 0.25 }
  expect chosen.offer_all([low, half])
  expect not chosen.offer_all([low, half, half])
}

test "retuning can't make two tones the same" {
  samples = as_recorded(samples_of([mode_of(low, 8000)], 100))
  recording = recording_of(samples)
  var chosen = Selection(recording, 2)
  (half, sharp) =
    (Resonator { ..low, amplitude: 0.5 }, Resonator { ..low, amplitude: 0.5, frequency: 201.0 })
  expect chosen.offer_all([half]) and chosen.offer_all([half, sharp])
  expect not chosen.offer_all([half, half])
}

test "a tone that doesn't help enough is refused" {
  recording = recording_of(both)
  var chosen = halfway(recording, 2)
  amplitude = each(-0.5, 0.0, 1e-6, F64.nan(), F64.infinity())
  expect not chosen.offer_all([low, Resonator { ..high, amplitude }])
}

test "better values for the same resonators replace the last error, and worse ones are refused" {
  recording = recording_of(both)
  var chosen = halfway(recording, 2)
  expect chosen.offer_all([low, Resonator { ..high, amplitude: 0.25 }])
  expect not chosen.offer_all([low, Resonator { ..high, amplitude: 0.2 }])
  expect chosen.offer_all([low, high])
  expect chosen.errors.size == 3 and chosen.error() < 1e-12
}

// The low resonator, plus a click that is the high one's first 20 samples.
fn clicked() -> List<F32> {
  var signal = samples_of([mode_of(low, 8000)], 100)
  for n, sample in samples_of([mode_of(high, 8000)], 20) { signal[n] += sample }
  as_recorded(signal)
}

test "a tone that only helps in the opening is refused" {
  samples = clicked()
  recording = recording_of(samples)
  var chosen = Selection(recording, 2)
  short = Resonator { ..high, ring: 0.005 }
  expect chosen.offer_all([low])
  expect measure(samples, 20, [low, short], 8000).error < 0.7 * chosen.error()
  expect not chosen.offer_all([low, short])
}

test "a tone may give the click back, though that raises the last error" {
  samples = as_recorded(List.filled_by(100, n => if n < 20 { 3.0 } else { 1.0 }))
  recording = recording_of(samples)
  var chosen = Selection(recording, 1)
  level = Resonator { frequency: 0.0, ring: 1e9, amplitude: 1.4 }
  expect chosen.offer_all([level])
  least = chosen.error()
  expect chosen.offer_all([Resonator { ..level, amplitude: 1.0 }])
  expect least < chosen.error() < chosen.errors[0]
  expect chosen.late_error < 1e-9
}

test "a chain takes a selection that carried on from it, and no other" {
  // Under a fade, as under a bend, every error is measured by playing.
  (fade, carries_on) = (Fade { end: both.size }, each(true, false))
  whole = Recording.under(fade, both, both, 8000, 20)
  first = halfway(whole, 1)
  earlier = if carries_on { first.resonators() } else { [] }
  recording = Recording.under(fade, both, both, 8000, 20, none, earlier)
  var rest = Selection(recording, 1)
  expect rest.offer_all([high])
  var chain = Chain(first)
  chain.add(rest)
  (resonators, errors) = (chain.resonators, chain.errors)
  expect resonators.map(own => own.frequency) == if carries_on { [200.0, 900.0] } else { [200.0] }
  expect errors.size == resonators.size + 1 and (errors[errors.size - 1] < 1e-12) == carries_on
}
