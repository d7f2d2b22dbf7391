import math { tau }
import ../sound/plain { as_recorded, noise }

// Two low tones that end at this phase, under a fade.
fn faded_tones(length: Size, phase: F64) -> List<F32> {
  List.filled_by(2000, n => {
    (fall, turn) = ((-F64(n) / 2000.0).exp(), tau * F64(2000 - n) / 4000.0)
    tones = (50.0 * turn + phase).sin() + 0.3 * (130.0 * turn + phase).sin()
    F32(fall * tones * min(F64(2000 - n) / F64(length), 1.0))
  })
}

fn verdict_on(sound: [F32], size: Size) -> Verdict {
  Forecast(sound, 4000, size).verdict(loose_fit, 0)
}

test "a fade is measured to the sample, even within one cycle" {
  length = each(10, 40, 300)
  expect verdict_on(faded_tones(length, each(0.0, 1.0, 2.0)), 400) == :faded(length)
}

test "tones that are cut off have no fade, even at a zero crossing" {
  expect verdict_on(faded_tones(1, each(0.0, 1.0)), each(60, 400)) == :unfaded
}

test "a forecast that starts inside the fade says nothing" {
  expect verdict_on(faded_tones(450, 1.0), 400) == :unclear
}

test "nor does one of noise" {
  expect verdict_on(as_recorded(noise(each(0..5), 2000)), 60) == :unclear
}
