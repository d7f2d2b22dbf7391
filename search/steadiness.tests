import ./drums { analyzed, drum, plain_fall, rate }
import ./focus { guess_falls }

fn is_passed_over(samples: [F32]) -> Bool {
  (hit, errors) = analyzed(samples)
  guesses = guess_falls(Sketch(samples, rate, Options {}))
  is_plainly_steady(hit, errors, samples.size, guesses, Options {})
}

test "a steady drum is passed over, even if it's distorted or silent" {
  drive = each(F32(0), F32(1), F32(3))
  expect is_passed_over(drum(none).map(x => (drive * x).clamp(-1.0, 1.0)))
}

test "a drum whose pitch falls isn't, however slightly" {
  expect not is_passed_over(drum(plain_fall(each(0.02, 0.3, 2.5), each(0.02, 0.06))))
}
