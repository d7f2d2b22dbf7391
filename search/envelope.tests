import random

// Noise that falls by 26 dB, under a fade.
fn faded_noise(seed: Int, length: Size) -> List<F32> {
  var rng = random.new(seed)
  List.filled_by(12_000, n => {
    F32(rng.normal() * (-F64(n) / 4000.0).exp() * min(F64(12_000 - n) / F64(length), 1.0))
  })
}

test "a fade on noise is measured to within a factor of two" {
  length = each(500, 2000, 6000)
  found = estimate_fade(faded_noise(each(0..8), length), 240) else 0
  expect length / 2 <= found <= 2 * length
}

// The start of such a fade can't be told from a faster decay.
test "a fade over all of the noise is found, though it may come out short" {
  expect (estimate_fade(faded_noise(each(0..8), 12_000), 240) else 0) >= 2000
}

test "noise that only decays has no fade" {
  expect estimate_fade(faded_noise(each(0..20), 1), 240) is none
}

test "a low tone that ends at a zero crossing has no fade" {
  period = each(300.0, 960.0, 1500.0)
  tone = List.filled_by(12_000, n => F32((math.tau * F64(12_000 - n) / period).sin()))
  expect estimate_fade(tone, 0) is none
}
