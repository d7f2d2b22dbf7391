import ../sound/plain { are_near, noise, plain_product, random_modes, samples_of }

fn times_n(signal: [F64]) -> List<F64> { List.filled_by(signal.size, n => signal[n] * F64(n)) }

test "correlate gives the plain sums" (seed: Int, size: u8) {
  (signal, tone) = (noise(seed, size), random_modes(seed, 1)[0].tone)
  found = correlate(signal, tone)
  expect are_near(found.plain, plain_product(signal, tone), 1e-7)
  expect are_near(found.timed, plain_product(times_n(signal), tone), 1e-5)
}

test "a mode's products are those of its samples" (seed: Int, size: u8) {
  modes = random_modes(seed, 2)
  (signal, tone) = (samples_of(modes[..1], size), modes[each(0, 1)].tone)
  found = correlate_mode(modes[0], tone, size)
  expect are_near(found.plain, plain_product(signal, tone), 1e-9)
  expect are_near(found.timed, plain_product(times_n(signal), tone), 1e-7)
}

test "power sums are exact for a tone that doesn't decay" {
  sums = power_sums(one, 101)
  expect sums.plain.re == 101.0 and sums.timed.re == 5050.0 and sums.twice_timed.re == 338_350.0
}
