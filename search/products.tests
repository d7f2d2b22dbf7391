import ../sound/plain { are_near, noise, plain_product, random_modes, samples_of, times_n }

test "correlate gives the plain sums" (seed: Int, size: u8) {
  (signal, tone) = (noise(seed, size), random_modes(seed, 1)[0].tone)
  found = correlate(signal, tone.pole())
  expect are_near(found.plain, plain_product(signal, tone), 1e-7)
  expect are_near(found.timed, plain_product(times_n(signal), tone), 1e-5)
}

test "two modes' product is that of their samples" (seed: Int, size: u8) {
  modes = random_modes(seed, 2)
  other = modes[each(0, 1)]
  expected = math.dot(samples_of(modes[..1], size), samples_of([other], size))
  expect inner_product(Term(modes[0], size), Term(other, size), size).is_near(expected, 1e-9)
}

test "power sums are exact for a tone that doesn't decay" {
  sums = power_sums(one, 101)
  expect sums.plain.re == 101.0 and sums.timed.re == 5050.0 and sums.twice_timed.re == 338_350.0
}
