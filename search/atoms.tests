import ../sound/plain { are_near, noise, plain_product, random_modes, samples_of, times_n }

test "the tones' products with another are those of their samples" (
  seed: Int,
  size: u8,
  count: u8,
) {
  (modes, ignored) = (random_modes(seed, 2 + count % 18), each(0.0, 0.9))
  signal = Signal(List.filled(size, F32(0)), size / 3)
  var atoms = Atoms(signal), weights = Weights {}
  for index, mode in modes[1..] {
    atoms.push(signal.atom(mode.tone))
    weights.set(index, mode.weight)
  }

  var samples = samples_of(modes[1..], size)
  for n in 0..size / 3 { samples[n] *= 1.0 - ignored }
  tone = modes[each(0, 1)].tone
  found = atoms.correlate(weights, signal.atom(tone), ignored)
  expect are_near(found.plain, plain_product(samples, tone), 1e-9)
  expect are_near(found.timed, plain_product(times_n(samples), tone), 1e-7)
}

test "the tones leave what subtracting their samples does" (seed: Int, size: u16, count: u8) {
  (modes, samples) = (random_modes(seed, count % 20), noise(seed, size % 600))
  signal = Signal([], 0)
  var atoms = Atoms(signal), weights = Weights {}
  for index, mode in modes {
    atoms.push(signal.atom(mode.tone))
    weights.set(index, mode.weight)
  }

  (left, played) = (atoms.left_of(samples, weights), samples_of(modes, samples.size))
  expect left.size == samples.size
  for n, sample in left { expect sample.is_near(samples[n] - played[n], 1e-10) }
}
