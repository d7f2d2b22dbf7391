import ./plain { random_modes, samples_of }

test "a bank plays the sum of its modes" (seed: Int, count: u8) {
  modes = random_modes(seed, count % 6)
  expected = samples_of(modes, 8 * block_size)
  var bank = modes.map(mode => Oscillator(mode))
  for at in 0..expected.size by block_size {
    for lane, sample in next_block(edit bank) { expect sample.is_near(expected[at + lane], 1e-7) }
  }
}

test "a mode that has died away gives exact silence" {
  var bank = [Oscillator(Mode { tone: Tone { decay: 0.1, angle: 1.0 }, weight: one })]
  for _ in 0..7 { expect next_block(edit bank).any(sample => sample != 0.0) }
  expect not bank[0].is_ringing() and next_block(edit bank).all(sample => sample == 0.0)
}

test "a steady tone keeps its level and phase for a million samples" {
  var bank = [Oscillator(Mode { tone: Tone { decay: 0.0, angle: 0.001 }, weight: one })]
  for _ in 0..1_000_000 / block_size { _ = next_block(edit bank) }
  expect next_block(edit bank)[0].is_near(F64(1000).cos(), 1e-9)
}
