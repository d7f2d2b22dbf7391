import ./hit { mode_of, resonator_of }
import ./plain { random_modes, samples_of }

fn struck(resonators: [Resonator]) -> Bank {
  var bank = Bank(resonators, 1000)
  bank.strike()
  bank.tune(Controls {})
  bank
}

fn Bank.next_frame(edit self) -> Frame {
  var frame = [9.0; frame_size]
  @play(edit frame)
  @advance(frame_size)
  frame
}

test "a bank plays the sum of its modes" (seed: Int, count: u8) {
  modes = random_modes(seed, count % 20)
  expected = samples_of(modes, 2 * frame_size)
  var bank = struck(modes.map(mode => resonator_of(mode, 1000)))
  for at in 0..expected.size by frame_size {
    for n, sample in bank.next_frame() { expect sample.is_near(expected[at + n], 1e-8) }
  }
}

test "a mode that has died away gives exact silence" {
  var bank = struck([Resonator { frequency: 160.0, ring: 0.069, amplitude: 1.0 }])
  expect bank.samples_left().is_near(207.0, 1e-9)
  for _ in 0..2 { expect bank.next_frame().any(sample => sample != 0.0) }
  expect not bank.is_ringing() and bank.next_frame().all(sample => sample == 0.0)
}

test "a steady tone keeps its level and phase for a million samples" {
  var bank = struck([Resonator { frequency: 1.0 / tau, ring: 1e300, amplitude: 1.0 }])
  for _ in 0..1_000_000 / 32 { bank.advance(32) }
  expect bank.next_frame()[0].is_near(F64(1000).cos(), 1e-9)
}
