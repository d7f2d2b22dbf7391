import ../tests/reference/modes as units { resonator_of }
import ./plain { random_modes, samples_of }

fn struck(resonators: [Resonator]) -> Bank {
  var bank = Bank(resonators, 1000)
  bank.strike()
  bank.tune(Controls {})
  bank
}

fn Bank.next_frame(edit self) -> List<F64> {
  var frame = [9.0; frame_size]
  size = @play(edit frame)
  @advance(size)
  copy frame[..size]
}

test "a bank plays the sum of its modes" (seed: Int, count: u8) {
  modes = random_modes(seed, count % 20)
  var bank = struck(modes.map(mode => resonator_of(mode, 1000))), heard = List<F64>()
  for _ in 0..4 { heard.append(bank.next_frame()) }
  for n, sample in samples_of(modes, heard.size) { expect heard[n].is_near(sample, 1e-8) }
}

test "frames are long once the tuning has held, and short again when it changes" {
  var bank = struck([Resonator { frequency: 160.0, ring: 9.0, amplitude: 1.0 }])
  for size in [128, 128, 768, 768] { expect bank.next_frame().size == size }
  bank.tune(Controls { pitch: 1.0 })
  expect bank.next_frame().size == 128
}

test "a mode that has died away gives exact silence" {
  var bank = struck([Resonator { frequency: 160.0, ring: 0.069, amplitude: 1.0 }])
  expect bank.samples_left().is_near(207.0, 1e-9)
  for _ in 0..2 { expect bank.next_frame().any(sample => sample != 0.0) }
  expect not bank.is_ringing() and bank.next_frame().all(sample => sample == 0.0)
}

test "a steady tone keeps its level and phase for a million samples" {
  var bank = struck([Resonator { frequency: 1.0 / tau, ring: 1e300, amplitude: 1.0 }])
  for _ in 0..1_000_000 / 32 { bank.advance(32) }
  expect bank.next_frame()[0].is_near(F64(1000).cos(), 1e-9)
}
