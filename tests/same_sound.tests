// A voice sounds as the reference's does, whatever the host does with it.

import random
import resonators { Controls, Hit, Resonator, Voice }
import ./plain { random_bend, random_wash }
import ./reference/voice as reference

// Some resonators are gone in a few samples, and some are at 0 Hz or half the sample rate.
fn random_hit(edit rng: random.Rng) -> Hit {
  tones = List.filled_by(rng.below(40), _ => Resonator {
    frequency: (4200.0 * rng.float() - 100.0).clamp(0.0, 4000.0),
    ring: 8.0 * (-10.0 * rng.float().powi(3)).exp(),
    amplitude: if rng.below(20) == 0 { 0.0 } else { 0.1 * rng.normal() },
    phase: 100.0 * rng.normal(),
  })

  attack = List.filled_by(rng.below(1500), _ => F32(rng.float() - 0.5))
  end: Size? = if rng.below(2) == 0 { rng.below(3000) } else { none }
  fade: Size? = if rng.below(2) == 0 { rng.below(1 << rng.below(13)) } else { none }
  (onset, bend) = (rng.below(100), random_bend(edit rng))
  Hit { sample_rate: 8000, onset, resonators: tones, attack, end, fade, bend }
}

// Each of the two rounds its own sum to an F32, and drops a resonator at about 180 dB down.
fn expect_same(heard: [F32], expected: [F32], slack: F32) {
  for n, sample in expected {
    expect heard[n].is_near(sample, 1.2e-7 * sample.abs() + 2e-9 + slack)
  }
}

type Action = strike | play(u8) | play_long(u8) | turn(i8, u8) | set_attack(u8) | set_wash(u8)

test "a voice follows the reference through strikes, turns and buffers of any size" (
  seed: Int,
  actions: List<Action>,
) {
  var rng = random.new(seed), controls = Controls {}
  var hit = random_hit(edit rng), slack = F32(0)

  // A wash's noise is the root of a difference between powers. Those are right to about 12 digits,
  // so where they're nearly equal the root is right to six.
  if each(false, true) { (hit.wash, slack) = (random_wash(edit rng), 1e-6) }
  var voice = Voice(hit), plain = reference.Voice(hit)
  for action in [Action.strike] + actions + [Action.play_long(100)] {
    var size: Size = 0
    match action {
      :strike => {
        voice.strike()
        plain.strike()
      }
      :play(count) => size = count
      :play_long(count) => size = 8 * Size(count) + 1
      :turn(pitch, ring) => controls = Controls {
        ..controls,
        pitch: F64(pitch) / 8.0,
        ring: (F64(ring) + 1.0) / 64.0,
      }
      :set_attack(level) => controls.attack = F64(level) / 128.0
      :set_wash(level) => controls.wash = F64(level) / 128.0
    }

    voice.set_controls(controls)
    plain.set_controls(controls)
    var heard = List.filled(size, F32(9)), expected = List.filled(size, F32(9))
    voice.fill(edit heard)
    plain.fill(edit expected)
    expect_same(heard, expected, slack)
  }
}

test "a voice finishes at the same sample as the reference, when a hit's end stops it" (
  end: u16,
  ring: u8,
) {
  tone = Resonator { frequency: 440.0, ring: 9.0, amplitude: 1.0 }
  hit = Hit { sample_rate: 8000, onset: 7, resonators: [tone], attack: [], end: end % 1500 }
  controls = Controls { ring: (F64(ring) + 1.0) / 128.0 }
  var voice = Voice(hit, controls), plain = reference.Voice(hit, controls), buffer = [F32(0)]
  voice.strike()
  plain.strike()
  while not plain.is_finished() {
    expect not voice.is_finished()
    voice.fill(edit buffer)
    plain.fill(edit buffer)
  }

  expect voice.is_finished()
}
