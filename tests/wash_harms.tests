// However ring is turned, a wash never jumps in level, swells back, brings up hiss or clicks.

import math { dot, tau }
import random
import resonators { Controls, Hit, Options, Voice, Wash, analyze, render }
import ./noisy { fallen, level_of, play_turned, rate }
import ./plain { energy_of, fade_at, mix, random_wash }

const rings = [0.05, 0.25, 0.7, 1.0, 1.0, 1.01, 2.0, 6.0]

// Returns a first ring, and some turns before this sample.
fn random_turns(edit rng: random.Rng, size: Size) -> List<(Size, F64)> {
  var turns: List<(Size, F64)> = [(0, rings[rng.below(rings.size)])]
  for _ in 0..rng.below(5) {
    turns.push((1 + rng.below(size), rings[rng.below(rings.size)]))
  }

  turns.sorted_by(turn => turn.0)
}

// The first turn takes effect at once, and later ones at the next block of 32 samples from there.
fn ring_at(turns: [(Size, F64)], n: Size) -> F64 {
  first = turns.first_where(turn => turn.1 != 1.0)?.0 else return 1.0
  block = if n < first { n } else { n - (n - first) % 32 }
  turns.last_where(turn => turn.0 <= block)?.1 else 1.0
}

fn only_wash(take samples: List<F32>) -> Hit {
  end = samples.size
  Hit { sample_rate: rate, onset: 0, resonators: [], attack: [], end, wash: Wash { samples } }
}

fn noise_under(edit rng: random.Rng, size: Size, level: fn(Size) -> F64) -> List<F32> {
  List.filled_by(size, n => F32(rng.normal() * level(n)))
}

fn decibels(level: F64, other: F64) -> F64 { 20.0 * (level / other).log10() }

// Its wires ring for 0.15 to 3 s over a hiss, and it's cut off, gated or faded.
fn expect_level_follows(seed: Int) {
  var rng = random.new(seed)
  (size, fade) = (4800 + rng.below(4800), [1, 96, 480][rng.below(3)])
  (ring, hiss) = (0.15 * F64(20).pow(rng.float()), 0.01 * rng.float().powi(2))
  samples = noise_under(edit rng, size, n => {
    (0.2 * fallen(F64(n), ring)).hypot(hiss) * fade_at(n, fade, size)
  })

  turns = random_turns(edit rng, 2 * size)
  var voice = Voice(analyze(samples, rate, 0, Options { onset: 0 }).hit)
  var built = List<F32>()
  var reached = 0.0
  heard = play_turned(edit voice, turns, 7 * size)
  expect voice.is_finished()

  // It's at the built level until it nears an end, and then only fades.
  var is_ending = false, followed: Size = 0
  for n in 0..heard.size {
    turned = ring_at(turns, n)
    built.push(F32((0.2 * fallen(min(reached, F64(size - 960)), ring)).hypot(hiss)))
    reached += 1.0 / turned
    is_ending =
      is_ending or reached > F64(size - 960) or F64(n + 960) > F64(size) * max(turned, 1.0)
    if not is_ending { followed = n }
  }

  var lowest = 1.0
  for at in 480..=heard.size - 480 by 480 {
    (level, wanted) = (level_of(heard[at..at + 480]), level_of(built[at..at + 480]))
    expect level <= 1.41 * wanted and level <= 1.41 * lowest
    if at + 480 <= followed { expect decibels(level, wanted) >= -3.0 }
    lowest = min(lowest, level)
  }
}

test "wires over a hiss stay at the level that the turns call for, and never come back" (
  seed: Int,
) {
  set_time_limit(120s)
  expect_level_follows(seed)
}

// A low tone has no steps of its own, and nor has the noise that stands in for it.
test "a wash that was cut off ends with no click, once its ring has been moved" (seed: Int) {
  set_time_limit(120s)
  var rng = random.new(seed)
  size = 2400 + rng.below(2400)
  hum = List.filled_by(size, n => F32((tau * 100.0 * F64(n) / rate).sin()))
  moved = 1 + rng.below(size - 240)
  turns = [(Size(0), 1.0), (moved, 0.9)]
    + random_turns(edit rng, size).map(turn => { (Size(moved + turn.0), turn.1) })

  var voice = Voice(only_wash(hum))
  heard = play_turned(edit voice, turns, 7 * size)
  expect voice.is_finished() and every n in 1..heard.size { (heard[n] - heard[n - 1]).abs() < 0.1 }
}

test "it's over by the hit's end, unless ring was first moved in the last 5 ms" {
  var rng = random.new(1)
  var voice = Voice(only_wash(noise_under(edit rng, 4800, _ => 1.0)))
  (left, ring) = (each(1, 31, 240, 241, 500, 959, 961, 4000), each(1e-9, 0.5, 0.99))
  heard = play_turned(edit voice, [(0, 1.0), (4800 - left, ring)], 6000)
  end = 1 + (heard.find_last_where(x => x != 0.0) else 0)
  expect end <= if left >= 240 { 4800 } else { 4800 + 961 }
  expect level_of(heard[end - 48..end]) < 0.2
}

test "a turn as a gate shuts doesn't open it again" {
  var rng = random.new(1)
  samples = noise_under(edit rng, 4800, n => fade_at(n, 480, 4800))
  var voice = Voice(only_wash(samples))
  turn = each(4500, 4600, 4700, 4790)
  heard = play_turned(edit voice, [(0, 1.0), (turn, each(0.5, 4.0))], 20_000)
  for at in turn..19_000 by 96 {
    expect level_of(heard[at..at + 96]) <= 1.41 * fade_at(turn, 480, 4800) + 0.1
  }
}

test "a short ring takes at least 10 ms over a gate, however short it is" {
  var rng = random.new(1)
  samples = noise_under(edit rng, 9600, n => fade_at(n, 240, 9600))
  heard = render(only_wash(samples), Controls { ring: each(1e-9, 0.01, 0.25) }, 9600)
  last = heard.find_last_where(x => x != 0.0) else 0
  expect level_of(heard[last - 240..last]) < 0.2 and level_of(heard[last - 900..last - 700]) > 0.5
}

test "an echo stays where it was, and damping turns it down and adds nothing before it" {
  var rng = random.new(1)
  samples = noise_under(edit rng, 24_000, n => {
    fallen(F64(n), 0.1) + if n < 9600 { 0.0 } else { 0.5 * fallen(F64(n - 9600), 0.3) }
  })

  heard = render(only_wash(samples), Controls { ring: each(0.5, 0.8) }, 24_000)
  expect level_of(heard[7200..8640]) < 1e-3
  expect 0.001 < level_of(heard[9600..10_560]) < 0.7 * level_of(samples[9600..10_560])

  // A longer ring plays it as it was, under noise that has nothing in common with it.
  (longer, echo) =
    (render(only_wash(samples), Controls { ring: 2.0 }, 10_560), samples[9600..10_560])
  expect (plain.dot(longer[9600..], echo) / energy_of(echo)).is_near(1.0, 0.1)
}

test "a ring near 1 is nearly the recording" {
  var rng = random.new(1)
  samples = noise_under(edit rng, 24_000, n => fallen(F64(n), 0.5))
  heard = render(only_wash(samples), Controls { ring: each(0.999, 1.001) }, 24_000)
  expect energy_of(mix(heard, samples.map(x => -x))) < 0.01 * energy_of(samples)
}

test "a very long ring is still noise, with no flutter, and isn't another recording's noise" {
  set_time_limit(120s)
  tails = [1, 2].map(seed => {
    var rng = random.new(seed)
    hit = only_wash(noise_under(edit rng, 2400, _ => 1.0))
    render(hit, Controls { ring: 100.0 }, 28_800)[4800..].map(x => F64(x))
  })

  (tail, energy) = (tails[0], dot(tails[0], tails[0]))
  expect tail.chunks(960).all(part => (dot(part, part) / 960.0).is_near(1.0, 0.25))
  expect every shift in 48..2400 {
    dot(tail[shift..], tail[..24_000 - shift]).abs() < 0.05 * energy
  }

  expect dot(tail, tails[1]).abs() < 0.05 * energy
}

test "pitch leaves the wash alone, however it's turned" (seed: Int) {
  var rng = random.new(seed)
  hit = Hit {
    ..only_wash([]),
    sample_rate: 8000,
    end: rng.below(3000),
    wash: random_wash(edit rng),
  }

  var voices = [Voice(hit), Voice(hit)], buffers = [[F32(0); 150]; 2], ring = 1.0
  for edit voice in voices { voice.strike() }
  for _ in 0..20 {
    if rng.below(8) == 0 { ring = rings[rng.below(rings.size)] }
    for at, pitch in [0.0, rng.normal()] {
      voices[at].set_controls(Controls { pitch, ring })
      voices[at].fill(edit buffers[at])
    }

    expect buffers[0] == buffers[1]
  }
}

test "a wash that a caller has changed rings as it now is" {
  var rng = random.new(1)
  samples = noise_under(edit rng, 2400, n => fallen(F64(n), 0.2))
  controls = Controls { ring: each(0.5, 3.0) }
  quieter = render(only_wash(samples.map(x => 0.25 * x)), controls, 7200)
  for n, sample in render(only_wash(samples), controls, 7200) {
    expect quieter[n].is_near(0.25 * sample, 1e-6)
  }
}

test "a wash that is over isn't revived" {
  var voice = Voice(Hit { ..only_wash([F32(1); 100]), end: each(0, 100) })
  heard = play_turned(edit voice, [(0, 0.5), (200, 1.0), (300, 9.0)], 1000)
  expect heard[100..].all(x => x == 0.0)
}

test "extreme washes and rings give finite samples" {
  (size, level) = (each(1, 2, 3, 33, 700), each(F32(1e-45), 1.0, 1e37))
  wash = Wash { samples: List.filled(size, level), rise: each(0, 1 << 56) }
  hit = Hit {
    ..only_wash([]),
    sample_rate: each(1, 0xffff_ffff),
    end: each(none, some(Size(1 << 56))),
    wash,
  }

  var voice = Voice(hit)
  heard = play_turned(edit voice, [(0, each(5e-324, 1.0, 1e308)), (2, each(5e-324, 1e308))], 900)
  expect heard.all(x => x.abs() <= 30.0 * level)
}
