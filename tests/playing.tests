import math { tau }
import random
import resonators { Bend, Controls, Hit, Resonator, Voice, Wash, render }
import ./plain { fade_at, is_within, plain_render, random_bend, random_wash }
import ./reference/modes { bent_at }

fn random_hit(seed: Int) -> Hit {
  var rng = random.new(seed)
  tones = List.filled_by(rng.below(5), _ => Resonator {
    frequency: 4000.0 * rng.float(),
    ring: 0.001 + 0.2 * rng.float(),
    amplitude: rng.float(),
    phase: 3.0 * rng.normal(),
  })

  attack = List.filled_by(rng.below(200), _ => F32(rng.float() - 0.5))
  (onset, bend) = (rng.below(100), random_bend(edit rng))
  Hit { sample_rate: 8000, onset, resonators: tones, attack, bend }
}

fn washed_hit(seed: Int) -> Hit {
  var rng = random.new(seed)
  Hit { ..random_hit(seed), wash: random_wash(edit rng) }
}

fn one_tone(frequency: F64, ring: F64) -> Hit {
  resonator = Resonator { frequency, ring, amplitude: 1.0 }
  Hit { sample_rate: 8000, onset: 0, resonators: [resonator], attack: [] }
}

test "each control does its own job, as the formula says" (
  seed: Int,
  pitch: i8,
  ring: u8,
  attack: u8,
  tail: u8,
) {
  hit = random_hit(seed)
  controls = Controls {
    pitch: F64(pitch) / 4.0,
    ring: (F64(ring) + 1.0) / 32.0,
    attack: F64(attack) / 128.0,
  }

  expected = plain_render(hit, controls, hit.attack.size + tail)
  expect is_within(render(hit, controls, tail), expected, 1e-6)
}

test "at ring 1 the wash is played as it is, at its own level and any pitch" (
  seed: Int,
  pitch: i8,
  attack: i8,
  wash: i8,
) {
  hit = washed_hit(seed)
  controls = Controls {
    pitch: F64(pitch) / 4.0,
    attack: F64(attack) / 64.0,
    wash: F64(wash) / 64.0,
  }

  expected = plain_render(hit, controls, hit.attack.size + 4200)
  expect is_within(render(hit, controls, 4200), expected, 1e-6)
}

test "a hit whose wash is turned off sounds like one with none" (seed: Int) {
  controls = Controls { ring: each(0.5, 1.0, 3.0) }
  expect render(washed_hit(seed), Controls { ..controls, wash: 0.0 }, 999)
    == render(random_hit(seed), Controls { ..controls, wash: 5.0 }, 999)
}

test "a ring time is the time that it takes to fall by 60 dB" {
  expect render(one_tone(1000.0, 0.1), tail: 801)[800].is_near(0.001, 1e-9)
}

test "a tone that is pitched past half the sample rate is silent" {
  expect render(one_tone(2000.0, 1.0), Controls { pitch: 12.0 }, 2)[1] < -0.99
  expect render(one_tone(2001.0, 1.0), Controls { pitch: 12.0 }, 99).all(x => x == 0.0)
}

test "the size of the host's buffers doesn't change the sound" (
  seed: Int,
  end: u8?,
  sizes: List<u8>,
) {
  hit = Hit { ..washed_hit(seed), end: end.map(n => Size(n)) }
  controls = Controls { ring: 3.0 }
  var voice = Voice(hit, controls), heard = List<F32>()
  voice.strike()
  for size in sizes {
    var buffer = List.filled(size, F32(9))
    voice.fill(edit buffer)
    heard.extend(buffer)
  }

  expect heard == render(hit, controls, heard.size)[..heard.size]
}

// Plays 4,000 samples in buffers of up to `size`, and changes the controls after each run.
fn play_in_buffers(hit: Hit, turns: [(u16, Controls)], size: Size) -> List<F32> {
  var voice = Voice(hit), heard = List.filled(4000, F32(9)), at: Size = 0
  voice.strike()
  for (run, controls) in turns + [(4000, Controls {})] {
    end = min(at + run, heard.size)
    for start in at..end by size { voice.fill(edit heard[start..min(start + size, end)]) }
    voice.set_controls(controls)
    at = end
  }

  heard
}

test "nor does it while the controls move, whether the frames are long or short" (seed: Int) {
  var rng = random.new(seed)
  fade: Size? = if rng.below(2) == 0 { rng.below(2000) } else { none }
  hit = Hit { ..washed_hit(seed), end: rng.below(3000), fade }
  turns = List.filled_by(rng.below(8), _ => {
    (pitch, ring) = (F64(rng.below(3)), 0.5 + 4.0 * F64(rng.below(3)))
    (
      u16(rng.below(1 << rng.below(12))),
      Controls { pitch, ring, attack: rng.float(), wash: rng.float() },
    )
  })

  expect play_in_buffers(hit, turns, each(1, 33, 769)) == play_in_buffers(hit, turns, 4000)
}

test "turning pitch and ring mid-hit leaves the attack alone, and the other way around" (
  seed: Int,
  run: u8,
) {
  (hit, retuned) = (random_hit(seed), Controls { pitch: 3.0, ring: 2.0 })
  for (part, controls) in [
    (Hit { ..hit, resonators: [] }, retuned),
    (Hit { ..hit, attack: [] }, Controls { attack: 0.25 }),
  ] {
    expect play_in_buffers(part, [(run, controls)], 64) == play_in_buffers(part, [], 64)
  }
}

test "a voice is silent until it's struck, and each strike starts again" (seed: Int, end: u8?) {
  hit = Hit { ..washed_hit(seed), end: end.map(n => Size(n)) }
  var voice = Voice(hit), buffer = List.filled(hit.attack.size + 50, F32(9))
  voice.fill(edit buffer)
  expect buffer.all(x => x == 0.0)
  for _ in 0..2 {
    voice.strike()
    voice.fill(edit buffer)
    expect buffer == render(hit, tail: 50)
  }
}

test "extreme settings give finite samples" {
  hit = one_tone(each(0.0, 5e-324, 440.0, 1e308), each(5e-324, 1.0, 1e308))
  controls = Controls { pitch: each(-1e308, 0.0, 1e308), ring: each(5e-324, 1.0, 1e308) }
  expect render(hit, controls, 70).all(x => x.abs() <= 1.0)
}

test "numbers that can't be played are refused" {
  bad = each(F64.nan(), F64.infinity())
  good = Resonator { frequency: 100.0, ring: 1.0, amplitude: 1.0 }
  broken = each(
    Resonator { ..good, frequency: bad },
    Resonator { ..good, frequency: -1.0 },
    Resonator { ..good, ring: bad },
    Resonator { ..good, ring: 0.0 },
    Resonator { ..good, amplitude: bad },
    Resonator { ..good, phase: bad },
  )

  hit = one_tone(100.0, 1.0)
  expect render(Hit { ..hit, resonators: [good, broken] }) fails :bad_resonator(1)
  expect render(Hit { ..hit, attack: [0.0, 0.0, F32(bad)] }) fails :bad_attack_sample(2)
  expect render(hit, Controls { pitch: bad }) fails :bad_controls
  expect render(hit, Controls { ring: bad }) fails :bad_controls
  expect render(hit, Controls { ring: 0.0 }) fails :bad_controls
  expect render(hit, Controls { attack: bad }) fails :bad_controls
  expect render(hit, Controls { wash: bad }) fails :bad_controls
  expect render(Hit { ..hit, wash: Wash { samples: [0.0, F32(bad)] } }) fails :bad_wash_sample(1)
}

test "a control that is turned mid-ring carries on from the same level and phase" {
  var voice = Voice(one_tone(100.0, 1.0)), before = [F32(0); 96], after = [F32(0); 400]
  voice.strike()
  voice.fill(edit before)
  voice.set_controls(Controls { pitch: 12.0, ring: 0.5 })
  voice.fill(edit after)

  seconds = 96.0 / 8000.0
  amplitude = F64(1000).pow(-seconds)
  rest = Resonator { frequency: 200.0, ring: 0.5, amplitude, phase: tau * 100.0 * seconds }
  expected = plain_render(Hit { ..one_tone(0.0, 1.0), resonators: [rest] }, Controls {}, 400)
  expect is_within(after, expected, 1e-6)
}

test "a bend's w is the integral of what it multiplies the frequency by" {
  bend = Bend { time: 0.03, depths: [2.0, -1.0, 1.5] }
  integral = List.filled_by(10_000, n => bent_at((F64(n) + 0.5) * 1e-5, bend).0 * 1e-5).sum()
  expect bent_at(0.0, bend) == (3.5, 0.0) and bent_at(0.1, bend).1.is_near(integral, 1e-7)
}

test "a turn in the middle of a fall carries on from the same level and phase, and goes on falling" {
  bend = Bend { time: 0.03, depths: [2.0, 0.5] }
  hit = Hit { ..one_tone(100.0, 1.0), bend }
  heard = play_in_buffers(hit, [(96, Controls { pitch: 12.0, ring: 0.5 })], 50)

  // From there, it's the tone an octave up that would have had that level and phase.
  (amplitude, phase) = (F64(1000).pow(0.012), -tau * 100.0 * bent_at(0.012, bend).1)
  rest = Hit { ..hit, resonators: [Resonator { frequency: 200.0, ring: 0.5, amplitude, phase }] }
  expect is_within(heard[96..], plain_render(rest, Controls {}, 4000)[96..], 1e-6)
}

test "a tone is silent for as long as a bend holds it past half the sample rate" {
  samples =
    render(Hit { ..one_tone(2000.0, 1.0), bend: Bend { time: 0.01, depths: [2.0] } }, tail: 99)
  expect samples[..56].all(x => x == 0.0) and samples[56..].all(x => x != 0.0)
}

test "one that is pitched past there stays silent, even while a bend would hold it lower" {
  hit = Hit { ..one_tone(2001.0, 1.0), bend: Bend { time: 0.01, depths: [-0.5] } }
  expect render(hit, Controls { pitch: 12.0 }, 99).all(x => x == 0.0)
}

test "a bend with no depth is none, and one that never falls is a change of pitch" (seed: Int) {
  hit = Hit { ..random_hit(seed), bend: none }
  expect render(Hit { ..hit, bend: Bend { time: 1.0, depths: [0.0] } }) == render(hit)
  held = render(Hit { ..hit, bend: Bend { time: 1e300, depths: [1.0] } })
  expect is_within(held, plain_render(hit, Controls { pitch: 12.0 }, held.size), 1e-6)
}

test "extreme bends give finite samples" {
  (huge, tiny) = (F64.max_value(), 5e-324)
  depths: List<F64> = [each(-huge, tiny, 2e-6, huge), each(-huge, 0.0, huge)]
  bend = Bend { time: each(tiny, 1e-3, huge), depths }
  hit = Hit { ..one_tone(each(0.0, 440.0, 1e308), each(5e-324, 1e308)), bend }
  expect render(hit, tail: 300).all(x => x.abs() <= 1.0)
}

test "a bend that can't be played is refused" {
  bad = each(F64.nan(), F64.infinity())
  bend = each(
    Bend { time: 0.1, depths: [1.0, bad] },
    Bend { time: bad, depths: [1.0] },
    Bend { time: 0.0, depths: [1.0] },
  )

  expect render(Hit { ..one_tone(100.0, 1.0), bend }) fails :bad_bend
}

test "a tone goes on decaying while it's pitched out of range" {
  var voice = Voice(one_tone(1000.0, 0.1), Controls { pitch: 36.0 }), buffer = [F32(0); 800]
  voice.strike()
  voice.fill(edit buffer)
  voice.set_controls(Controls {})
  voice.fill(edit buffer)
  expect buffer[0].is_near(0.001, 1e-9)
}

test "a voice that says it has finished stays silent" (seed: Int) {
  var voice = Voice(each(random_hit(seed), washed_hit(seed))), buffer = [F32(0); 7]
  expect voice.is_finished()
  voice.strike()

  // No ring is over 0.201 seconds, and a tone is dropped after three ring times.
  for _ in 0..750 {
    was_finished = voice.is_finished()
    voice.fill(edit buffer)
    if was_finished { expect buffer.all(x => x == 0.0) }
  }

  expect voice.is_finished()
}

// A level that never falls, from sample 100 to sample 500.
fn steady() -> Hit { Hit { ..one_tone(0.0, 1e300), onset: 100, end: 500 } }

test "resonators stop dead at the hit's end, unless pitch or ring has been moved" {
  samples = render(steady(), Controls { attack: each(0.5, 1.0) }, 1000)
  expect samples[100..500].all(x => x == 1.0) and samples[500..].all(x => x == 0.0)
}

test "a longer ring moves the end later, and fades for the last 20 ms" {
  samples = render(steady(), Controls { ring: 3.0 }, 2000)
  expect samples[100..1140].all(x => x == 1.0) and samples[1300..].all(x => x == 0.0)
  expect every n in 1140..=1300 { (samples[n - 1] - samples[n]).is_near(1.0 / 161.0, 1e-6) }
}

test "a ring that is turned down after the hit's end fades, and turning it up doesn't revive it" {
  var voice = Voice(steady(), Controls { ring: 9.0 }), before = [F32(0); 900], after = [F32(0); 200]
  voice.strike()
  voice.fill(edit before)
  voice.set_controls(Controls {})
  voice.fill(edit after)
  expect after[0] > 0.99 and every n in 1..200 { 0.0 <= after[n - 1] - after[n] < 0.01 }
  voice.set_controls(Controls { ring: 9.0 })
  expect voice.is_finished()
}

test "a ring that is turned down just before the hit's end fades too" {
  var voice = Voice(steady(), Controls { ring: 9.0 }), before = [F32(0); 420], after = [F32(0); 300]
  voice.strike()
  voice.fill(edit before)
  voice.set_controls(Controls {})
  voice.fill(edit after)
  expect after[0] > 0.99 and every n in 1..300 { 0.0 <= after[n - 1] - after[n] < 0.01 }
  expect voice.is_finished()
}

test "a ring that is turned up during the fade holds the level until the new end" {
  var voice = Voice(steady(), Controls { ring: 0.5 }), buffer = [F32(0); 1400]
  voice.strike()
  voice.fill(edit buffer[..420])
  voice.set_controls(Controls { ring: 3.0 })
  voice.fill(edit buffer[420..])
  expect buffer[419..1220].all(x => x == F32(81.0 / 161.0))
  expect buffer[1220..] == render(steady(), Controls { ring: 3.0 }, 1400)[1220..]
}

test "a turn that changes the fade's slope doesn't make the level drop" {
  var voice = Voice(Hit { ..steady(), end: 300 }, Controls { pitch: 1.0 }), buffer = [F32(0); 251]
  voice.strike()
  voice.fill(edit buffer[..250])
  for ring in [1.01, 1.0, 1.02] { voice.set_controls(Controls { ring }) }
  voice.fill(edit buffer[250..])
  expect 0.0 <= buffer[249] - buffer[250] <= 1.0 / 161.0
}

test "a ring that was turned down before the onset, or in an earlier strike, adds no fade" {
  var voice = Voice(steady(), Controls { ring: 9.0 }), buffer = [F32(0); 700]
  voice.strike()
  voice.fill(edit buffer[..420])
  voice.set_controls(Controls { ring: 2.0 })
  voice.strike()
  voice.fill(edit buffer[..100])
  voice.set_controls(Controls {})
  voice.fill(edit buffer[100..])
  expect buffer[..] == render(steady(), tail: 700)
}

// This level has fallen by 60 dB when its recording stops. At half its ring it falls by up to 0.004
// in a sample, and a whole fade takes off 0.007 more.
test "however the ring is turned, a hit that was recorded until it died away ends with no click" (
  seed: Int,
) {
  var rng = random.new(seed), heard = List<F32>()
  var voice = Voice(Hit { ..one_tone(0.0, 0.5), end: 4000 })
  voice.strike()
  while not voice.is_finished() {
    voice.set_controls(Controls { ring: [0.5, 1.0, 1.02, 1.05, 2.0, 8.0][rng.below(6)] })
    var buffer = List.filled(rng.below(3000), F32(9))
    voice.fill(edit buffer)
    heard.extend(buffer)
  }

  heard.push(0.0)
  expect every n in 1..heard.size { (heard[n] - heard[n - 1]).abs() < 0.011 }
}

test "an onset and an end can be anywhere, in either order" {
  (onset, end) = (each(0, 50, 1 << 56), each(0, 50, 1 << 56))
  ring = each(0.5, 1.0)
  for n, sample in render(Hit { ..steady(), onset, end }, Controls { ring }, 100) {
    level = if ring == 0.5 { min(F64(end - n) / 26.0, 1.0) } else { 1.0 }
    expect sample == if onset <= n < end { F32(level) } else { 0.0 }
  }
}

// Plays a hit until it has finished. Its pitch or ring is moved after the first run of samples, and
// then they're turned at random, which may put them back.
fn play_edited(hit: Hit, run: Size, edit rng: random.Rng) -> List<F32> {
  var voice = Voice(hit), heard = List.filled(run, F32(9))
  voice.strike()
  voice.fill(edit heard)
  voice.set_controls(
    if rng.below(2) == 0 { Controls { pitch: -5.0 } } else { Controls { ring: 0.9 } }
  )
  while not voice.is_finished() {
    var buffer = List.filled(rng.below(1 << rng.below(11)), F32(9))
    voice.fill(edit buffer)
    heard.extend(buffer)
    ring = [0.25, 1.0, 1.0, 1.02, 1.3, 4.0][rng.below(6)]
    voice.set_controls(Controls { pitch: F64(rng.below(2)), ring })
  }

  heard + [F32(0)]
}

// The hit is a steady level, so all that's heard is how it's stopped.
fn expect_smooth_end(seed: Int) {
  var rng = random.new(seed)
  size = 20 + rng.below(1 << rng.below(12))
  fade: Size? = if rng.below(2) == 0 { rng.below(size / 2) } else { none }
  (hit, run) = (Hit { ..one_tone(0.0, 1e300), end: size, fade }, 1 + rng.below(size - 1))
  heard = play_edited(hit, run, edit rng)
  shortest = if fade is some(own) and own >= 8 { min(own, 160) } else { min(160, size / 2) }
  steepest = F32(1.001 / F64(shortest))
  expect heard[0] == 1.0 and heard.size > size / 2
  expect is_within(heard[..run], plain_render(hit, Controls {}, run), 1e-6)

  // An oscillator is only right to about 170 dB, so a level that is held may round either way.
  var lowest = heard[run - 1]
  for n in run..heard.size {
    expect heard[n] <= lowest * (1.0 + F32.epsilon()) and heard[n - 1] - heard[n] <= steepest
    lowest = min(lowest, heard[n])
  }
}

test "once pitch or ring has been moved, resonators fade out and never come back" (seed: Int) {
  expect_smooth_end(seed)
}

test "that holds during a fade of under 1 ms, and for a level that's held between two floats" {
  expect_smooth_end(each(191_994_265_820, -4_035_250_805_981))
}

test "with steady controls, an edit fades for 20 ms or half of the hit, and is over by its end" (
  size: u8,
) {
  controls = each(Controls { pitch: 1.0 }, Controls { ring: 0.5 }, Controls { ring: 1.25 })
  hit = Hit { ..steady(), end: 100 + 4 * Size(size) }
  length = Size(size) * if controls.ring > 1.0 { 5 } else { 4 }
  (samples, fading) = (render(hit, controls, 1500)[100..], min(160, length / 2))
  expect samples[..length - fading].all(x => x == 1.0) and samples[length..].all(x => x == 0.0)
  for step, sample in samples[length - fading..length] {
    expect F64(sample).is_near(F64(fading - step) / F64(fading + 1), 1e-6)
  }
}

test "a hit's own fade is moved by a ring above 1, and by nothing else" (fade: u16, ring: u8) {
  controls = Controls { pitch: each(0.0, 3.0), ring: F64(1 + ring % 16) / 4.0, attack: 0.5 }
  (length, end) = (8 + Size(fade % 600), 100 + 100 * max(1 + Size(ring % 16), 4))
  samples = render(Hit { ..steady(), fade: length }, controls, 1800)
  for n in 100..1800 {
    expect F64(samples[n]).is_near(fade_at(n, length, end), 1e-6)
  }
}

test "a fade leaves the attack alone, and does nothing without an end" (seed: Int, fade: Size) {
  hit = random_hit(seed)
  expect render(Hit { ..hit, fade }, tail: 99) == render(hit, tail: 99)
  expect render(Hit { ..hit, resonators: [], end: 150, fade }) == hit.attack
}

test "a fade of under 1 ms is played as it is, but an edit gets 20 ms" {
  hit = Hit { ..steady(), fade: each(0, 1, 7) }
  expect is_within(render(hit, tail: 600), plain_render(hit, Controls {}, 600), 1e-6)
  expect render(hit, Controls { pitch: 1.0 }, 600) == render(steady(), Controls { pitch: 1.0 }, 600)
}
