// An edit of a drum whose pitch falls is the same drum, damped or retuned.

import math { tau }
import random
import resonators { Bend, Controls, Hit, Options, Resonator, Voice, analyze, render }
import ./plain { dot, energy_of, fade_at, is_within }

const rate = 48_000
const damped = Controls { ring: 0.25 }

// A partial that was built with this pitch and ring, when it has run for `w` seconds' cycles.
fn partial(n: Int, w: F64, amplitude: F64, ring: F64, frequency: F64, controls: Controls) -> F64 {
  level = amplitude * F64(1000).pow(-F64(n) / rate / (ring * controls.ring))
  level * (tau * frequency * (controls.pitch / 12.0).exp2() * w).sin()
}

fn falling(n: Int, lead: F64, time: F64) -> F64 {
  F64(n) / rate + lead * (1.0 - (-F64(n) / rate / time).exp())
}

fn kick(size: Size, controls: Controls = Controls {}) -> List<F64> {
  List.filled_by(size, n => partial(n, falling(n, 0.075, 0.03), 0.8, 0.8, 50.0, controls))
}

fn semitone_kick(size: Size, controls: Controls = Controls {}) -> List<F64> {
  var sound = List<F64>(), w = 0.0
  for n in 0..size {
    if n == rate / 10 { expect w.is_near(0.143582, 1e-6) }
    sound.push(partial(n, w, 0.8, 0.8, 50.0, controls))
    w += F64(3).pow((-(F64(n) + 0.5) / rate / 0.03).exp()) / rate
  }

  sound
}

fn click(n: Int) -> F64 {
  0.3 * F64(1000).pow(-F64(n) / 240.0) * F64(n * n).cos_full_range()
}

fn tom(size: Size, controls: Controls = Controls {}, lead: F64 = 0.012) -> List<F64> {
  List.filled_by(size, n => {
    w = falling(n, lead, 0.04)
    partial(n, w, 0.5, 1.0, 110.0, controls)
      + partial(n, w, 0.25, 0.7, 175.0, controls)
      + partial(n, w, 0.15, 0.5, 235.0, controls)
      + click(n)
  })
}

const short = 14_400

fn faded(sound: [F64], length: Size = 2400, end: Size = short) -> List<F64> {
  List.filled_by(sound.size, n => sound[n] * fade_at(n, length, end))
}

// Analyzes a sound, and checks that it comes back unedited.
fn hit_of(sound: [F64], budget: Size = 32) -> Hit {
  samples = sound.map(x => F32(x))
  hit = analyze(samples, rate, budget).hit
  peak = F64(samples.map(x => x.abs()).max() else 0.0)
  expect is_within(render(hit), samples.map(x => F64(x)), 1e-6 * peak)
  hit
}

fn matches(samples: [F32], built: [F64]) -> Bool { is_within(samples, built, 0.05) }

fn stays_down(samples: [F32]) -> Bool { samples[7200..].all(x => x.abs() <= 0.02) }

test "a short kick that is damped doesn't come back" {
  samples = render(hit_of(faded(kick(short))), damped)
  expect matches(samples, faded(kick(short, damped))) and stays_down(samples)
}

test "a longer ring doesn't make a kick overshoot or wobble" {
  longer = Controls { ring: 2.0 }
  expect matches(render(hit_of(faded(kick(short))), longer, short)[..24_000], kick(24_000, longer))
}

test "damping keeps the punch of a kick that was left to die away" {
  samples = render(hit_of(kick(72_000)), damped)
  expect matches(samples, kick(72_000, damped)) and stays_down(samples)
}

test "pitch moves a kick's whole fall, which takes as long as it did" {
  hit = hit_of(faded(kick(short)))
  for controls in [Controls { pitch: -5.0 }, Controls { pitch: 7.0, ring: 0.5 }] {
    expect matches(render(hit, controls), faded(kick(short, controls)))
  }
}

test "a tom that starts sharp is damped too, and its attack keeps the click" {
  hit = hit_of(faded(tom(short)), each(32, 256))
  (samples, stick) = (render(hit, damped), List.filled_by(short, n => F32(click(n))))
  expect matches(samples, faded(tom(short, damped))) and stays_down(samples)
  expect dot(hit.attack, stick) >= 0.8 * energy_of(stick)
}

test "so is a kick that falls in semitones" {
  samples = render(hit_of(faded(semitone_kick(short))), damped)
  expect matches(samples, faded(semitone_kick(short, damped))) and stays_down(samples)
}

fn play_turned(hit: Hit, size: Size) -> List<F32> {
  var voice = Voice(hit), heard = List.filled(2 * short, F32(9))
  voice.strike()
  for at in 0..heard.size by size {
    if at == 1200 { voice.set_controls(Controls { pitch: -5.0, ring: 0.25 }) }
    voice.fill(edit heard[at..at + size])
  }

  heard
}

test "a kick that is turned in the middle of its fall stays down, with no click" {
  hit = hit_of(faded(kick(short)))
  heard = play_turned(hit, 120)
  expect stays_down(heard) and heard == play_turned(hit, 1)
  expect every n in 1..heard.size { (heard[n] - heard[n - 1]).abs() <= 0.03 }
}

test "a tom whose pitch is steady keeps its three resonators" {
  hit = hit_of(tom(96_000, lead: 0.0))
  expect hit.resonators.size == 3 and hit.bend is none
  for index, found in hit.resonators.sorted_by(r => r.frequency) {
    expect found.frequency.is_near([110.0, 175.0, 235.0][index], 0.01)
    expect found.ring.is_near([1.0, 0.7, 0.5][index], 0.01)
  }
}

test "a caller can read a kick's bend, change it and remove it" {
  hit = hit_of(faded(kick(short)))
  bend = hit.bend else panic("no bend")
  expect bend.time.is_near(0.03, 1e-4) and bend.depths.size == 1
  expect bend.depths[0].is_near(2.5, 0.01) and hit.resonators[0].frequency.is_near(50.0, 0.01)

  lead = each(0.0, 0.2)
  changed = if lead == 0.0 { none } else { some(Bend { time: 0.05, depths: [lead / 0.05] }) }
  built = List.filled_by(short, n => partial(n, falling(n, lead, 0.05), 0.8, 0.8, 50.0, damped))
  expect matches(render(Hit { ..hit, bend: changed }, damped), faded(built))
}

// The rest are drawn, at a rate that keeps them quick.
const low_rate = 4000

// Its partials start at `start` times their pitch, and fall in hertz or in semitones. It fades for
// `fade` samples up to `end`.
data Drawn {
  partials: List<Resonator>,
  start: F64,
  time: F64,
  is_in_semitones: Bool,
  fade: Size,
  end: Size,
  size: Size,
}

// It may be steady, and it dies away, or is faded, gated or cut off.
fn Drawn.new(edit rng: random.Rng) -> Drawn {
  (pitch, ring) = (45.0 + 75.0 * rng.float(), 0.4 + 0.8 * rng.float())
  partials = List.filled_by(1 + rng.below(3), order => Resonator {
    frequency: pitch * (1.0 + F64(order) * (0.55 + 0.1 * rng.float())),
    ring: ring / (1.0 + F64(order) * rng.float()),
    amplitude: (0.3 + 0.2 * rng.float()) / F64(1 + order),
    phase: tau * rng.float(),
  })

  end = if rng.below(4) == 0 { 5000 } else { 800 + rng.below(800) }
  Drawn {
    partials,
    start: if rng.below(8) == 0 { 1.0 } else { F64(4).pow(rng.float()) },
    time: 0.015 + 0.035 * rng.float(),
    is_in_semitones: rng.below(2) == 0,
    fade: if rng.below(2) == 0 { 1 } else { 40 + rng.below(300) },
    end,
    size: end + 200 * rng.below(2),
  }
}

fn Drawn.built(self, controls: Controls = Controls {}) -> List<F64> {
  var sound = List<F64>(), w = 0.0
  for n in 0..@size {
    t = F64(n) / low_rate
    sound.push(@partials.sum(tone => {
      level = tone.amplitude * F64(1000).pow(-t / (tone.ring * controls.ring))
      level * (tau * tone.frequency * (controls.pitch / 12.0).exp2() * w + tone.phase).cos()
    }))

    left = (-(t + 0.5 / low_rate) / @time).exp()
    w += (if @is_in_semitones { @start.pow(left) } else { 1.0 + (@start - 1.0) * left }) / low_rate
  }

  faded(sound, @fade, @end)
}

fn Drawn.hit(self, budget: Size = 32) -> Hit {
  analyze(@built().map(x => F32(x)), low_rate, budget, Options { onset: 0 }).hit
}

fn expect_built_that_way(seed: Int) {
  var rng = random.new(seed)
  drum = Drawn(edit rng)
  controls = Controls { pitch: 14.0 * rng.float() - 7.0, ring: F64(4).pow(2.0 * rng.float() - 1.0) }

  // An edit fades a hit that had no fade for its last 20 ms, and a longer ring moves its end.
  size = drum.end - if controls.ring > 1.0 { max(drum.fade, 80) } else { 80 }
  expect matches(render(drum.hit(), controls)[..size], drum.built(controls)[..size])
}

test "however a drum's pitch falls and it ends, an edit is the drum built that way" (seed: Int) {
  expect_built_that_way(seed)
}

test "so is each of these, whose fall was once missed or whose fade was misjudged" {
  expect_built_that_way(each(317_939, 404_057, 407_148, 411_773))
}

fn expect_no_swell(seed: Int) {
  var rng = random.new(seed)
  drum = Drawn(edit rng)
  (ring, turn) = (0.05 + 0.5 * rng.float(), rng.below(400))
  var voice = Voice(drum.hit()), heard = List.filled(drum.size, F32(9))
  voice.strike()
  voice.fill(edit heard[..turn])
  voice.set_controls(Controls { pitch: 24.0 * rng.float() - 12.0, ring })
  voice.fill(edit heard[turn..])

  // A turn takes effect within 32 samples.
  for n, sample in heard {
    aged = (F64(n) + F64(max(n - turn - 32, 0)) * (1.0 / ring - 1.0)) / low_rate
    level = drum.partials.sum(tone => tone.amplitude * F64(1000).pow(-aged / tone.ring))
    expect F64(sample.abs()) <= 1.05 * level + 0.02
  }
}

test "whenever a drum is damped, it's no louder than its partials should be by then" (seed: Int) {
  expect_no_swell(seed)
}

test "a drum whose pitch is steady gets no bend" (seed: Int) {
  var rng = random.new(seed)
  expect Drawn { ..Drawn(edit rng), start: 1.0 }.hit().bend is none
}

test "a drum has the same bend at any budget, however slight its fall" {
  var rng = random.new(1)
  drum = Drawn { ..Drawn(edit rng), start: each(1.02, 3.0) }
  bend = drum.hit().bend else panic("no bend")
  small = drum.hit(each(0, 1, 4)).bend else panic("no bend")
  expect small.time.is_near(bend.time, 1e-3) and small.depths.size == bend.depths.size
  expect small.depths[0].is_near(bend.depths[0], 0.01 * bend.depths[0])
}
