// An edit of a drum whose pitch falls is the same drum, damped or retuned.

import math { tau }
import resonators { Controls, Hit, Voice, analyze, render }
import ./plain { dot, energy_of, fade_at, is_within }

const rate = 48_000
const damped = Controls { ring: 0.25 }

// A partial that was built with this pitch and ring, when it has run for `w` seconds' cycles.
fn partial(n: Int, w: F64, amplitude: F64, ring: F64, frequency: F64, controls: Controls) -> F64 {
  level = amplitude * F64(1000).pow(-F64(n) / rate / (ring * controls.ring))
  level * (tau * frequency * (controls.pitch / 12.0).exp2() * w).sin()
}

fn falling(n: Int, lead: F64, time: F64) -> F64 {
  F64(n) / rate + lead * (1.0 - (-F64(n) / rate / time).exp())
}

fn kick(size: Size, controls: Controls = Controls {}) -> List<F64> {
  List.filled_by(size, n => partial(n, falling(n, 0.075, 0.03), 0.8, 0.8, 50.0, controls))
}

fn semitone_kick(size: Size, controls: Controls = Controls {}) -> List<F64> {
  var sound = List<F64>(), w = 0.0
  for n in 0..size {
    if n == rate / 10 { expect w.is_near(0.143582, 1e-6) }
    sound.push(partial(n, w, 0.8, 0.8, 50.0, controls))
    w += F64(3).pow((-(F64(n) + 0.5) / rate / 0.03).exp()) / rate
  }

  sound
}

fn click(n: Int) -> F64 {
  0.3 * F64(1000).pow(-F64(n) / 240.0) * F64(n * n).cos_full_range()
}

fn tom(size: Size, controls: Controls = Controls {}, lead: F64 = 0.012) -> List<F64> {
  List.filled_by(size, n => {
    w = falling(n, lead, 0.04)
    partial(n, w, 0.5, 1.0, 110.0, controls)
      + partial(n, w, 0.25, 0.7, 175.0, controls)
      + partial(n, w, 0.15, 0.5, 235.0, controls)
      + click(n)
  })
}

const short = 14_400

fn faded(sound: [F64], length: Size = 2400, end: Size = short) -> List<F64> {
  List.filled_by(sound.size, n => sound[n] * fade_at(n, length, end))
}

// Analyzes a sound, and checks that it comes back unedited.
fn hit_of(sound: [F64], budget: Size = 32) -> Hit {
  samples = sound.map(x => F32(x))
  hit = analyze(samples, rate, budget).hit
  peak = F64(samples.map(x => x.abs()).max() else 0.0)
  expect is_within(render(hit), samples.map(x => F64(x)), 1e-6 * peak)
  hit
}

fn matches(samples: [F32], built: [F64]) -> Bool { is_within(samples, built, 0.05) }

fn stays_down(samples: [F32]) -> Bool { samples[7200..].all(x => x.abs() <= 0.02) }

test "a short kick that is damped doesn't come back" {
  samples = render(hit_of(faded(kick(short))), damped)
  expect matches(samples, faded(kick(short, damped))) and stays_down(samples)
}

test "a longer ring doesn't make a kick overshoot or wobble" {
  longer = Controls { ring: 2.0 }
  expect matches(render(hit_of(faded(kick(short))), longer, short)[..24_000], kick(24_000, longer))
}

test "damping keeps the punch of a kick that was left to die away" {
  samples = render(hit_of(kick(72_000)), damped)
  expect matches(samples, kick(72_000, damped)) and stays_down(samples)
}

test "pitch moves a kick's whole fall, which takes as long as it did" {
  hit = hit_of(faded(kick(short)))
  for controls in [Controls { pitch: -5.0 }, Controls { pitch: 7.0, ring: 0.5 }] {
    expect matches(render(hit, controls), faded(kick(short, controls)))
  }
}

test "a tom that starts sharp is damped too, and its attack keeps the click" {
  hit = hit_of(faded(tom(short)), each(32, 256))
  (samples, stick) = (render(hit, damped), List.filled_by(short, n => F32(click(n))))
  expect matches(samples, faded(tom(short, damped))) and stays_down(samples)
  expect dot(hit.attack, stick) >= 0.8 * energy_of(stick)
}

test "so is a kick that falls in semitones" {
  samples = render(hit_of(faded(semitone_kick(short))), damped)
  expect matches(samples, faded(semitone_kick(short, damped))) and stays_down(samples)
}

fn play_turned(hit: Hit, size: Size) -> List<F32> {
  var voice = Voice(hit), heard = List.filled(2 * short, F32(9))
  voice.strike()
  for at in 0..heard.size by size {
    if at == 1200 { voice.set_controls(Controls { pitch: -5.0, ring: 0.25 }) }
    voice.fill(edit heard[at..at + size])
  }

  heard
}

test "a kick that is turned in the middle of its fall stays down, with no click" {
  hit = hit_of(faded(kick(short)))
  heard = play_turned(hit, 120)
  expect stays_down(heard) and heard == play_turned(hit, 1)
  expect every n in 1..heard.size { (heard[n] - heard[n - 1]).abs() <= 0.03 }
}

test "a tom whose pitch is steady keeps its three resonators" {
  hit = hit_of(tom(96_000, lead: 0.0))
  expect hit.resonators.size == 3
  for index, found in hit.resonators.sorted_by(r => r.frequency) {
    expect found.frequency.is_near([110.0, 175.0, 235.0][index], 0.01)
    expect found.ring.is_near([1.0, 0.7, 0.5][index], 0.01)
  }
}
