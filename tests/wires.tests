// A click stays in the attack under a snare's wires or a hi-hat's wash, which are still fitted.

import math { tau }
import resonators { Hit, analyze }
import ./plain { dot, energy_of, mix }

const rate = 48_000
const pitches = [190.0, 330.0, 410.0]

fn decaying(level: F64, ring: F64, wave: fn(Int) -> F64) -> List<F32> {
  List.filled_by(rate, n => F32(level * F64(1000).pow(-F64(n) / rate / ring) * wave(n)))
}

fn partial(frequency: F64, ring: F64, level: F64) -> List<F32> {
  decaying(level, ring, n => (tau * frequency * F64(n) / rate).sin())
}

fn shell() -> List<F32> {
  mix(mix(partial(190.0, 0.25, 0.4), partial(330.0, 0.2, 0.25)), partial(410.0, 0.15, 0.15))
}

fn click(level: F64, ring: F64) -> List<F32> {
  decaying(level, ring, n => F64(n * n).cos_full_range())
}

fn wires(level: F64, ring: F64) -> List<F32> {
  decaying(level, ring, n => F64(n * n * n).cos_full_range())
}

fn share_of(stick: [F32], hit: Hit) -> F64 { dot(hit.attack, stick) / energy_of(stick) }

test "a snare keeps its click at any budget, and its shell and wires are fitted" {
  set_time_limit(120s)
  set_max_claim_steps(200_000_000)
  (stick, rattle, budget) = (click(0.5, 0.01), wires(0.12, 0.5), each(3, 32, 128, 256))
  hit = analyze(mix(mix(shell(), stick), rattle), rate, budget).hit
  expect share_of(stick, hit).is_near(1.0, 0.2)
  if budget == 256 {
    expect pitches.all(pitch => hit.resonators.any(r => r.frequency.is_near(pitch, 2.0)))
    expect energy_of(hit.leftover()[rate / 50..]) <= 0.75 * energy_of(rattle[rate / 50..])
  }
}

test "a hi-hat keeps its click" {
  set_time_limit(120s)
  set_max_claim_steps(200_000_000)
  stick = click(0.5, 0.01)
  hit = analyze(mix(stick, wires(0.1, 1.0)), rate, each(32, 256)).hit
  expect share_of(stick, hit).is_near(1.0, 0.2)
}

test "a snare keeps a shorter click" {
  set_time_limit(120s)
  set_max_claim_steps(200_000_000)
  stick = click(0.8, 0.004)
  hit = analyze(mix(mix(shell(), stick), wires(0.12, 0.5)), rate, 256).hit
  expect share_of(stick, hit).is_near(1.0, 0.2)
}

test "a quiet snare keeps its click" {
  set_time_limit(120s)
  set_max_claim_steps(200_000_000)
  stick = click(0.5, 0.01)
  samples = mix(mix(shell(), stick), wires(0.12, 0.5)).map(x => 0.01 * x)
  hit = analyze(samples, rate, 256).hit
  expect share_of(stick.map(x => 0.01 * x), hit).is_near(1.0, 0.2)
}

test "a snare with soft wires keeps its click" {
  set_time_limit(120s)
  set_max_claim_steps(200_000_000)
  stick = click(0.5, 0.01)
  hit = analyze(mix(mix(shell(), stick), wires(0.04, 0.5)), rate, 256).hit
  expect share_of(stick, hit).is_near(1.0, 0.2)
}

test "a short knock is still found under the wires, though it's mostly over with the click" {
  set_max_claim_steps(200_000_000)
  (stick, knock) = (click(0.5, 0.01), partial(2000.0, 0.04, 0.3))
  hit = analyze(mix(mix(shell(), knock), mix(stick, wires(0.12, 0.5))), rate, 32).hit
  expect share_of(stick, hit).is_near(1.0, 0.2) and share_of(knock, hit).is_near(0.0, 0.2)
  expect hit.resonators.any(r => r.frequency.is_near(2000.0, 20.0) and 0.03 <= r.ring <= 0.05)
}

test "the longest pitched click isn't taken for a knock" {
  set_time_limit(120s)
  set_max_claim_steps(200_000_000)
  tick = partial(1000.0, 0.015, 0.5)
  hit = analyze(mix(mix(shell(), tick), wires(0.12, 1.0))[..rate / 4], rate, 128).hit
  expect share_of(tick, hit).is_near(1.0, 0.2)
}

test "a shell alone is three resonators, and no leftover" {
  hit = analyze(shell(), rate, 256).hit
  expect hit.resonators.size == 3 and energy_of(hit.leftover()) <= 1e-6 * energy_of(shell())
}
