// The wash has its own level, and the attack keeps the click.

import resonators { Controls, Hit, Options, analyze, render }
import ./noisy { Noisy, click, hit_of, rate, shell, tolerance_of }
import ./plain { dot, energy_of, is_within }

const after_20_ms = rate / 50

// The share of the click that was taken away from a recording.
fn share_gone(sound: [F64], played: [F32]) -> F64 {
  stick = List.filled_by(sound.size, n => F32(click(n)))
  dot(List.filled_by(sound.size, n => F32(sound[n]) - played[n]), stick) / energy_of(stick)
}

test "turning a snare's attack down takes away the click, and leaves the wires" {
  set_time_limit(120s)
  sound = Noisy.snare.built()
  played = render(hit_of(sound, each(3, 32, 256)), Controls { attack: 0.0 })
  expect is_within(played[after_20_ms..], sound[after_20_ms..], tolerance_of(sound))
  expect share_gone(sound, played) >= 0.8
}

test "turning its wash down, or removing it, takes away the wires and leaves the click" {
  sound = Noisy.snare.built()
  hit = hit_of(sound, 3)
  played = render(hit, Controls { wash: 0.0 })
  expect share_gone(sound, played) <= 0.2 and played == render(Hit { ..hit, wash: none })
  expect every n in after_20_ms..rate { F64(played[n]).is_near(shell(n), 0.02) }
}

test "a larger budget leaves more of the wires to the resonators, as README.md says" {
  set_time_limit(120s)
  (sound, (budget, share)) = (Noisy.snare.built(), each((32, 0.96), (256, 0.69)))
  wires = List.filled_by(rate, n => F32(sound[n] - shell(n)))[after_20_ms..]
  wash = hit_of(sound, budget).wash?.samples else []
  expect (energy_of(wash[after_20_ms..]) / energy_of(wires)).is_near(share, 0.03)
}

test "at ring 1 and the same level, the attack and the wash are the whole leftover" {
  sound = Noisy.snare.built()
  hit = hit_of(sound)
  ringing = render(Hit { ..hit, attack: [], wash: none }, tail: rate)
  attack = List.filled_by(rate, n => F32(sound[n]) - ringing[n])
  expected = render(Hit { ..hit, attack, wash: none }, Controls { pitch: 3.0, attack: 0.5 })
  played = render(hit, Controls { pitch: 3.0, attack: 0.5, wash: 0.5 })
  expect is_within(played, expected.map(x => F64(x)), tolerance_of(sound))
}

test "the attack keeps what comes before the onset, the opening, and what follows the end" {
  hiss = List.filled_by(2400, n => F32(if n % 2 == 0 { 1e-5 } else { -1e-5 }))
  samples = hiss + Noisy.hat.built(4800).map(x => F32(x)) + hiss
  (shortest_ring, opening) = each((0.02, 480), (0.05, 1200))
  hit = analyze(samples, rate, 0, Options { shortest_ring }).hit
  wash = hit.wash else panic("no wash")
  expect hit.onset == 2400 and hit.end == 7200 and wash.rise == opening
  expect hit.attack[..2400 + opening / 2] == samples[..2400 + opening / 2]
  expect hit.attack[2400 + opening..7200].all(x => x == 0.0) and hit.attack[7200..] == hiss
  expect wash.samples[opening..] == samples[2400 + opening..7200]
}
