// Holds the README's figures for drums whose pitch falls. Build it optimized.

import math { tau }
import random
import resonators { Controls, Options, Resonator, analyze, render }

const rate = 48_000
const takes = 1000
const damped = Controls { ring: 0.25 }

data Exceeds { figure: Text, limit: F64 }

type Fall = steady | in_hertz | in_semitones | in_two_stages | after_a_pause | in_a_line

// What the pitch is multiplied by, after this many times the fall's time.
fn Fall.pitch(self, start: F64, times: F64) -> F64 {
  match self {
    :steady => 1.0
    :in_hertz => 1.0 + (start - 1.0) * (-times).exp()
    :in_semitones => start.pow((-times).exp())
    :in_two_stages =>
      1.0 + (start - 1.0) * (0.7 * (-3.0 * times).exp() + 0.3 * (-times / 1.5).exp())
    :after_a_pause => 1.0 + (start - 1.0) * (-times * times).exp()
    :in_a_line => 1.0 + (start - 1.0) * max(1.0 - times / 2.0, 0.0)
  }
}

// Its `noise` is a click and a little hiss, which no control moves.
data Drawn {
  partials: List<Resonator>,
  fall: Fall,
  start: F64,
  time: F64,
  fade: Size,
  noise: List<F64>,
}

fn Drawn.new(fall: Fall, seed: Int) -> Drawn {
  var rng = random.new(seed)
  (pitch, ring) = (35.0 * F64(8).pow(rng.float()), 0.15 * F64(15).pow(rng.float()))
  partials = List.filled_by(1 + rng.below(1 + rng.below(8)), order => Resonator {
    frequency: pitch * (1.0 + F64(order).pow(0.8) * (0.55 + 0.1 * rng.float())),
    ring: ring / (1.0 + F64(order).sqrt() * rng.float()),
    amplitude: (0.3 + 0.2 * rng.float()) / F64(1 + order).pow(0.7),
    phase: tau * rng.float(),
  })

  size = if rng.below(4) == 0 { 60_000 } else { 4800 + rng.below(19_200) }
  (click, hiss) = (0.4 * rng.float(), 0.003 * rng.float().powi(3))
  Drawn {
    fall,
    start: (1300.0 / partials[partials.size - 1].frequency).clamp(1.2, 8.0).pow(rng.float()),
    time: 0.008 * F64(12).pow(rng.float()),
    fade: if rng.below(2) == 0 { 1 } else { min(480 + rng.below(3600), size / 2) },
    noise: List.filled_by(size, n => rng.normal() * (click * fallen(n, 0.007) + hiss)),
    partials,
  }
}

fn fallen(n: Size, ring: F64) -> F64 { F64(1000).pow(-F64(n) / rate / ring) }

fn Drawn.built(self, controls: Controls = Controls {}) -> List<F32> {
  var sound = List<F32>(), w = 0.0
  for n, noise in @noise {
    turn = tau * (controls.pitch / 12.0).exp2() * w
    tones = @partials.sum(tone => {
      level = tone.amplitude * fallen(n, tone.ring * controls.ring)
      level * (tone.frequency * turn + tone.phase).cos()
    })

    sound.push(F32((tones + noise) * min(F64(@noise.size - n) / F64(@fade), 1.0)))
    w += @fall.pitch(@start, (F64(n) + 0.5) / rate / @time) / rate
  }

  sound
}

fn Drawn.swells_in(self, played: [F32]) -> Bool {
  any n in 480..played.size {
    played[n].abs() > 0.05
      and @partials.sum(tone => tone.amplitude * fallen(n, tone.ring * damped.ring)) < 0.01
  }
}

fn report(figure: Str, count: Int, limit: F64) {
  Console.print("{figure}: {F64(count) / takes}")
  if F64(count) / takes > limit { fail Exceeds { figure, limit } }
}

// The limits are for the share of takes with an edit that is out by over 0.05, and by over 0.25,
// and for the share that reach 0.05 once a damped drum should be under 0.01.
fn try_fall(fall: Fall, near_limit: F64, far_limit: F64, swell_limit: F64) {
  var near = 0, far = 0, swelled = 0, bent = 0
  for seed in 0..takes {
    drum = Drawn(fall, seed)
    hit = analyze(drum.built(), rate, 32, Options { onset: 0 }).hit
    var worst = F32(0)
    for controls in [damped, Controls { pitch: -5.0 }] {
      (played, built) = (render(hit, controls), drum.built(controls))

      // An edit fades a hit that had no fade for its last 20 ms.
      for n in 0..built.size - 960 { worst = max(worst, (played[n] - built[n]).abs()) }
    }

    (near, far) = (near + Int(worst > 0.05), far + Int(worst > 0.25))
    swelled += Int(drum.swells_in(render(hit, damped)))
    bent += Int(hit.bend is not none)
  }

  report("{fall.name}, share out by over 0.05", near, near_limit)
  report("{fall.name}, share out by over 0.25", far, far_limit)
  report("{fall.name}, share that swell back", swelled, swell_limit)
  if fall is :steady { report("steady, share with a bend", bent, 0.0) }
}

fn main() {
  try_fall(:steady, 0.02, 0.005, 0.005)
  try_fall(:in_hertz, 0.02, 0.005, 0.005)
  try_fall(:in_semitones, 0.02, 0.005, 0.005)
  try_fall(:in_two_stages, 0.05, 0.02, 0.01)
  try_fall(:after_a_pause, 0.7, 0.45, 0.05)
  try_fall(:in_a_line, 0.8, 0.5, 0.09)
}
