// Holds the README's figures for the endings of the demo's drums, in 16 bits. Build it optimized.

import random
import resonators { Controls, Hit, analyze, render }
import ../demo/kit { Drum }

const rate = 48_000
const takes = 300

data Exceeds { figure: Text, limit: F64 }

// Analyzes a take that fades up to `end`, and has dither until `size`.
fn hit_of(samples: [F32], length: Size, end: Size, size: Size) -> Hit {
  var rng = random.new(end), stored = List<F32>()
  for n, sample in samples[..size] {
    steps = 32768.0 * F64(sample) * (F64(end - n) / F64(length)).clamp(0.0, 1.0)
    stored.push(F32((steps + rng.float() - rng.float()).round() / 32768.0))
  }

  analyze(stored, rate, 32).hit
}

// Returns a take, and a zero crossing from 0.1 s on at which it still rings.
fn take_of(drum: Drum, number: Size) -> (List<F32>, Size) {
  var rng = random.new(number)
  samples = drum.record(rate, 1.2, u32(number)).samples
  var end = 4800 + rng.below((0.35 * drum.ring * rate).to_int_clamped(1))
  while samples[end - 1] * samples[end] > 0.0 { end += 1 }
  (samples, end)
}

fn report(figure: Str, value: F64, limit: F64) {
  Console.print("{figure}: {value.to_fixed(4)}")
  if not (value <= limit) { fail Exceeds { figure, limit } }
}

fn try_drum(drum: Drum) {
  var given = 0, missed = [0; 3], leak = F32(0)
  for number in 0..takes {
    (samples, end) = take_of(drum, number)
    given += Int(hit_of(samples, 1, end, end).fade is not none)
    for at, length in [96, 480, 4800] {
      hit = hit_of(samples, length, end, end + 2400)
      missed[at] += Int(hit.fade is none)
      for sample in render(hit, Controls { pitch: -5.0 })[end..] { leak = max(leak, sample.abs()) }
    }
  }

  report(
    "{drum.name}, share of trimmed takes with a fade",
    F64(given) / takes,
    if drum is :kick { 0.12 } else { 0.01 },
  )
  for at, (name, limit) in [("2 ms", 0.51), ("10 ms", 0.02), ("100 ms", 0.02)] {
    report("{drum.name}, share of fades of {name} that were missed", F64(missed[at]) / takes, limit)
  }

  report("{drum.name}, loudest sample in the silence", F64(leak), 0.003)
}

fn main() {
  for drum in Drum.all { try_drum(drum) }
}
