// Holds the README's figures for how much louder an edit can be than the recording. Resonators that
// cancel each other in the recording are unmasked by an edit, and how much they do varies by take.

import resonators { Controls, Hit, analyze, render }
import ../demo/kit { Drum }

// In decibels over the recording's peak.
const usual_limit = 6.0
const extreme_limit = 7.0

// At the longest ring, a snare's wires are still at their first level when its resonators peak.
const longest_limit = 7.5

data Blasts { drum: Text, number: u32, budget: Size, pitch: F64, ring: F64, decibels: F64 }

fn peak_of(samples: [F32]) -> F64 { F64(samples.map(x => x.abs()).max() else 0.0) }

fn limit_for(controls: Controls) -> F64 {
  if controls.ring > 8.0 { return longest_limit }
  if controls.pitch.abs() <= 24.0 { usual_limit } else { extreme_limit }
}

// Takes come at two rates and two lengths.
pub fn try_take(drum: Drum, number: u32, budget: Size) {
  (rate, seconds) =
    (if number % 2 == 0 { u32(44_100) } else { 48_000 }, if number % 4 < 2 { 0.5 } else { 1.0 })
  samples = drum.record(rate, seconds, number).samples
  (hit, peak) = (analyze(samples, rate, budget).hit, peak_of(samples))
  (washed, dry) = (Hit { ..hit, resonators: [], attack: [] }, Hit { ..hit, wash: none })
  for ring in [0.01, 0.1, 0.5, 1.0, 2.0, 8.0, 100.0] {
    // The wash is slow to play in a test's build, and is the same at every pitch.
    wash = render(washed, Controls { ring }, 2 * samples.size)
    for pitch in [-48.0, -24.0, -12.0, -5.0, 0.0, 7.0, 12.0, 24.0, 48.0] {
      controls = Controls { pitch, ring }
      var played = render(dry, controls, samples.size)
      for n, sample in wash { played[n] += sample }
      decibels = 20.0 * (peak_of(played) / peak).log10()
      if not (decibels <= limit_for(controls)) {
        fail Blasts { drum: drum.name, number, budget, pitch, ring, decibels }
      }
    }
  }
}

fn main() {
  for drum in Drum.all {
    for number in 1..=4 { try_take(drum, u32(number), [4, 12, 32, 128][number - 1]) }
  }

  // These are the loudest that slow/many_takes.stet meets.
  try_take(:snare, 105, 12)
  try_take(:snare, 213, 12)
  try_take(:snare, 213, 32)

  // These rise by over 10 dB if their fall is fitted with steady resonators.
  try_take(:tom, 358, 128)
  try_take(:kick, 135, 32)
  try_take(:tom, 1327, 32)
}
