// Analyzes and plays drums of real sizes, and checks the rules. The times that it prints only mean
// something in an optimized build.

import resonators { Controls, Hit, Options, Voice, analyze, render }
import ../demo/kit { Drum, Take }

data Broken { rule: Text }

fn check(holds: Bool, rule: Str) {
  if not holds { fail Broken { rule } }
}

fn peak_of(samples: [F32]) -> F32 { samples.map(x => x.abs()).max() else 0.0 }

fn dot(a: [F32], b: [F32]) -> F64 { List.filled_by(a.size, n => F64(a[n]) * F64(b[n])).sum() }

// How many decibels the error fell by, leaving this much of the last one out.
fn depth_of(errors: [F64], excused: F64) -> F64 {
  10.0 * (errors[0] / max(errors[errors.size - 1] - excused, 0.0)).log10()
}

// The resonators have to take the error at least `depth` decibels down, apart from the click.
pub fn try_drum(drum: Drum, rate: u32, seconds: F64, budget: Size, depth: F64) {
  Take { samples, stick, rattle } = drum.record(rate, seconds)
  start = Clock.monotonic()
  analysis = analyze(samples, rate, budget)
  took = Clock.monotonic() - start

  (hit, errors, peak) = (analysis.hit, analysis.errors, peak_of(samples))
  played = render(hit)
  worst = peak_of(List.filled_by(samples.size, n => played[n] - samples[n])) / peak
  reached = depth_of(errors, 0.0)
  Console.print(
    "{drum.name}, {seconds} s at {rate} Hz: {hit.resonators.size} resonators, -{reached.to_fixed(1)} dB, "
      + "found in {took.ms()} ms, played at {speed_of(hit).to_fixed(0)} times real time, "
      + "or {speed_of(Hit { ..hit, wash: none }).to_fixed(0)} with no wash"
  )

  check(played.size == samples.size and worst <= 1e-6, "an unedited hit is the recording")

  // The stick and the rattle are the same noise, so this is the energy that the stick adds to it.
  click = dot(stick, stick) + 2.0 * dot(stick, rattle)
  stickless = List.filled_by(samples.size, n => samples[n] - stick[n])
  check(depth_of(errors, click) >= depth, "the resonators explain all but the click")
  check(
    depth_of(analyze(stickless, rate, budget).errors, 0.0) >= depth,
    "the resonators explain a drum with no click",
  )
  check(dot(hit.attack, stick) >= 0.8 * dot(stick, stick), "the attack has the stick's click")

  // A wash that rings twice as long has twice the energy, once the click's last trace is over.
  (washed, longer) = (Hit { ..hit, resonators: [], attack: [] }, Controls { ring: 2.0 })
  (once, twice) = (render(washed, tail: samples.size), render(washed, longer, 3 * samples.size))
  (late, later) = (once[hit.onset + Int(rate) / 50..], twice[hit.onset + Int(rate) / 25..])
  check(1.7 < dot(later, later) / dot(late, late) < 2.3, "the wash follows ring")
  check(peak_of(twice[2 * samples.size..]) == 0.0, "the wash is over by the hit's later end")

  // Resonators that cancel each other in the recording would be unmasked by an edit.
  for pitch in [-24.0, -5.0, 0.0, 7.0, 24.0] {
    for ring in [0.1, 1.0, 8.0] {
      edited = render(hit, Controls { pitch, ring }, samples.size)
      check(peak_of(edited) <= 2.5 * peak, "an edit doesn't blast the listener")
    }
  }
}

// Fades a drum for 20 ms while it still rings, and leaves the rest of the recording silent.
pub fn try_gated(drum: Drum, rate: u32, seconds: F64, budget: Size) {
  var samples = drum.record(rate, seconds).samples
  (end, length) = ((0.4 * drum.ring * F64(rate)).to_int_clamped(0, samples.size), Int(rate) / 50)
  for n, edit sample in samples { sample *= F32((F64(end - n) / F64(length)).clamp(0.0, 1.0)) }
  start = Clock.monotonic()
  hit = analyze(samples, rate, budget).hit
  took = Clock.monotonic() - start
  Console.print("{drum.name}, gated: {hit.resonators.size} resonators, found in {took.ms()} ms")

  check(hit.end == end, "a gated hit ends where its sound does")
  check(hit.fade is some(found) and length / 2 < found < 2 * length, "its fade is found")
  edited = render(hit, Controls { pitch: -5.0, ring: 0.9 })
  check(peak_of(edited[max(end - 1, 0)..]) <= 0.001, "an edit fades to silence with it")
}

// Times an analysis with a floor against one without.
pub fn try_floor(drum: Drum, rate: u32, seconds: F64, budget: Size, floor: F64) {
  Take { samples, stick, .. } = drum.record(rate, seconds)
  start = Clock.monotonic()
  plain = analyze(samples, rate, budget).hit
  middle = Clock.monotonic()
  hit = analyze(samples, rate, budget, Options { floor }).hit
  (before, after) = (middle - start, Clock.monotonic() - middle)
  Console.print(
    "{drum.name}, floor of {floor}: {hit.resonators.size} resonators in {after.ms()} ms, "
      + "against {plain.resonators.size} in {before.ms()} ms"
  )

  level = F64(peak_of(samples)) * F64(10).pow(-floor / 20.0)
  check(hit.resonators.all(each => each.amplitude >= level), "no resonator is under the floor")
  check(
    plain.resonators.first_items(drum.partials).all(each => {
      each.amplitude < 1.01 * level or hit.resonators.any(kept => kept.frequency == each.frequency)
    }),
    "a floor keeps each partial that is above it",
  )
  check(dot(hit.attack, stick) >= 0.9 * dot(plain.attack, stick), "the attack keeps its click")
  check(
    hit.end == plain.end and hit.fade == plain.fade and hit.bend == plain.bend,
    "a floor leaves the ending and the bend alone",
  )
}

// Plays a second in small buffers, with a ring so long that no resonator stops early.
fn speed_of(hit: Hit) -> F64 {
  var voice = Voice(hit, Controls { ring: 100.0 }), buffer = [F32(0); 128]
  start = Clock.monotonic()
  voice.strike()
  for _ in 0..hit.sample_rate / 128 { voice.fill(edit buffer) }
  1.0 / (Clock.monotonic() - start).float_seconds()
}

fn main() {
  try_drum(:kick, 44_100, 1.0, 32, 20.0)
  try_drum(:tom, 48_000, 1.0, 32, 22.0)
  try_drum(:snare, 48_000, 0.5, 32, 15.0)
  try_drum(:snare, 48_000, 0.5, 160, 15.0)
  try_drum(:bell, 48_000, 2.0, 12, 25.0)
  try_drum(:bell, 48_000, 1.0, 128, 25.0)
  try_drum(:cymbal, 48_000, 1.0, 64, 11.0)
  try_gated(:tom, 48_000, 1.0, 32)
  try_gated(:snare, 44_100, 0.5, 32)
  try_floor(:snare, 48_000, 1.5, 24, 30.0)
  try_floor(:cymbal, 48_000, 1.0, 64, 25.0)
}
