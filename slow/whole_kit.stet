// Compares each of the benchmark's hits with what the reference makes of it. Build it optimized.

import resonators { Controls, analyze, render }
import ../bench/kit { kit_size, rate }
import ../tests/reference/reference

data Differs { hit: Size }

fn largest_gap(a: [F32], b: [F32]) -> F32 {
  List.filled_by(a.size, n => (a[n] - b[n]).abs()).max() else 0.0
}

fn main() {
  edit_by = Controls { pitch: -3.0, ring: 2.0, attack: 0.5 }
  var worst = F32(0)
  for number in 0..kit_size {
    recording = kit.record(number)
    found = analyze(recording.samples, rate, recording.budget).hit
    expected = reference.analyze(recording.samples, rate, recording.budget).hit
    gap = max(
      largest_gap(found.leftover(), expected.leftover()),
      largest_gap(render(found, edit_by, rate), reference.render(expected, edit_by, rate)),
    )

    if found.resonators.size != expected.resonators.size or gap > 1e-6 {
      fail Differs { hit: number }
    }

    worst = max(worst, gap)
  }

  Console.print("no sample of a leftover or an edited hit is out by more than {worst}")
}
