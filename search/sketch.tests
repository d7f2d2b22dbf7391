import math { tau }

fn tone(frequency: F64, rate: SampleRate, size: Size) -> List<F32> {
  List.filled_by(size, n => F32((tau * frequency * F64(n) / F64(rate)).cos()))
}

test "a low tone is kept as it is, and a high one is left out" {
  (rate, frequency) = (each(u32(8000), 44_100, 192_000), each(50.0, 1000.0, 3100.0))
  sketch = Sketch(tone(frequency, rate, Int(rate) / 10), rate, Options {})
  expect sketch.known[..sketch.size].sum(row => row.at.sum()) > 380.0
  for row in 0..most_rows {
    for k, at in positions_of(row).at {
      expected = if frequency < 2000.0 { (tau * frequency * at / sketch.rate).cos() } else { 0.0 }
      expect sketch.samples[row].at[k].is_near(expected * sketch.known[row].at[k], 1e-3)
    }
  }
}

test "a sketch has the start of a long sound, and nothing of a tiny one" {
  expect Sketch(tone(50.0, 4000, 9000), 4000, Options {}).size == most_rows
  expect Sketch(tone(50.0, 48_000, each(0, 1, 150)), 48_000, Options {}).known == blank
}
