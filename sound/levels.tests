import math { tau }
import random
import ./band { span_at }

const span = span_at(48_000)

fn powers_in(halvings: PerBand) -> List<F64> {
  List.filled_by(band_count, band => (-halvings[band / lane_count].at[band % lane_count]).exp2())
}

fn decibels_at(levels: Levels, age: F64) -> F64 {
  10.0 * powers_in(levels.at(age).falling).sum().log10()
}

fn noise_under(seed: Int, size: Size, level: fn(F64) -> F64) -> List<F32> {
  var rng = random.new(seed)
  List.filled_by(size, n => F32(rng.normal() * level(F64(n))))
}

test "every band has a bin of its own, at any rate" (rate: u32) {
  size = span_at(each(max(rate, 1), 1 + rate % 400_000))
  expect first_bin(0, size) == 0
  expect every band in 0..band_count { first_bin(band, size) < first_bin(band + 1, size) }
}

test "a tone's power is in its band" {
  band = each(3..band_count)
  bin = F64(first_bin(band, span) + first_bin(band + 1, span) - 1) / 2.0
  tone = List.filled_by(5000, n => F32((tau * bin * F64(n) / F64(span)).sin()))
  powers = powers_in(Levels(tone, 0, span).at(2500.0).falling)
  expect powers[band].is_near(0.5, 0.005) and powers.sum().is_near(0.5, 0.001)
}

test "noise that decays is followed from the onset, though its rise was taken out" {
  (slope, rise) = (each(0.0, 0.001, 0.01), each(0, 480, 1200))
  var samples = noise_under(each(0..4), 9600, n => F64(10).pow(-slope * n / 20.0))
  samples[..rise].fill(0.0)
  levels = Levels(samples, rise, span)
  for age in 0..=9600 by 100 {
    expect decibels_at(levels, F64(age)).is_near(-slope * F64(age), 2.5)
  }
}

test "a second stroke isn't traced back to a louder start" {
  samples = noise_under(1, 4800, n => if n < 960.0 { 0.0 } else { ((960.0 - n) / 70.0).exp() })
  levels = Levels(samples, 480, span)
  expect decibels_at(levels, 0.0) == decibels_at(levels, levels.first)
}

test "a fade at the very end shows" {
  levels = Levels(noise_under(1, 4800, n => min((4800.0 - n) / 480.0, 1.0)), 0, span)
  expect decibels_at(levels, 4000.0) > -1.0 and decibels_at(levels, 4800.0) < -20.0
}

test "no band's level ever rises, whatever the samples are" (samples: List<i16>, rise: u8) {
  scale = each(F32(1e-45), 1.0, 1e34)
  levels = Levels(samples.map(x => F32(x) * scale), rise, 32)
  var before = List.filled(band_count, 1e90)
  for age in 0..samples.size + 2 {
    level = levels.at(F64(age))
    (falling, present) = (powers_in(level.falling), powers_in(level.present))
    for band in 0..band_count {
      expect 0.0 < present[band] <= 1.000001 * falling[band] <= 1.000002 * before[band]
    }

    before = falling
  }
}
