import ./levels { Levels }

fn played(span: Span, levels: PerBand, blocks: Size, seed: u64 = 1) -> List<F64> {
  var noise = Noise(span, seed), heard = List<F64>()
  for _ in 0..blocks { heard.extend(noise.play(levels, levels)) }
  heard
}

fn only(band: Size) -> PerBand {
  per_band(each => if each == band { 1.0 } else { 0.0 })
}

// The sum of the samples times those that are `shift` later, for each sample.
fn product_at(samples: [F64], shift: Size) -> F64 {
  math.dot(samples[shift..], samples[..samples.size - shift]) / F64(samples.size)
}

test "each band has a level of 1, and most of it is within the band" {
  set_time_limit(120s)
  (span, band) = (each(32, 256), each(0..band_count))
  heard = played(span, only(band), 20 * span)
  expect product_at(heard, 0).is_near(1.0, 0.15)
  level = Levels(heard.map(x => F32(x)), 0, span).at(F64(heard.size) / 2.0).falling
  for other in 0..band_count {
    power = (-level[other / lane_count].at[other % lane_count]).exp2()
    expect if other == band { power > 0.3 } else { (other - band).abs() <= 3 or power < 0.01 }
  }
}

test "bands that are as loud as they're wide add up to white noise, which never repeats" {
  set_time_limit(120s)
  levels = per_band(band => (F64(first_bin(band + 1, 1024) - first_bin(band, 1024)) / 513.0).sqrt())
  heard = played(1024, levels, 400)
  expect product_at(heard, 0).is_near(1.0, 0.05)
  expect every shift in 1..2000 { product_at(heard, shift).abs() < 0.06 }
}

test "the narrowest filters stay at their level" {
  set_time_limit(120s)
  heard = played(8192, only(each(0, 1)), 10_000)
  expect 0.5 < product_at(heard[160_000..], 0) < 2.0
}

test "a level moves in a straight line, and a restart gives the same noise" (seed: u64) {
  var noise = Noise(1024, seed)
  steady = noise.play(only(9), only(9))
  noise.restart()
  for n, sample in noise.play(silent, only(9)) {
    expect sample.is_near(steady[n] * F64(n) / block_size, 1e-12)
  }
}

test "another seed gives an unrelated noise" {
  (one_noise, other) = (played(1024, only(14), 200), played(1024, only(14), 200, each(2, 9)))
  expect every shift in 0..100 {
    math.dot(one_noise[shift..][..6000], other[..6000]).abs() < 0.15 * 6000.0
  }
}
