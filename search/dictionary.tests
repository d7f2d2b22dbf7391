import ../sound/plain { are_near, as_recorded, noise, plain_product }

test "the FFTs give each tone's plain product" {
  size = each(1, 2, 31, 64, 300)
  (signal, dictionary) = (noise(size, size), Dictionary(size, each(5.0, 0.11), 0.02))
  var products = List<Complex>()
  dictionary.correlate(as_recorded(signal), (index, found) => {
    expect index == products.size
    for k in 0..lane_count { products.push(found.lane(k)) }
  })

  expect products.size == dictionary.size
  for index, product in products {
    expect are_near(product, plain_product(signal, dictionary.tone(index)), 1e-10)
  }
}

test "each grid rings twice as long as the last, and has twice the tones" {
  grids = Dictionary(1000, 0.04, 0.009).grids
  expect grids.map(grid => (grid.decay, grid.count)) == [(0.04, 64), (0.02, 128), (0.01, 256)]
}

test "a short signal gets few tones, whatever decays are asked for" {
  fastest = each(0.0, 1e-9, 0.1, F64.infinity())
  expect 16 <= Dictionary(10, fastest, each(0.0, fastest)).size <= 128
}

test "a tone's neighbors are those of its grid that are near it in pitch" (place: u16) {
  dictionary = Dictionary(1000, 0.04, 0.009)
  tone = dictionary.tone(place % dictionary.size)
  (start, end) = dictionary.neighbors(place % dictionary.size)
  for index in 0..dictionary.size {
    other = dictionary.tone(index)
    is_near = other.decay == tone.decay and other.angle.is_near(tone.angle, 28.0 * 0.04)
    expect is_near == (start <= index < end)
  }
}
