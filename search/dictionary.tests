import ../sound/plain { are_near, noise, plain_product }

test "the FFTs give each tone's plain product" {
  size = each(1, 2, 31, 64, 300)
  (signal, dictionary) = (noise(size, size), Dictionary(size, each(5.0, 0.11), 0.02))
  products = dictionary.correlate(signal)
  expect products.size == dictionary.tones.size
  for index, tone in dictionary.tones {
    expect are_near(products[index], plain_product(signal, tone), 1e-10)
  }
}

test "each grid rings twice as long as the last, and has twice the tones" {
  grids = Dictionary(1000, 0.04, 0.009).grids
  expect grids.map(grid => (grid.decay, grid.count)) == [(0.04, 64), (0.02, 128), (0.01, 256)]
}

test "a short signal gets few tones, whatever decays are asked for" {
  fastest = each(0.0, 1e-9, 0.1, F64.infinity())
  expect 16 <= Dictionary(10, fastest, each(0.0, fastest)).tones.size <= 128
}
