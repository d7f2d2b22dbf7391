// How much of the remaining error each tone of the dictionary would remove.
//
// The signal is only correlated once. After that, a table holds the products of each chosen tone
// with every tone of the dictionary, and a change of weight subtracts a multiple of that row.
// Scores only rank the candidates, so they're F32s, which halves the memory that an update reads.

import ../../sound/complex { Complex, zero }
import ../../sound/tone { Mode, Tone }
import ./dictionary { Dictionary, group_size }
import ./products { end_of, geometric_sum, inner_product }

type Lanes = [F32; group_size]

// The products of something with the cosines and the sines of a group of tones.
data Products { re: Lanes, im: Lanes }

// Turns those two products into ones with an orthonormal pair, whose squares add up to the score.
data Normalizer { cosine: Lanes, cross: Lanes, sine: Lanes }

// Each tone's second sample, and its first sample past the end of the signal.
data Poles {
  re: [F64; group_size],
  im: [F64; group_size],
  end_re: [F64; group_size],
  end_im: [F64; group_size],
}

// The products of a chosen tone, at a weight of 1 and at a weight of i, with a group of tones.
data Cell { real: Products, imaginary: Products }

// A row of the table, and the mode that has been subtracted from the scores so far.
data Row { mode: Mode, cells: List<Cell> }

pub type Scores {
  size: Size,
  scale: F64,  // Brings a signal of any loudness into the range of an F32.
  poles: List<Poles>,
  normalizers: List<Normalizer>,
  products: List<Products>,
  rows: List<Row> = [],
}

// This is 15 dB. In noise, the strongest of thousands of tones has about 15 times the median power.
const standout_power = 30.0

const no_lanes = [F32(0); group_size]
const no_products = Products { re: no_lanes, im: no_lanes }

// Scores each tone against a signal, whose energy is given.
pub fn Scores.new(dictionary: Dictionary, signal: [F64], energy: F64) -> Scores {
  require energy > 0.0

  (size, scale, groups) = (signal.size, 1.0 / energy.sqrt(), dictionary.tones.size / group_size)
  zeros = [0.0; group_size]
  var poles = List.filled(groups, Poles { re: zeros, im: zeros, end_re: zeros, end_im: zeros })
  var normalizers =
    List.filled(groups, Normalizer { cosine: no_lanes, cross: no_lanes, sine: no_lanes })
  var products = List.filled(groups, no_products)
  for index, product in dictionary.correlate(signal) {
    (group, lane, tone) = (index / group_size, index % group_size, dictionary.tones[index])
    (pole, end) = (tone.pole(), end_of(tone, size))
    poles[group].set(lane, pole, end)
    normalizers[group].set(lane, pole, end)
    products[group].re[lane] = F32(product.re * scale)
    products[group].im[lane] = F32(product.im * scale)
  }

  Scores { size, scale, poles, normalizers, products }
}

fn Poles.set(edit self, lane: Size, pole: Complex, end: Complex) {
  (@re[lane], @im[lane], @end_re[lane], @end_im[lane]) = (pole.re, pole.im, end.re, end.im)
}

fn Normalizer.set(edit self, lane: Size, pole: Complex, end: Complex) {
  // The small excess stands in for the sine part that a signal of one sample lacks.
  envelope = (1.0 + 1e-6) * (1.0 - end.size_squared()) / (1.0 - pole.size_squared())
  square = geometric_sum(pole * pole, end * end)
  cosine_energy = (envelope + square.re) / 2.0
  overlap = square.im / 2.0 / cosine_energy
  sine = 1.0 / ((envelope - square.re) / 2.0 - overlap * overlap * cosine_energy).sqrt()
  @cosine[lane] = F32(1.0 / cosine_energy.sqrt())
  @cross[lane] = F32(-overlap * sine)
  @sine[lane] = F32(sine)
}

inline fn score_of(products: Products, normalizer: Normalizer, lane: Size) -> F32 {
  first = normalizer.cosine[lane] * products.re[lane]
  second = normalizer.cross[lane] * products.re[lane] + normalizer.sine[lane] * products.im[lane]
  first * first + second * second
}

// Returns the index of the tone with the best score, and never returns that tone again. Returns
// none if no tone would remove anything.
pub simd fn Scores.take_best(edit self) -> Size? {
  var best = no_lanes, best_group = [u32(0); group_size]
  for group, products in @products {
    normalizer = @normalizers[group]
    number = u32(group)
    for lane in 0..group_size {
      score = score_of(products, normalizer, lane)
      best_group[lane] = if score > best[lane] { number } else { best_group[lane] }
      best[lane] = if score > best[lane] { score } else { best[lane] }
    }
  }

  lane = try best.find_max_by(score => score)
  if best[lane] == 0.0 { return none }
  edit winner = @normalizers[best_group[lane]]
  (winner.cosine[lane], winner.cross[lane], winner.sine[lane]) = (0.0, 0.0, 0.0)
  Int(best_group[lane]) * group_size + lane
}

// Whether a tone is a peak in what's left of the signal, far above most of its neighbors. A partial
// is, and noise has no such peaks, however loud or long it is.
pub fn Scores.stands_out(self, index: Size, neighbors: [Size]) -> Bool {
  floor = @power(index) / standout_power
  2 * neighbors.count(other => @power(other) < floor) > neighbors.size
}

fn Scores.power(self, index: Size) -> F64 {
  (products, lane) = (@products[index / group_size], index % group_size)
  Complex { re: products.re[lane], im: products.im[lane] }.size_squared()
}

// Scores the tones against the signal minus these modes, which are those of the last call, changed
// or added to. A refit barely moves most weights, so a change waits until its energy is over
// `slack`.
pub fn Scores.update(edit self, modes: [Mode], slack: F64) {
  require modes.size >= @rows.size

  for index, mode in modes {
    if index == @rows.size {
      var cells = List.filled(@poles.size, Cell { real: no_products, imaginary: no_products })
      tabulate(edit cells, @poles, mode.tone, @size)
      @rows.push(Row { mode: Mode { ..mode, weight: zero }, cells })
    }

    edit row = @rows[index]
    if distance(row.mode, mode, @size) <= slack { continue }
    if row.mode.tone != mode.tone {
      subtract(edit @products, row.cells, -row.mode.weight * @scale)
      tabulate(edit row.cells, @poles, mode.tone, @size)
      row.mode.weight = zero
    }

    subtract(edit @products, row.cells, (mode.weight - row.mode.weight) * @scale)
    row.mode = mode
  }
}

// The energy of the difference between two modes.
fn distance(a: Mode, b: Mode, size: Size) -> F64 {
  inner_product(a, a, size) + inner_product(b, b, size) - 2.0 * inner_product(a, b, size)
}

// Fills in a tone's row of the table.
simd fn tabulate(edit cells: [Cell], poles: [Poles], tone: Tone, size: Size) {
  require cells.size == poles.size

  (own_pole, own_end) = (tone.pole(), end_of(tone, size))
  for at, group in poles {
    edit cell = cells[at]
    for lane in 0..group_size {
      pole = Complex { re: group.re[lane], im: group.im[lane] }
      end = Complex { re: group.end_re[lane], im: group.end_im[lane] }
      direct = geometric_sum(own_pole * pole, own_end * end) * 0.5
      mirror = geometric_sum(own_pole.conjugate() * pole, own_end.conjugate() * end) * 0.5
      cell.real.re[lane] = F32(direct.re + mirror.re)
      cell.real.im[lane] = F32(direct.im + mirror.im)
      cell.imaginary.re[lane] = F32(mirror.im - direct.im)
      cell.imaginary.im[lane] = F32(direct.re - mirror.re)
    }
  }
}

simd fn subtract(edit products: [Products], cells: [Cell], weight: Complex) {
  require cells.size == products.size

  (real, imaginary) = (F32(weight.re), F32(weight.im))
  for at, cell in cells {
    edit group = products[at]
    for lane in 0..group_size {
      group.re[lane] -= real * cell.real.re[lane] + imaginary * cell.imaginary.re[lane]
      group.im[lane] -= real * cell.real.im[lane] + imaginary * cell.imaginary.im[lane]
    }
  }
}
