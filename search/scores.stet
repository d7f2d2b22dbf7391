// How much of the remaining error each tone of the dictionary would remove.
//
// The signal is only correlated once. After that, a table holds the products of each chosen tone
// with the dictionary's tones around it, and a change of weight subtracts a multiple of that row.
//
// Its products with far tones are small, so those groups only count how far they may have drifted.
// A group is worked out exactly once its drift could make it the best. So the tone that's taken is
// the one that a full table would give, though most groups are never looked at.
//
// Scores only rank the candidates, so they're F32s, which halves the memory that an update reads.

import math { pi }
import ../sound/complex { Complex, one, zero }
import ../sound/lanes { ComplexLanes, Lanes, complex_zeros, inverses, lane_count, ones }
import ../sound/tone { Mode, Tone }
import ./dictionary { Dictionary, group_size }
import ./overlap { Change, Listed, Shelf, Source }
import ./products { end_of, inner_product, power_sums }

type Floats = [F32; group_size]

// The products of something with the cosines and the sines of a group of tones.
data Products { re: Floats, im: Floats }

// Turns those two products into ones with an orthonormal pair, whose squares add up to the score.
data Normalizer { cosine: Floats, cross: Floats, sine: Floats }

// The products of a chosen tone, at a weight of 1 and at a weight of i, with one group of tones.
data Cell { group: Size, real: Products, imaginary: Products }

// A row of the table, and the mode that has been subtracted from the scores so far. The mode's
// energy is (envelope |w|^2 + Re(square w^2)) / 2 for a weight of w.
data Row {
  mode: Mode,
  pole: Complex,
  end: Complex,
  envelope: F64,
  square: Complex,
  cells: List<Cell>,
}

pub type Scores {
  size: Size,
  scale: F64,  // Brings a signal of any loudness into the range of an F32.
  shelves: List<Shelf>,
  rows: List<Row> = [],
  sources: List<Source> = [],  // Each row's mode.

  // The rest have an item for each group.
  normalizers: List<Normalizer>,
  first_products: List<Products>,  // The signal's.
  products: List<Products>,
  drifts: List<F32>,  // The most that any of its products is out by.
  gains: List<F32>,   // The most that a product's error of 1 can change the root of a score by.
  tops: List<F32>,    // Its best score.
}

// This is 15 dB. In noise, the strongest of thousands of tones has about 15 times the median power.
const standout_power = 30.0

// How many groups of each grid a row of the table has.
const near_groups = 2

const no_floats = [F32(0); group_size]
const no_products = Products { re: no_floats, im: no_floats }
const no_normalizer = Normalizer { cosine: no_floats, cross: no_floats, sine: no_floats }

// Scores each tone against a signal, whose energy is given.
pub fn Scores.new(dictionary: Dictionary, signal: [F32], energy: F64) -> Scores {
  require energy > 0.0

  (scale, groups) = (1.0 / energy.sqrt(), dictionary.size / group_size)
  var products = List.filled(groups, no_products)
  dictionary.correlate(signal, (index, found) => {
    products[index / group_size].set_half(index % group_size / lane_count, found * scale)
  })

  var scores = Scores {
    size: signal.size,
    scale,
    shelves: dictionary.grids.map(grid => Shelf(grid, signal.size)),
    normalizers: List.filled(groups, no_normalizer),
    first_products: products,
    products,
    drifts: List.filled(groups, F32(0)),
    gains: List.filled(groups, F32(0)),
    tops: List.filled(groups, F32(0)),
  }

  scores.normalize()
  scores
}

inline fn set_half(edit floats: Floats, half: Size, values: Lanes) {
  require half < 2

  for k in 0..lane_count { floats[lane_count * half + k] = F32(values.at[k]) }
}

inline fn Products.set_half(edit self, half: Size, values: ComplexLanes) {
  set_half(edit @re, half, values.re)
  set_half(edit @im, half, values.im)
}

simd fn Scores.normalize(edit self) {
  for shelf in copy @shelves {
    // The small excess stands in for the sine part that a signal of one sample lacks.
    envelope = (1.0 + 1e-6) * (1.0 - shelf.end * shelf.end) / (1.0 - shelf.fall * shelf.fall)
    for step in 0..shelf.grid.count by group_size {
      var normalizer = no_normalizer, gains = no_floats
      for half in 0..2 {
        normalizer.set_half(half, shelf.tones(step + lane_count * half), envelope)
      }

      for k in 0..group_size {
        gains[k] = max(normalizer.cosine[k], normalizer.sine[k]) + normalizer.cross[k].abs()
      }

      group = (shelf.grid.first + step) / group_size
      (@normalizers[group], @gains[group]) = (normalizer, largest(gains))
      @rank(group)
    }
  }
}

inline fn Normalizer.set_half(edit self, half: Size, tones: Listed, envelope: F64) {
  (gap, span) = (ComplexLanes.all(one) - tones.square, ComplexLanes.all(one) - tones.end.squared())
  square = (span * gap.conjugate()).scaled(Lanes.all(0.5) / gap.size_squared())
  inverse = ones / (Lanes.all(envelope / 2.0) + square.re)
  overlap = square.im * inverse
  sine = ones / (Lanes.all(envelope / 2.0) - square.re - overlap * square.im).sqrt()
  set_half(edit @cosine, half, inverse.sqrt())
  set_half(edit @cross, half, -overlap * sine)
  set_half(edit @sine, half, sine)
}

// The largest of numbers that aren't negative.
inline fn largest(floats: Floats) -> F32 {
  var most: u32 = 0
  for k in 0..group_size {
    most = max(most, if floats[k] > 0.0 { floats[k].bits() } else { 0 })
  }

  F32.from_bits(most)
}

inline fn Scores.scores_of(self, group: Size) -> Floats {
  (products, normalizer) = (@products[group], @normalizers[group])
  var scores = no_floats
  for k in 0..group_size {
    first = normalizer.cosine[k] * products.re[k]
    second = normalizer.cross[k] * products.re[k] + normalizer.sine[k] * products.im[k]
    scores[k] = first * first + second * second
  }

  scores
}

inline fn Scores.rank(edit self, group: Size) { @tops[group] = largest(@scores_of(group)) }

// Returns the index of the tone with the best score, and never returns that tone again. Returns
// none if no tone would remove anything.
pub fn Scores.take_best(edit self) -> Size? {
  var best = try @tops.find_max_by(top => top)
  @refresh(best)
  var root = @tops[best].sqrt()
  for group in 0..@tops.size {
    needed = root - @gains[group] * @drifts[group]
    if needed > 0.0 and @tops[group] < 0.9999 * needed * needed { continue }
    @refresh(group)
    if @tops[group] > @tops[best] { (best, root) = (group, @tops[group].sqrt()) }
  }

  if @tops[best] == 0.0 { return none }
  lane = @scores_of(best).find(@tops[best]) else panic("a group's top is one of its scores")
  edit winner = @normalizers[best]
  (winner.cosine[lane], winner.cross[lane], winner.sine[lane]) = (0.0, 0.0, 0.0)
  @rank(best)
  best * group_size + lane
}

// Makes a group's products exact, by subtracting every mode from the signal's.
simd fn Scores.refresh(edit self, group: Size) {
  if @drifts[group] == 0.0 { return }
  index = group * group_size
  shelf = @shelves.last_where(each => each.grid.first <= index) else panic("the first starts at 0")
  (low, high) = (shelf.tones(index - shelf.grid.first), shelf.tones(index - shelf.grid.first + 8))
  var low_sum = complex_zeros, high_sum = complex_zeros
  for source in @sources {
    (low_inverse, high_inverse) =
      inverses(low.denominator(source.pole), high.denominator(source.pole))
    low_sum = low.numerator(source).mul_add(low_inverse, low_sum)
    high_sum = high.numerator(source).mul_add(high_inverse, high_sum)
  }

  var taken = no_products
  taken.set_half(0, low_sum)
  taken.set_half(1, high_sum)
  first = @first_products[group]
  edit products = @products[group]
  for k in 0..group_size {
    (products.re[k], products.im[k]) = (first.re[k] - taken.re[k], first.im[k] - taken.im[k])
  }

  @drifts[group] = 0.0
  @rank(group)
}

// Whether a tone is a peak in what's left of the signal, far above most of its neighbors. A partial
// is, and noise has no such peaks, however loud or long it is.
pub fn Scores.stands_out(edit self, index: Size, neighbors: (Size, Size)) -> Bool {
  (start, end) = neighbors
  @refresh(index / group_size)
  (own, lane) = (@products[index / group_size], index % group_size)
  floor = F32(F64(own.re[lane]).hypot(F64(own.im[lane])) / F64(standout_power).sqrt())

  // Each group is only refreshed while the count is still in doubt.
  (first, last) = (start / group_size, (end - 1) / group_size)
  var below = 0
  for group in first..=last { below += @count_below(group, floor, neighbors) }
  for group in first..=last {
    if 2 * below > end - start { break }
    below -= @count_below(group, floor, neighbors)
    @refresh(group)
    below += @count_below(group, floor, neighbors)
  }

  2 * below > end - start
}

// Counts the group's neighbors whose products are below the floor, however far they've drifted.
simd fn Scores.count_below(self, group: Size, floor: F32, neighbors: (Size, Size)) -> Int {
  (products, room, first) = (@products[group], floor - @drifts[group], group * group_size)
  if not (room > 0.0) { return 0 }
  var count = 0
  for k in max(neighbors.0 - first, 0)..min(neighbors.1 - first, group_size) {
    count += Int(products.re[k] * products.re[k] + products.im[k] * products.im[k] < room * room)
  }

  count
}

// Scores the tones against the signal minus these modes, which are those of the last call, changed
// or added to. A refit barely moves most weights, so a change waits until its energy is over
// `slack`.
pub fn Scores.update(edit self, modes: [Mode], slack: F64) {
  require modes.size >= @rows.size

  for index, mode in modes {
    if index == @rows.size {
      @rows.push(@row_for(mode.tone))
      @sources.push(Source(zero, @rows[index].pole, zero))
    }

    if @rows[index].distance(mode, @size) > slack { @change(index, mode) }
  }
}

// The energy of the difference from another mode.
fn Row.distance(self, mode: Mode, size: Size) -> F64 {
  if mode.tone == @mode.tone { return @energy(mode.weight - @mode.weight) }
  @energy(@mode.weight) + inner_product(mode, mode, size) - 2.0 * inner_product(@mode, mode, size)
}

fn Row.energy(self, weight: Complex) -> F64 {
  (@envelope * weight.size_squared() + (@square * weight * weight).re) / 2.0
}

// Returns a tone's row of the table, with nothing subtracted yet.
fn Scores.row_for(self, tone: Tone) -> Row {
  (pole, end) = (tone.pole(), end_of(tone, @size))
  var cells = List<Cell>()
  cells.reserve(near_groups * @shelves.size)
  for shelf in @shelves { tabulate(edit cells, shelf, tone.angle, pole, end) }
  envelope = power_sums(pole * pole.conjugate(), @size).plain.re
  square = power_sums(pole * pole, @size).plain
  Row { mode: Mode { tone, weight: zero }, pole, end, envelope, square, cells }
}

// Adds the cells of a grid's groups that are nearest to a tone.
simd fn tabulate(edit cells: List<Cell>, shelf: Shelf, angle: F64, pole: Complex, end: Complex) {
  (real, imaginary) = (Source(one, pole, end), Source(Complex { re: 0.0, im: 1.0 }, pole, end))
  groups = shelf.grid.count / group_size
  count = min(near_groups, groups)
  first = (angle / pi * F64(groups) - F64(count - 1) / 2.0).to_int_clamped(0, groups - count)
  for near in first..first + count {
    (low, high) = (shelf.tones(near * group_size), shelf.tones(near * group_size + lane_count))
    (low_inverse, high_inverse) = inverses(low.denominator(pole), high.denominator(pole))
    group = shelf.grid.first / group_size + near
    var cell = Cell { group, real: no_products, imaginary: no_products }
    cell.real.set_half(0, low.numerator(real) * low_inverse)
    cell.real.set_half(1, high.numerator(real) * high_inverse)
    cell.imaginary.set_half(0, low.numerator(imaginary) * low_inverse)
    cell.imaginary.set_half(1, high.numerator(imaginary) * high_inverse)
    cells.push(cell)
  }
}

fn Scores.change(edit self, index: Size, mode: Mode) {
  (before, pole, end) = (@rows[index].mode, @rows[index].pole, @rows[index].end)
  if mode.tone != before.tone {
    @subtract(index, -before.weight)
    left = replace(edit @rows[index], @row_for(mode.tone))

    // A group that's only in one of the rows has had half of the change.
    for at, cell in left.cells {
      entered = @rows[index].cells[at].group
      if entered != cell.group {
        (@drifts[cell.group], @drifts[entered]) = (F32.infinity(), F32.infinity())
      }
    }
  }

  @subtract(index, mode.weight - @rows[index].mode.weight)
  edit row = @rows[index]
  row.mode = mode
  (from, to) = (before.weight * @scale, mode.weight * @scale)
  @sources[index] = Source(to, row.pole, row.end)
  change = Change {
    from: before.tone,
    to: mode.tone,
    start: (to - from).size_squared().sqrt(),
    end: (to * row.end - from * end).size_squared().sqrt(),
    slip: (from.size_squared() * (row.pole - pole).size_squared()).sqrt(),
    outlast: end.size_squared().sqrt(),
  }

  // The row's own groups have had the change exactly, so they keep their drifts.
  var cell = 0
  for shelf in @shelves {
    edit drifts = @drifts[shelf.grid.first / group_size..][..shelf.grid.count / group_size]
    (near, count) =
      (row.cells[cell].group - shelf.grid.first / group_size, min(near_groups, drifts.size))
    var kept = [F32(0); near_groups]
    kept[..count].copy_from(drifts[near..near + count])
    shelf.add_drift(edit drifts, change)
    drifts[near..near + count].copy_from(kept[..count])
    cell += count
  }
}

simd fn Scores.subtract(edit self, index: Size, weight: Complex) {
  (real, imaginary) = (F32(weight.re * @scale), F32(weight.im * @scale))
  for cell in @rows[index].cells {
    edit products = @products[cell.group]
    for k in 0..group_size {
      products.re[k] -= real * cell.real.re[k] + imaginary * cell.imaginary.re[k]
      products.im[k] -= real * cell.real.im[k] + imaginary * cell.imaginary.im[k]
    }

    @tops[cell.group] = largest(@scores_of(cell.group))
  }
}
