// How much of the remaining error each tone of the dictionary would remove.
//
// The signal is only correlated once. After that, a table holds the products of each chosen tone
// with the dictionary's tones around it, and a change of weight subtracts a multiple of that row.
//
// Its products with far tones are small, so those groups only count how far they may have drifted.
// A group is worked out exactly once its drift could make it the best. So the tone that's taken is
// the one that a full table would give, though most groups are never looked at.
//
// Scores only rank the candidates, so they're F32s, which halves the memory that an update reads.

import math { pi }
import cpu/simd512
import ../sound/complex { Complex, one, zero }
import ../sound/lanes { ComplexLanes, Lanes, complex_zeros, inverses, lane_count, ones }
import ../sound/tone { Mode, Tone }
import ./dictionary { Dictionary, group_size }
import ./drift { Drifts, near_groups }
import ./overlap { Listed, Shelf, Source, shelves_of }
import ./products { Term, end_of, inner_product, sum_of_powers }

type Floats = [F32; group_size]

// The products of something with the cosines and the sines of a group of tones.
data Products { re: Floats, im: Floats }

// Turns those two products into ones with an orthonormal pair, whose squares add up to the score.
data Normalizer { cosine: Floats, cross: Floats, sine: Floats }

// The products of a chosen tone, at a weight of 1 and at a weight of i, with one group of tones.
data Cell { group: Size, real: Products, imaginary: Products }

// A row of the table, and the mode that has been subtracted from the scores so far. The mode's
// energy is (envelope |w|^2 + Re(square w^2)) / 2 for a weight of w.
pub type Row {
  mode: Mode,
  pole: Complex,
  end: Complex,
  envelope: F64,
  square: Complex,
  groups: Size,  // In the whole dictionary.
  cells: List<Cell>,
} where cells.all(cell => cell.group < groups)

pub type Scores {
  size: Size,
  scale: F64,  // Brings a signal of any loudness into the range of an F32.
  shelves: List<Shelf>,
  pub readonly rows: List<Row> = [],
  sources: List<Source> = [],  // Each row's mode.

  // The rest have an item for each group.
  normalizers: List<Normalizer>,
  first_products: List<Products>,  // The signal's.
  products: List<Products>,
  drifts: Drifts,
  gains: List<F32>,  // The most that a product's error of 1 can change the root of a score by.
  tops: List<F32>,   // Its best score.
}
  where sources.size == rows.size,
    normalizers.size == drifts.size and gains.size == drifts.size and tops.size == drifts.size,
    first_products.size == drifts.size and products.size == drifts.size,
    drifts.size > 0 and shelves.size > 0 and shelves[0].grid.first == 0,
    shelves.all(shelf => shelf.fits(drifts.size)),
    rows.all(row => row.groups == drifts.size)

// The tones that have a score.
pub fn Scores.count(self) -> Int { @drifts.size * group_size }

// This is 15 dB. In noise, the strongest of thousands of tones has about 15 times the median power.
pub const standout_power = 30.0

const no_floats = [F32(0); group_size]
const no_products = Products { re: no_floats, im: no_floats }
const no_normalizer = Normalizer { cosine: no_floats, cross: no_floats, sine: no_floats }

// Scores each tone against a signal, whose energy is given.
pub fn Scores.new(dictionary: Dictionary, signal: [F32], energy: F64) -> Scores {
  proved require energy > 0.0

  claim result.count() == dictionary.size and result.rows.size == 0

  (scale, groups) = (1.0 / energy.sqrt(), dictionary.size / group_size)
  var products = List.filled(groups, no_products)
  dictionary.correlate(signal, (index, found) => {
    products[index / group_size].set_half(index % group_size / lane_count, found * scale)
  })

  shelves = shelves_of(dictionary, signal.size)
  var scores = Scores {
    size: signal.size,
    scale,
    drifts: Drifts(shelves, groups),
    shelves,
    normalizers: List.filled(groups, no_normalizer),
    first_products: products,
    products,
    gains: List.filled(groups, F32(0)),
    tops: List.filled(groups, F32(0)),
  }

  scores.normalize()
  scores
}

inline fn set_half(edit floats: Floats, half: Size, values: Lanes) {
  require half < 2

  for k in 0..lane_count { floats[lane_count * half + k] = F32(values.at[k]) }
}

inline fn Products.set_half(edit self, half: Size, values: ComplexLanes) {
  set_half(edit @re, half, values.re)
  set_half(edit @im, half, values.im)
}

simd fn Scores.normalize(edit self) {
  for shelf in copy @shelves {
    // The small excess stands in for the sine part that a signal of one sample lacks.
    envelope = (1.0 + 1e-6) * (1.0 - shelf.end * shelf.end) / (1.0 - shelf.fall * shelf.fall)
    for step in 0..shelf.grid.count by group_size {
      var normalizer = no_normalizer, gains = no_floats
      for half in 0..2 {
        normalizer.set_half(half, shelf.tones(step + lane_count * half), envelope)
      }

      for k in 0..group_size {
        gains[k] = max(normalizer.cosine[k], normalizer.sine[k]) + normalizer.cross[k].abs()
      }

      group = (shelf.grid.first + step) / group_size
      (@normalizers[group], @gains[group]) = (normalizer, largest(gains))
      @rank(group)
    }
  }
}

inline fn Normalizer.set_half(edit self, half: Size, tones: Listed, envelope: F64) {
  (gap, span) = (ComplexLanes.all(one) - tones.square, ComplexLanes.all(one) - tones.end.squared())
  square = (span * gap.conjugate()).scaled(Lanes.all(0.5) / gap.size_squared())
  inverse = ones / (Lanes.all(envelope / 2.0) + square.re)
  overlap = square.im * inverse
  sine = ones / (Lanes.all(envelope / 2.0) - square.re - overlap * square.im).sqrt()
  set_half(edit @cosine, half, inverse.sqrt())
  set_half(edit @cross, half, -overlap * sine)
  set_half(edit @sine, half, sine)
}

// The largest of numbers that aren't negative.
inline fn largest(floats: Floats) -> F32 {
  var most: u32 = 0
  for k in 0..group_size {
    most = max(most, if floats[k] > 0.0 { floats[k].bits() } else { 0 })
  }

  F32.from_bits(most)
}

inline fn Scores.scores_of(self, group: Size) -> Floats {
  (products, normalizer) = (@products[group], @normalizers[group])
  var scores = no_floats
  for k in 0..group_size {
    first = normalizer.cosine[k] * products.re[k]
    second = normalizer.cross[k] * products.re[k] + normalizer.sine[k] * products.im[k]
    scores[k] = first * first + second * second
  }

  scores
}

inline fn Scores.rank(edit self, group: Size) { @tops[group] = largest(@scores_of(group)) }

// Returns the index of the tone with the best score, and never returns that tone again. Returns
// none if no tone would remove anything.
pub fn Scores.take_best(edit self) -> Size? {
  claim if result is some(index) { index < @count() }

  var best = first_largest(@tops)
  @refresh(best)
  for rival in @rivals(best) {
    if rival.ceiling < @tops[best].sqrt() { break }
    @refresh(rival.group)
    if @tops[rival.group] > @tops[best] { best = rival.group }
  }

  if @tops[best] == 0.0 { return none }
  scores = @scores_of(best)
  var lane: Size = 0
  for k in 1..group_size {
    if scores[k] > scores[lane] or scores[lane].is_nan() { lane = k }
  }

  @normalizers[best].drop(lane)
  @rank(best)
  best * group_size + lane
}

// Gives a tone a score of 0 from now on.
inline fn Normalizer.drop(edit self, lane: Size) {
  (@cosine[lane], @cross[lane], @sine[lane]) = (0.0, 0.0, 0.0)
}

// Drops each tone whose score is too low for a partial that had this amplitude `lead` samples
// before the signal. A partial may lie between the tones, so they're only held to half of it.
pub fn Scores.drop_fainter(edit self, amplitude: F64, lead: Size) {
  for shelf in copy @shelves {
    start = 0.5 * amplitude * @scale * (-shelf.grid.decay * F64(lead)).exp()
    least = start * start / 2.0 * (1.0 - shelf.end * shelf.end) / (1.0 - shelf.fall * shelf.fall)
    for step in 0..shelf.grid.count by group_size {
      group = (shelf.grid.first + step) / group_size
      @refresh(group)
      scores = @scores_of(group)
      for lane in 0..group_size {
        if F64(scores[lane]) < least { @normalizers[group].drop(lane) }
      }

      @rank(group)
    }
  }
}

// A group, and the most that the root of its best score can be.
data Rival { ceiling: F32, group: Size }

// Returns the groups that may beat this one. The likeliest come first, so that they can rule out
// the rest.
fn Scores.rivals(self, leader: Size) -> List<Rival> {
  require leader < @tops.size

  claim result.all(rival => rival.group < @drifts.size)

  var ceilings = List.filled(@tops.size, F32(0)), rivals = List<Rival>()
  @drifts.ceilings(edit ceilings, @tops, @gains)
  root = @tops[leader].sqrt()
  for group, ceiling in ceilings {
    if ceiling > root { rivals.push(Rival { ceiling, group }) }
  }

  rivals.sort_by(rival => -rival.ceiling)
  rivals
}

// The position of the largest of numbers that aren't negative.
simd fn first_largest(numbers: [F32]) -> Size {
  require numbers.size > 0

  claim result < numbers.size

  simd512.enable()
  var most: u32 = 0
  for number in numbers { most = max(most, number.bits()) }

  // If it's none of the others, it's the last.
  last = numbers.size - 1
  numbers[..last].find_where(number => number.bits() == most) else last
}

// Makes a group's products exact, by subtracting every mode from the signal's.
simd fn Scores.refresh(edit self, group: Size) {
  require group < @tops.size

  if @drifts.of(group) == 0.0 { return }
  index = group * group_size
  shelf = @shelves.last_where(each => each.grid.first <= index) else never
  (low, high) = (shelf.tones(index - shelf.grid.first), shelf.tones(index - shelf.grid.first + 8))
  var low_sum = complex_zeros, high_sum = complex_zeros
  for source in @sources {
    (low_inverse, high_inverse) =
      inverses(low.denominator(source.pole), high.denominator(source.pole))
    low_sum = low.numerator(source).mul_add(low_inverse, low_sum)
    high_sum = high.numerator(source).mul_add(high_inverse, high_sum)
  }

  var taken = no_products
  taken.set_half(0, low_sum)
  taken.set_half(1, high_sum)
  first = @first_products[group]
  edit products = @products[group]
  for k in 0..group_size {
    (products.re[k], products.im[k]) = (first.re[k] - taken.re[k], first.im[k] - taken.im[k])
  }

  @drifts.set(group, 0.0)
  @rank(group)
}

// Whether a tone is a peak in what's left of the signal, far above most of its neighbors. A partial
// is, and noise has no such peaks, however loud or long it is.
pub fn Scores.stands_out(
  edit self,
  index: Size,
  neighbors: (Size, Size),
  power: F64 = standout_power,
) -> Bool {
  require index < @count(), neighbors.1 <= @count()

  (start, end) = neighbors
  @refresh(index / group_size)
  (own, lane) = (@products[index / group_size], index % group_size)
  floor = F32(F64(own.re[lane]).hypot(F64(own.im[lane])) / power.sqrt())

  // Each group is only refreshed while the count is still in doubt.
  (first, last) = (start / group_size, (end - 1) / group_size)
  var below = 0
  for group in first..=last { below += @count_below(group, floor, neighbors) }
  for group in first..=last {
    if 2 * below > end - start { break }
    below -= @count_below(group, floor, neighbors)
    @refresh(group)
    below += @count_below(group, floor, neighbors)
  }

  2 * below > end - start
}

// Counts the group's neighbors whose products are below the floor, however far they've drifted.
simd fn Scores.count_below(self, group: Size, floor: F32, neighbors: (Size, Size)) -> Int {
  require group < @tops.size

  claim 0 <= result <= group_size

  (products, room, first) = (@products[group], floor - @drifts.of(group), group * group_size)
  if not (room > 0.0) { return 0 }
  var count = 0
  for k in max(neighbors.0 - first, 0)..min(neighbors.1 - first, group_size) {
    count += Int(products.re[k] * products.re[k] + products.im[k] * products.im[k] < room * room)
  }

  count
}

// Scores the tones against the signal minus these modes, which are those of the last call, changed
// or added to. A refit barely moves most weights, so a change waits until its energy is over
// `slack`.
pub fn Scores.update(edit self, modes: [Mode], slack: F64) {
  require modes.size >= @rows.size

  claim @rows.size == modes.size

  for index, mode in modes {
    invariant index <= @rows.size <= modes.size

    if index == @rows.size {
      row = @row_for(mode.tone)
      @sources.push(Source(zero, row.pole, zero))
      @rows.push(row)
    }

    if @rows[index].distance(mode, @size) > slack { @change(index, mode) }
  }
}

// The energy of the difference from another mode.
fn Row.distance(self, mode: Mode, size: Size) -> F64 {
  if mode.tone == @mode.tone { return @energy(mode.weight - @mode.weight) }
  other = Term(mode, size)
  @energy(@mode.weight)
    + inner_product(other, other, size)
    - 2.0 * inner_product(@term(1.0), other, size)
}

fn Row.energy(self, weight: Complex) -> F64 {
  (@envelope * weight.size_squared() + (@square * weight * weight).re) / 2.0
}

// Returns a tone's row of the table, with nothing subtracted yet.
fn Scores.row_for(self, tone: Tone) -> Row {
  claim result.groups == @drifts.size

  (pole, end) = (tone.pole(), end_of(tone, @size))
  var cells = List<Cell>()
  cells.reserve(near_groups * @shelves.size)
  for shelf in @shelves { tabulate(edit cells, shelf, @drifts.size, tone, pole, end) }
  envelope = sum_of_powers(pole * pole.conjugate(), end * end.conjugate(), @size).re
  square = sum_of_powers(pole * pole, end * end, @size)
  Row {
    mode: Mode { tone, weight: zero },
    pole,
    end,
    envelope,
    square,
    groups: @drifts.size,
    cells,
  }
}

// The first of a grid's groups that are nearest to a tone.
fn first_near(shelf: Shelf, tone: Tone) -> Size {
  claim result <= max(shelf.groups() - near_groups, 0)

  place = tone.angle / pi * F64(shelf.groups()) - F64(near_groups - 1) / 2.0
  place.to_int_clamped(0, max(shelf.groups() - near_groups, 0))
}

// Adds the cells of those groups to a row.
simd fn tabulate(
  edit cells: List<Cell>,
  shelf: Shelf,
  groups: Size,
  tone: Tone,
  pole: Complex,
  end: Complex,
) {
  require shelf.fits(groups), cells.all(cell => cell.group < groups)

  claim cells.all(cell => cell.group < groups)

  (real, imaginary) = (Source(one, pole, end), Source(Complex { re: 0.0, im: 1.0 }, pole, end))
  first = first_near(shelf, tone)
  for near in first..first + min(near_groups, shelf.groups()) {
    (low, high) = (shelf.tones(near * group_size), shelf.tones(near * group_size + lane_count))
    (low_inverse, high_inverse) = inverses(low.denominator(pole), high.denominator(pole))
    group = shelf.first_group() + near
    var cell = Cell { group, real: no_products, imaginary: no_products }
    cell.real.set_half(0, low.numerator(real) * low_inverse)
    cell.real.set_half(1, high.numerator(real) * high_inverse)
    cell.imaginary.set_half(0, low.numerator(imaginary) * low_inverse)
    cell.imaginary.set_half(1, high.numerator(imaginary) * high_inverse)
    cells.push(cell)
  }
}

fn Scores.change(edit self, index: Size, mode: Mode) {
  require index < @rows.size

  claim @rows.size == old @rows.size

  (before, from) = (@rows[index].mode, @rows[index].term(@scale))
  if mode.tone != before.tone {
    @subtract(index, -before.weight)
    @rows[index] = @row_for(mode.tone)
  }

  @subtract(index, mode.weight - @rows[index].mode.weight)
  @rows[index].mode = mode
  to = @rows[index].term(@scale)
  @sources[index] = Source(to.weight, to.pole, to.end)
  for shelf in @shelves {
    (near, was_near) = (first_near(shelf, mode.tone), first_near(shelf, before.tone))
    @drifts.add(shelf, near, from, to)
    if near == was_near { continue }

    // A group that's only in one of the two rows has had half of the change.
    for k in 0..min(near_groups, shelf.groups()) {
      @drifts.set(shelf.first_group() + near + k, F32.infinity())
      @drifts.set(shelf.first_group() + was_near + k, F32.infinity())
    }
  }
}

fn Row.term(self, scale: F64) -> Term {
  Term { pole: @pole, end: @end, weight: @mode.weight * scale }
}

simd fn Scores.subtract(edit self, index: Size, weight: Complex) {
  require index < @rows.size

  (real, imaginary) = (F32(weight.re * @scale), F32(weight.im * @scale))
  for cell in @rows[index].cells {
    edit products = @products[cell.group]
    for k in 0..group_size {
      products.re[k] -= real * cell.real.re[k] + imaginary * cell.imaginary.re[k]
      products.im[k] -= real * cell.real.im[k] + imaginary * cell.imaginary.im[k]
    }

    @tops[cell.group] = largest(@scores_of(cell.group))
  }
}
