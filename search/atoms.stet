// The chosen tones, eight to a row. Their products with another tone are geometric sums, so nothing
// here makes a pass over the signal.

import cpu/simd512
import ../sound/complex { Complex, one, zero }
import ../sound/lanes { ComplexLanes, Lanes, complex_zeros, inverses, lane_count, ones, zeros }
import ../sound/waves { Waves, add_waves, wave_size }
import ./factor { most_rows, start_of }
import ./products {
  Correlation, PowerSums, geometric_sums, is_narrow, least_span, power_sums, sum_lanes,
}
import ./signal { Atom, Signal }

// A spare lane is all zeros.
data Group {
  pole: ComplexLanes = complex_zeros,
  late: ComplexLanes = complex_zeros,
  end: ComplexLanes = complex_zeros,
  turn: ComplexLanes = complex_zeros,
  fall: Lanes = zeros,
}

// Each tone has two rows in a Factor.
pub const most_tones = most_rows / 2

pub type Atoms {
  pub readonly size: Size,  // The signal's, and its opening's.
  opening: Size,
  pub readonly items: List<Atom> = [],
  groups: List<Group> = [],
} where items.size <= most_tones, groups.size == items.size.ceil_div(lane_count)

// A weight for each tone, in the same lanes.
pub data Weights { rows: List<ComplexLanes> = [] }

// Whether it has just the rows that this many tones take.
pub fn Weights.is_for(self, count: Size) -> Bool { @rows.size == count.ceil_div(lane_count) }

pub fn Weights.get(self, index: Size) -> Complex {
  require index / lane_count < @rows.size

  @rows[index / lane_count].lane(index % lane_count)
}

pub fn Weights.first(self, count: Size) -> List<Complex> {
  require @is_for(count)

  claim result.size == count

  List.filled_by(count, at => @get(at))
}

// The index may be that of the next tone.
pub fn Weights.set(edit self, index: Size, weight: Complex) {
  claim @rows.size == max(old @rows.size, index / lane_count + 1)

  @rows.grow_to(index / lane_count + 1, complex_zeros)
  @rows[index / lane_count].set(index % lane_count, weight)
}

pub fn Atoms.new(signal: Signal) -> Atoms {
  claim result.items.size == 0

  Atoms { size: signal.size, opening: signal.opening }
}

pub fn Atoms.push(edit self, atom: Atom) {
  require @items.size < most_tones

  claim @items.size == old @items.size + 1

  if @items.size % lane_count == 0 { @groups.push(Group {}) }
  @items.push(atom)
  @set(@items.size - 1, atom)
}

pub fn Atoms.set(edit self, index: Size, atom: Atom) {
  require index < @items.size

  @items[index] = atom
  @groups[index / lane_count].set(index % lane_count, atom.turn, atom.fall, atom.late, atom.end)
}

pub fn Atoms.pop(edit self) {
  require @items.size > 0

  claim @items.size == old @items.size - 1

  index = @items.size - 1
  @groups[index / lane_count].set(index % lane_count, zero, 0.0, zero, zero)
  @items.truncate(index)
  @groups.truncate(index.ceil_div(lane_count))
}

fn Group.set(edit self, lane: Size, turn: Complex, fall: F64, late: Complex, end: Complex) {
  require lane < lane_count

  @pole.set(lane, turn * fall)
  @late.set(lane, late)
  @end.set(lane, end)
  @turn.set(lane, turn)
  @fall.at[lane] = fall
}

// The sum of the weighted tones' own energies, as if none overlapped.
pub fn Atoms.energy_apart(self, weights: Weights) -> F64 {
  require weights.is_for(@items.size)

  var sum = 0.0
  for index, atom in @items { sum += atom.whole.own.energy(weights.get(index)) }
  sum
}

// Returns what the weighted tones leave of the signal's first samples.
pub simd fn Atoms.left_of(self, samples: [F64], weights: Weights) -> List<F64> {
  require weights.is_for(@items.size)

  claim result.size == samples.size

  var left = List.filled(samples.size.round_up(lane_count), 0.0)
  left[..samples.size].copy_from(samples)
  var waves = List.filled(@groups.size, Waves {})
  for at, group in @groups {
    waves[at] = Waves { level: -ones, phase: weights.rows[at], fall: group.fall, turn: group.turn }
  }

  for at in 0..left.size by wave_size {
    if at > 0 {
      for edit group in waves { group.advance() }
    }

    add_waves(edit left[at..min(at + wave_size, left.size)], waves)
  }

  left.truncate(samples.size)
  left
}

// The gaps 1 - z p and 1 - conj(z) p, between eight tones and one. The second is the narrow one if
// they're near in pitch.
inline fn gaps(poles: ComplexLanes, pole: Complex) -> (ComplexLanes, ComplexLanes) {
  (re, im) = (Lanes.all(pole.re), Lanes.all(pole.im))
  (shared_re, shared_im) = (poles.re.mul_add(-re, ones), poles.re * -pole.im)
  (
    ComplexLanes { re: poles.im.mul_add(im, shared_re), im: poles.im.mul_add(-re, shared_im) },
    ComplexLanes { re: poles.im.mul_add(-im, shared_re), im: poles.im.mul_add(re, shared_im) },
  )
}

// Whether the quick formulas would lose their digits for one of a group's tones. No gap is much
// less than a decay, so this is only for tones that outlast the signal.
inline fn Atoms.has_narrow_gap(self, group: Group, atom: Atom) -> Bool {
  if atom.tone.decay * F64(@size) >= 2.0 * least_span { return false }
  sizes = gaps(group.pole, atom.pole()).1.size_squared()
  any k in 0..lane_count {
    sizes.at[k] * F64(@size) * F64(@size) < least_span * least_span
  }
}

// The sums of w / gap and w / gap^2. From those, the correlation from sample m on is
// z^m p^m (first, (m - 1) first + second).
data Tail { first: ComplexLanes = complex_zeros, second: ComplexLanes = complex_zeros }

inline fn Tail.add(edit self, terms: Tail, factor: ComplexLanes) {
  (@first, @second) = (terms.first.mul_add(factor, @first), terms.second.mul_add(factor, @second))
}

inline fn Tail.from(self, start: Size, factor: Complex) -> (ComplexLanes, ComplexLanes) {
  timed = @first.scale_add(Lanes.all(F64(start) - 1.0), @second)
  (@first * ComplexLanes.all(factor), timed * ComplexLanes.all(factor))
}

// Returns what correlating the weighted tones' samples with the atom would, with a share of the
// opening ignored.
pub simd fn Atoms.correlate(self, weights: Weights, atom: Atom, ignored: F64) -> Correlation {
  require weights.is_for(@items.size)

  pole = atom.pole()
  var start = Tail {}, late = Tail {}, end = Tail {}, has_skipped = false
  for at, group in @groups {
    if @has_narrow_gap(group, atom) {
      has_skipped = true
      continue
    }

    (direct_gap, mirror_gap) = gaps(group.pole, pole)
    (direct_inverse, mirror_inverse) = inverses(direct_gap, mirror_gap)
    (direct, mirror) =
      (weights.rows[at] * direct_inverse, weights.rows[at].conjugate() * mirror_inverse)
    directs = Tail { first: direct, second: direct * direct_inverse }
    mirrors = Tail { first: mirror, second: mirror * mirror_inverse }
    start.first += directs.first + mirrors.first
    start.second += directs.second + mirrors.second
    end.add(directs, group.end)
    end.add(mirrors, group.end.conjugate())
    if ignored != 0.0 {
      late.add(directs, group.late)
      late.add(mirrors, group.late.conjugate())
    }
  }

  (late_plain, late_timed) = late.from(@opening, atom.late * ignored)
  (end_plain, end_timed) = end.from(@size, atom.end)
  kept = Lanes.all(1.0 - ignored)
  quick = sum_lanes(
    start.first.scale_add(kept, late_plain - end_plain),
    (start.second - start.first).scale_add(kept, late_timed - end_timed),
  ) / 2.0

  if has_skipped { quick + @correlate_narrow(weights, atom, ignored) } else { quick }
}

// The groups that `correlate` skips, a tone at a time.
fn Atoms.correlate_narrow(self, weights: Weights, atom: Atom, ignored: F64) -> Correlation {
  require weights.is_for(@items.size)

  var total = Correlation {}
  for at, group in @groups {
    if not @has_narrow_gap(group, atom) { continue }
    for index in at * lane_count..min((at + 1) * lane_count, @items.size) {
      half = weights.get(index) / 2.0
      (direct, mirror) = @slow_sums(@items[index], atom, ignored)
      total.plain += half * direct.plain + half.conjugate() * mirror.plain
      total.timed += half * direct.timed + half.conjugate() * mirror.timed
    }
  }

  total
}

// Returns the atom's products with each tone's two unknowns, which are the parts of its weight.
// They come four tones to a row. The real parts are at a weight of 1, and the imaginary ones at i.
pub simd fn Atoms.products(self, atom: Atom, ignored: F64) -> List<ComplexLanes> {
  claim result.size == (2 * @items.size).ceil_div(lane_count)

  simd512.enable()
  var rows = List.filled(2 * @groups.size, complex_zeros)
  for at in 0..@groups.size {
    (rows[2 * at], rows[2 * at + 1]) = @group_products(at, atom, ignored)
  }

  rows.truncate((2 * @items.size).ceil_div(lane_count))
  rows
}

// Returns the products of all the unknowns with each other, laid out as a Factor is.
pub simd fn Atoms.matrix(self, ridge: F64, ignored: F64) -> List<Lanes> {
  claim result.size == start_of((2 * @items.size).ceil_div(lane_count))

  simd512.enable()
  var columns = List.filled(start_of(2 * @groups.size), zeros)
  for at in 0..@groups.size {
    (low_start, high_start) = (start_of(2 * at), start_of(2 * at + 1))
    for index, atom in @items.first_items((at + 1) * lane_count) {
      (low, high) = @group_products(at, atom, ignored)
      (columns[high_start + 2 * index], columns[high_start + 2 * index + 1]) = (high.re, high.im)
      if low_start + 2 * index < high_start {
        (columns[low_start + 2 * index], columns[low_start + 2 * index + 1]) = (low.re, low.im)
      }
    }
  }

  for index, atom in @items {
    (diagonal, cross) = atom.own_products(ridge, ignored)
    (at, lane) = (start_of(2 * index / lane_count) + 2 * index, 2 * index % lane_count)
    (columns[at].at[lane], columns[at].at[lane + 1]) = (diagonal.re, cross)
    columns[at + 1].at[lane + 1] = diagonal.im
  }

  columns.truncate(start_of((2 * @items.size).ceil_div(lane_count)))
  columns
}

inline fn Atoms.group_products(
  self,
  at: Size,
  atom: Atom,
  ignored: F64,
) -> (ComplexLanes, ComplexLanes) {
  group = @groups[at]
  (direct, mirror) = if @has_narrow_gap(group, atom) {
    @narrow_halves(at, atom, ignored)
  } else {
    group.halves(atom, ignored)
  }

  cosine = ComplexLanes { re: direct.re + mirror.re, im: mirror.im - direct.im }.interleaved()
  sine = ComplexLanes { re: -direct.im - mirror.im, im: mirror.re - direct.re }.interleaved()
  (ComplexLanes { re: cosine.0, im: sine.0 }, ComplexLanes { re: cosine.1, im: sine.1 })
}

// Half the sums of (z p)^n and of (conj(z) p)^n.
inline fn Group.halves(self, atom: Atom, ignored: F64) -> (ComplexLanes, ComplexLanes) {
  (direct_gap, mirror_gap) = gaps(@pole, atom.pole())
  (direct_inverse, mirror_inverse) = inverses(direct_gap, mirror_gap)
  (kept, end) = (ComplexLanes.all(one * (0.5 - 0.5 * ignored)), ComplexLanes.all(atom.end * -0.5))
  var direct = @end.mul_add(end, kept), mirror = @end.conjugate().mul_add(end, kept)
  if ignored != 0.0 {
    late = ComplexLanes.all(atom.late * (0.5 * ignored))
    (direct, mirror) = (@late.mul_add(late, direct), @late.conjugate().mul_add(late, mirror))
  }

  (direct * direct_inverse, mirror * mirror_inverse)
}

fn Atoms.narrow_halves(self, at: Size, atom: Atom, ignored: F64) -> (ComplexLanes, ComplexLanes) {
  require at < @groups.size

  var directs = complex_zeros, mirrors = complex_zeros
  for lane, other in @items[at * lane_count..].first_items(lane_count) {
    (direct, mirror) = @slow_sums(other, atom, ignored)
    directs.set(lane, direct.plain / 2.0)
    mirrors.set(lane, mirror.plain / 2.0)
  }

  (directs, mirrors)
}

// The sums of (z p)^n and (conj(z) p)^n.
fn Atoms.slow_sums(self, other: Atom, atom: Atom, ignored: F64) -> (PowerSums, PowerSums) {
  pole = atom.pole()
  (
    @slow_sum(other.pole() * pole, other.late * atom.late, other.end * atom.end, ignored),
    @slow_sum(
      other.pole().conjugate() * pole,
      other.late.conjugate() * atom.late,
      other.end.conjugate() * atom.end,
      ignored,
    ),
  )
}

fn Atoms.slow_sum(self, pole: Complex, late: Complex, end: Complex, ignored: F64) -> PowerSums {
  if is_narrow(one - pole, @size) {
    power_sums(pole, @size) - power_sums(pole, @opening) * ignored
  } else {
    geometric_sums(one - pole, end, @size) - geometric_sums(one - pole, late, @opening) * ignored
  }
}
