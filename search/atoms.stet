// The chosen tones, eight to a row. Their products with another tone are geometric sums, so nothing
// here makes a pass over the signal.

import ../sound/complex { Complex, one }
import ../sound/lanes { ComplexLanes, Lanes, complex_zeros, inverses, lane_count, ones }
import ./products {
  Correlation, PowerSums, geometric_sums, is_narrow, least_span, power_sums, sum_lanes,
}
import ./signal { Atom, Signal }

// A spare lane is all zeros.
data Group {
  pole: ComplexLanes = complex_zeros,
  late: ComplexLanes = complex_zeros,
  end: ComplexLanes = complex_zeros,
}

pub type Atoms {
  pub readonly size: Size,  // The signal's, and its opening's.
  opening: Size,
  pub readonly items: List<Atom> = [],
  groups: List<Group> = [],
}

// A weight for each tone, in the same lanes.
pub data Weights { rows: List<ComplexLanes> = [] }

pub fn Weights.get(self, index: Size) -> Complex {
  @rows[index / lane_count].lane(index % lane_count)
}

// The index may be that of the next tone.
pub fn Weights.set(edit self, index: Size, weight: Complex) {
  @rows.grow_to(index / lane_count + 1, complex_zeros)
  @rows[index / lane_count].set(index % lane_count, weight)
}

pub fn Atoms.new(signal: Signal) -> Atoms { Atoms { size: signal.size, opening: signal.opening } }

pub fn Atoms.push(edit self, atom: Atom) {
  if @items.size % lane_count == 0 { @groups.push(Group {}) }
  @items.push(atom)
  @set(@items.size - 1, atom)
}

pub fn Atoms.set(edit self, index: Size, atom: Atom) {
  @items[index] = atom
  @groups[index / lane_count].set(index % lane_count, atom.pole(), atom.late, atom.end)
}

fn Group.set(edit self, lane: Size, pole: Complex, late: Complex, end: Complex) {
  @pole.set(lane, pole)
  @late.set(lane, late)
  @end.set(lane, end)
}

// The gaps 1 - z p and 1 - conj(z) p, between eight tones and one. The second is the narrow one if
// they're near in pitch.
inline fn gaps(poles: ComplexLanes, pole: Complex) -> (ComplexLanes, ComplexLanes) {
  (re, im) = (Lanes.all(pole.re), Lanes.all(pole.im))
  (shared_re, shared_im) = (poles.re.mul_add(-re, ones), poles.re * -pole.im)
  (
    ComplexLanes { re: poles.im.mul_add(im, shared_re), im: poles.im.mul_add(-re, shared_im) },
    ComplexLanes { re: poles.im.mul_add(-im, shared_re), im: poles.im.mul_add(re, shared_im) },
  )
}

// Whether the quick formulas would lose their digits for one of a group's tones. No gap is much
// less than a decay, so this is only for tones that outlast the signal.
inline fn Atoms.has_narrow_gap(self, group: Group, atom: Atom) -> Bool {
  if atom.tone.decay * F64(@size) >= 2.0 * least_span { return false }
  sizes = gaps(group.pole, atom.pole()).1.size_squared()
  any k in 0..lane_count {
    sizes.at[k] * F64(@size) * F64(@size) < least_span * least_span
  }
}

// The sums of w / gap and w / gap^2. From those, the correlation from sample m on is
// z^m p^m (first, (m - 1) first + second).
data Tail { first: ComplexLanes = complex_zeros, second: ComplexLanes = complex_zeros }

inline fn Tail.add(edit self, terms: Tail, factor: ComplexLanes) {
  (@first, @second) = (terms.first.mul_add(factor, @first), terms.second.mul_add(factor, @second))
}

inline fn Tail.from(self, start: Size, factor: Complex) -> (ComplexLanes, ComplexLanes) {
  timed = @first.scale_add(Lanes.all(F64(start) - 1.0), @second)
  (@first * ComplexLanes.all(factor), timed * ComplexLanes.all(factor))
}

// Returns what correlating the weighted tones' samples with the atom would, with a share of the
// opening ignored.
pub simd fn Atoms.correlate(self, weights: Weights, atom: Atom, ignored: F64) -> Correlation {
  require weights.rows.size == @groups.size

  pole = atom.pole()
  var start = Tail {}, late = Tail {}, end = Tail {}, has_skipped = false
  for at, group in @groups {
    if @has_narrow_gap(group, atom) {
      has_skipped = true
      continue
    }

    (direct_gap, mirror_gap) = gaps(group.pole, pole)
    (direct_inverse, mirror_inverse) = inverses(direct_gap, mirror_gap)
    (direct, mirror) =
      (weights.rows[at] * direct_inverse, weights.rows[at].conjugate() * mirror_inverse)
    directs = Tail { first: direct, second: direct * direct_inverse }
    mirrors = Tail { first: mirror, second: mirror * mirror_inverse }
    start.first += directs.first + mirrors.first
    start.second += directs.second + mirrors.second
    end.add(directs, group.end)
    end.add(mirrors, group.end.conjugate())
    if ignored != 0.0 {
      late.add(directs, group.late)
      late.add(mirrors, group.late.conjugate())
    }
  }

  (late_plain, late_timed) = late.from(@opening, atom.late * ignored)
  (end_plain, end_timed) = end.from(@size, atom.end)
  kept = Lanes.all(1.0 - ignored)
  quick = sum_lanes(
    start.first.scale_add(kept, late_plain - end_plain),
    (start.second - start.first).scale_add(kept, late_timed - end_timed),
  ) / 2.0

  if has_skipped { quick + @correlate_narrow(weights, atom, ignored) } else { quick }
}

// The groups that `correlate` skips, a tone at a time.
fn Atoms.correlate_narrow(self, weights: Weights, atom: Atom, ignored: F64) -> Correlation {
  var total = Correlation {}
  for at, group in @groups {
    if not @has_narrow_gap(group, atom) { continue }
    for index in at * lane_count..min((at + 1) * lane_count, @items.size) {
      half = weights.get(index) / 2.0
      (direct, mirror) = @slow_sums(@items[index], atom, ignored)
      total.plain += half * direct.plain + half.conjugate() * mirror.plain
      total.timed += half * direct.timed + half.conjugate() * mirror.timed
    }
  }

  total
}

// The sums of (z p)^n and (conj(z) p)^n.
fn Atoms.slow_sums(self, other: Atom, atom: Atom, ignored: F64) -> (PowerSums, PowerSums) {
  pole = atom.pole()
  (
    @slow_sum(other.pole() * pole, other.late * atom.late, other.end * atom.end, ignored),
    @slow_sum(
      other.pole().conjugate() * pole,
      other.late.conjugate() * atom.late,
      other.end.conjugate() * atom.end,
      ignored,
    ),
  )
}

fn Atoms.slow_sum(self, pole: Complex, late: Complex, end: Complex, ignored: F64) -> PowerSums {
  if is_narrow(one - pole, @size) {
    power_sums(pole, @size) - power_sums(pole, @opening) * ignored
  } else {
    geometric_sums(one - pole, end, @size) - geometric_sums(one - pole, late, @opening) * ignored
  }
}
