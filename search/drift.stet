// How far each group's products may be out, for the changes that the table hasn't passed on to it.
//
// A change w to the weight of a tone z moves the product with a tone p by w / 2 (1 - z p), and by
// the same for z's mirror image. That's nearly the same across a far group. So each group adds it
// up for its middle, where one change may cancel another, and adds up a bound on the rest.

import math { pi }
import cpu/simd512
import ../sound/complex { polar }
import ./overlap { Shelf }
import ./products { Term }

// Each list has an item for each group.
pub type Drifts {
  pub readonly size: Size,
  middle_re: List<F32>,  // The pole at its middle.
  middle_im: List<F32>,
  shift_re: List<F32>,  // How far the product with that has moved.
  shift_im: List<F32>,
  spread: List<F32>,  // The most that any of its products has moved besides.
}
  where middle_re.size == size and middle_im.size == size,
    shift_re.size == size and shift_im.size == size and spread.size == size

// How many groups of each grid are near a tone, and are in its row of the table.
pub const near_groups = 3

// A far group's tones are at most this many times closer to a tone than its middle is.
const closer = 1.6

pub fn Drifts.new(shelves: [Shelf], size: Size) -> Drifts {
  require shelves.all(shelf => shelf.fits(size))

  claim result.size == size

  still = List.filled(size, F32(0))
  var middle_re = copy still, middle_im = copy still
  for shelf in shelves {
    turn = polar(1.0, pi / F64(shelf.groups()))
    var middle = polar(shelf.fall, pi / F64(2 * shelf.groups()))
    for group in shelf.first_group()..shelf.first_group() + shelf.groups() {
      (middle_re[group], middle_im[group]) = (F32(middle.re), F32(middle.im))
      middle = middle * turn
    }
  }

  Drifts { size, middle_re, middle_im, shift_re: still, shift_im: still, spread: still }
}

// The most that any of a group's products is out by.
pub inline fn Drifts.of(self, group: Size) -> F32 {
  require group < @size

  drift(@shift_re[group], @shift_im[group], @spread[group])
}

// An octagon around the shift's circle saves a square root.
inline fn drift(shift_re: F32, shift_im: F32, spread: F32) -> F32 {
  (re, im) = (shift_re.abs(), shift_im.abs())
  if re > im { im.mul_add(0.4143, re + spread) } else { re.mul_add(0.4143, im + spread) }
}

pub fn Drifts.set(edit self, group: Size, drift: F32) {
  require group < @size

  (@shift_re[group], @shift_im[group], @spread[group]) = (0.0, 0.0, drift)
}

// Overwrites `ceilings` with the most that the root of each group's best score can be.
pub simd fn Drifts.ceilings(self, edit ceilings: [F32], tops: [F32], gains: [F32]) {
  require ceilings.size == @size, tops.size == @size, gains.size == @size

  simd512.enable()
  (re, im, spread) = (@shift_re[..], @shift_im[..], @spread[..])
  for at, edit ceiling in ceilings {
    ceiling = gains[at].mul_add(drift(re[at], im[at], spread[at]), 1.0001 * tops[at].sqrt())
  }
}

// Counts a mode's change in all of a grid's groups but the near ones, which start at `near`. The
// caller has to deal with any others that were near it before.
pub simd fn Drifts.add(edit self, shelf: Shelf, near: Size, from: Term, to: Term) {
  require shelf.fits(@size), near <= max(shelf.groups() - near_groups, 0)

  simd512.enable()
  (first, count) = (shelf.first_group(), shelf.groups())
  if count <= near_groups { return }
  (re, im) = (@middle_re[first..][..count], @middle_im[first..][..count])
  edit shift_re = @shift_re[first..][..count]
  edit shift_im = @shift_im[first..][..count]
  edit spread = @spread[first..][..count]
  var kept = [(F32(0), F32(0), F32(0)); near_groups]
  for k in 0..near_groups {
    kept[k] = (shift_re[near + k], shift_im[near + k], spread[near + k])
  }

  // With g for the gap at the middle, the rest is within steep / |g|^2 + flat. That covers the way
  // to the group's edge, with a margin for the rounding of F32s, and what retuning adds. The part
  // of the change that's past the signal's end goes as 1 / |g|, which is under (t / |g|^2 + 1 / t)
  // / 2.
  step = to.weight - from.weight
  edge = pi / F64(2 * count)
  slip = closer * closer / 2.0 * (from.weight * (to.pole - from.pole)).size()
    * (1.0 + from.end.size() * shelf.end)
  past = closer / 2.0 * shelf.end * (to.weight * to.end - from.weight * from.end).size()
  t = 2.0 * edge.sqrt()
  (steep, flat) = (F32(closer * step.size() * (edge + 1e-6) + slip + past * t), F32(past / t))

  (a, b, half_re, half_im) =
    (F32(to.pole.re), F32(to.pole.im), F32(step.re / 2.0), F32(step.im / 2.0))
  for at in 0..count {
    (shared_re, shared_im) = (re[at].mul_add(-a, 1.0), im[at] * a)
    (direct_re, direct_im) = (im[at].mul_add(b, shared_re), re[at].mul_add(b, shared_im))
    (mirror_re, mirror_im) = (im[at].mul_add(-b, shared_re), re[at].mul_add(-b, shared_im))
    direct_size = direct_re.mul_add(direct_re, direct_im * direct_im)
    mirror_size = mirror_re.mul_add(mirror_re, mirror_im * mirror_im)
    both = 1.0 / (direct_size * mirror_size)
    (direct, mirror) = (both * mirror_size, both * direct_size)
    shift_re[at] = half_re.mul_add(
      direct_re.mul_add(direct, mirror_re * mirror),
      half_im.mul_add(mirror_im.mul_add(mirror, -(direct_im * direct)), shift_re[at]),
    )

    shift_im[at] = half_re.mul_add(
      direct_im.mul_add(direct, mirror_im * mirror),
      half_im.mul_add(direct_re.mul_add(direct, -(mirror_re * mirror)), shift_im[at]),
    )

    spread[at] = steep.mul_add(mirror, spread[at] + flat)
  }

  // Retuning also depends on the gap to where the tone was.
  if slip > 0.0 {
    (old_a, old_b, slope) = (F32(from.pole.re), F32(from.pole.im), F32(slip))
    for at in 0..count {
      gap_re = im[at].mul_add(-old_b, re[at].mul_add(-old_a, 1.0))
      gap_im = re[at].mul_add(-old_b, im[at] * old_a)
      spread[at] += slope / gap_re.mul_add(gap_re, gap_im * gap_im)
    }
  }

  for k in 0..near_groups {
    (shift_re[near + k], shift_im[near + k], spread[near + k]) = kept[k]
  }
}
