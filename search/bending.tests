import random
import ../sound/lanes { Lanes }
import ./drums { analyzed, drum, plain_fall, rate }

fn bending_of(samples: [F32], ending: Ending? = none) -> Bending? {
  (steady, errors) = analyzed(samples)
  find_bending(samples, ending, Options {}, steady, errors)
}

test "a plain fall is found as one term, however slight" {
  depth = each(0.02, 0.3, 2.5)
  found = bending_of(drum(plain_fall(depth, 0.03))) else panic("no bend")
  expect found.bend.depths.size == 1 and found.bend.depths[0].is_near(depth, 0.01 * depth)
  expect found.bend.time.is_near(0.03, 3e-4) and found.ending.hit_fade() is none
  expect found.partials.size == 2 and found.partials[0].frequency.is_near(80.0, 0.01)
}

test "a pitch that is steady or rises has no bend" {
  bend: Bend? = each(none, plain_fall(-0.05, 0.03))
  expect bending_of(drum(bend)) is none
}

test "a fade is measured under the bend, even if the ending had it wrong or missed it" {
  ending = Ending { fade: Fade { end: 1200, length: each(1, 60, 800) }, fitted: 1200 }
  found = bending_of(drum(plain_fall(2.5, 0.06), 300), ending) else panic("no bend")
  expect found.ending.fade == Fade { end: 1200, length: 300 }
}

test "noise has no bend, although one would fit a little of it" (seed: Int) {
  var rng = random.new(seed)
  noise = List.filled_by(400, n => F32(rng.normal() * (-F64(n) / 100.0).exp()))
  expect bending_of(noise) is none
}

test "a fall that starts slowly is followed" {
  bend = Bend { time: 0.05, depths: [6.0, -6.0, 2.0] }
  found = bending_of(drum(bend)) else panic("no bend")
  expect found.partials[0].frequency.is_near(80.0, 0.5)
  for n in 0..1200 by 50 {
    pitches = [bend, found.bend].map(own => Warp.of(own, rate).at(Lanes.all(F64(n))).0.at[0])
    expect pitches[1].is_near(pitches[0], 0.02 * pitches[0])
  }
}
