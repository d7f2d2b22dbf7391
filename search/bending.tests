import ./drums { drum, plain_fall, rate }
import ./recording { Recording }
import ./selection { Selection }
import ./leftover

fn bending_of(samples: [F32], ending: Ending? = none, budget: Size = 16) -> Bending? {
  recording = Recording(samples, rate, 40)
  var chosen = Selection(recording, budget), attack = copy samples
  pursuit.pursue(edit chosen, recording, Options {})
  leftover.subtract(edit attack, chosen.resonators(), rate)
  steady = Hit { sample_rate: rate, onset: 0, resonators: chosen.resonators(), attack }
  find_bending(samples, ending, Options {}, steady, chosen.errors)
}

test "a plain fall is found as one term, however slight, and at any budget" {
  depth = each(0.02, 0.3, 2.5)
  found = bending_of(drum(plain_fall(depth, 0.03)), budget: each(1, 16)) else panic("no bend")
  expect found.bend.depths.size == 1 and found.bend.depths[0].is_near(depth, 0.01 * depth)
  expect found.bend.time.is_near(0.03, 3e-4) and found.ending.hit_fade() is none
  expect found.partials.size == 2 and found.partials[0].frequency.is_near(80.0, 0.01)
}

test "a pitch that is steady or rises has no bend" {
  bend: Bend? = each(none, plain_fall(-0.05, 0.03))
  expect bending_of(drum(bend), budget: each(1, 16)) is none
}

test "a fade is measured under the bend, even if the ending had it wrong or missed it" {
  ending = Ending { fade: Fade { end: 1200, length: each(1, 60, 800) }, fitted: 1200 }
  found = bending_of(drum(plain_fall(2.5, 0.06), 300), ending) else panic("no bend")
  expect found.ending.fade == Fade { end: 1200, length: 300 }
}
