import random
import ./complex { polar }
import ./plain { are_near }

test "a rotation is the cosine and the sine" (seed: Int) {
  var rng = random.new(seed)
  turns = Lanes.by(k => if k < 4 { F64(k) / 4.0 } else { 3.0 * rng.normal() })
  for k in 0..lane_count {
    expect are_near(rotation(turns).lane(k), polar(1.0, tau * turns.at[k]), 2e-13)
    expect cosines(turns).at[k].is_near((tau * turns.at[k]).cos(), 1e-11)
  }
}

test "halving is a power of two" (seed: Int) {
  var rng = random.new(seed)
  halvings = Lanes.by(k => if k < 3 { F64(k) / 2.0 } else { 1000.0 * rng.float().powi(4) })
  for k in 0..lane_count {
    expect (halved(halvings).at[k] * halvings.at[k].exp2()).is_near(1.0, 1e-12)
  }
}

test "each row's sum lands in its own lane" {
  rows = List.filled_by(lane_count, row => Lanes.by(k => F64((row + 1) << k)))
  expect sums_of(rows) == Lanes.by(k => F64(255 * (k + 1)))
}
