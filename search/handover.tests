import random

test "the two parts add up to exactly the leftover, however loud or faint" (seed: Int, rise: u8) {
  var rng = random.new(seed)
  leftover = List.filled_by(300, _ => F32(rng.normal() * F64(10).pow(82.0 * rng.float() - 45.0)))
  var attack = copy leftover
  wash = take_wash(edit attack, rise)
  expect every n in 0..300 { F64(attack[n]) + F64(wash.samples[n]) == F64(leftover[n]) }
}

test "the attack has the first half of the rise, and hands over with no step or corner" {
  var attack = List.filled(600, F32(1))
  wash = take_wash(edit attack, 480).samples
  expect wash[..241].all(x => x == 0.0) and attack[480..].all(x => x == 0.0)
  expect every n in 1..600 { 0.0 <= wash[n] - wash[n - 1] < 0.007 }
  expect every n in 2..600 { (wash[n] - 2.0 * wash[n - 1] + wash[n - 2]).abs() < 1e-4 }
}
