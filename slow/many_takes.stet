// The check of test/loudness.stet, on 400 takes of each drum. Build it optimized.

import ../demo/kit { Drum }
import ../test/loudness { try_take }

fn main() {
  for drum in Drum.all {
    for number in 0..400 {
      for budget in [12, 32, 128] { try_take(drum, u32(number), budget) }
    }
  }

  Console.print("no edit was louder than the README says")
}
