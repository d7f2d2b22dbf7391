import ./drums { drum, plain_fall, rate }

test "taking a bend out of a drum leaves the steady drum, for the partial whose decay is given" {
  bend = plain_fall(each(0.1, 2.5), 0.03)
  steady = drum(none)
  decay = decay_of(drums.partials[0].ring, rate)
  restored = steadied(drum(bend), Warp.of(bend, rate), decay, 0)

  // The filter has nothing to read before the start, and the other partial is a little too loud.
  expect every n in 100..steady.size { (restored[n] - steady[n]).abs() < 0.035 }
}
