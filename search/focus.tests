import ../sound/warp { Warp }
import ./drums { drum, plain_fall, rate }
import ./pursuit { Options }
import ./sketch { blank, positions_of }

// How far the pitch falls from the end of the opening until t seconds.
fn interval(depth: F64, time: F64, t: F64) -> F64 {
  (1.0 + depth * (-0.01 / time).exp()) / (1.0 + depth * (-t / time).exp())
}

// A deep, slow fall can pass for a shallower, faster one, so this compares what they do.
test "a guess has the pitch falling by about the right interval" {
  (depth, time) = (each(0.5, 1.0, 2.5), each(0.02, 0.04))
  sketch = Sketch(drum(plain_fall(depth, time)), rate, Options {})
  guesses = guess_falls(sketch).map(rough => rough.refined(sketch))
  guess = guesses.max_by(refined => refined.focus) else never
  expect guess.focus > 1.2
  for t in [0.03, 0.06, 0.1] {
    expect (interval(guess.depth, guess.time, t) / interval(depth, time, t)).is_near(1.0, 0.2)
  }
}

test "no fall brings a steady drum into much better focus" {
  expect guess_falls(Sketch(drum(none), rate, Options {})).all(guess => guess.focus < 1.05)
}

test "under the right bend, the strongest tone is the loudest partial" {
  bend = plain_fall(2.5, 0.03)
  (sketch, warp) = (Sketch(drum(bend), rate, Options {}), Warp.of(bend, rate))
  var clock = blank
  for row, edit times in clock { times = positions_of(row) + warp.at(positions_of(row)).1 }
  expect (strongest_tone(sketch, sketch.samples, clock).angle * rate / tau).is_near(80.0, 2.0)
}
