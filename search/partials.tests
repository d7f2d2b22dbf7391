import ../sound/hit { Bend, decay_of }
import ./drums { drum, plain_fall, rate }
import ./pursuit { Options }

fn start(sketch: Sketch, bend: Bend, fade: F64 = 1.0) -> Fit {
  Fit(sketch, Warp.of(bend, rate), fade).with_partial(sketch).settled(sketch, 12)
}

fn expect_exact(fit: Fit) {
  expect fit.error < 1e-6 and fit.partials.size == 2
  for index, truth in drums.partials {
    found = fit.partials[index]
    expect (found.angle * rate / tau).is_near(truth.frequency, 0.01)
    expect (found.decay / decay_of(truth.ring, rate)).is_near(1.0, 1e-3)
    expect found.amplitude.is_near(truth.amplitude, 1e-3)
  }
}

test "from near by, a fit settles on the partials, their bend and their fade" {
  sketch = Sketch(drum(plain_fall(1.0, 0.03), 200), rate, Options {})
  fit = start(sketch, plain_fall(1.1, 0.028), 150.0).with_partial(sketch).settled(sketch, 12)
  expect_exact(fit)
  expect fit.fade.is_near(200.0, 0.1) and fit.warp.time.is_near(120.0, 0.1)
}

test "tracking finds a bend that is many turns from the guess" {
  sketch = Sketch(drum(Bend { time: 0.05, depths: [6.0, -6.0, 2.0] }), rate, Options {})
  var fit = start(sketch, plain_fall(2.6, 0.06))
  stepped = fit.with_term().with_term().settled(sketch, 12)
  expect stepped.with_partial(sketch).settled(sketch, 12).error > 1.0

  // It only hears the partial while that seems to ring, so steps have to mend its decay in between.
  for _ in 0..3 {
    fit = fit.tracked(sketch, fit.warp.time, 3).settled(sketch, 4)
  }

  expect_exact(fit.settled(sketch, 12).with_partial(sketch).settled(sketch, 40))
}

test "a click counts for less once the fit is reweighed" {
  var samples = drum(plain_fall(1.0, 0.03))
  samples[20] += 1.0
  sketch = Sketch(samples, rate, Options {})
  var fit = start(sketch, plain_fall(1.0, 0.03)).with_partial(sketch).settled(sketch, 12)
  expect fit.error > 0.9
  for _ in 0..3 { fit = fit.reweighed(sketch).settled(sketch, 12) }
  expect_exact(fit)
}
