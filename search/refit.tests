import ../sound/plain { are_near, as_recorded, noise, random_modes, samples_of }
import ../sound/tone { Mode, Tone }

fn refit_of(
  samples: [F64],
  modes: [Mode],
  ridge: F64,
  opening: Opening = Opening {},
  click: Click = Click {},
) -> Refit {
  signal = Signal(as_recorded(samples), opening.size)
  var refit = Refit(signal, ridge, opening.ignored, click)
  for mode in modes { refit.push(signal.atom(mode.tone)) }
  refit
}

fn Refit.modes(self) -> List<Mode> {
  weights = @weights()
  List.filled_by(@atoms.items.size, at => Mode {
    tone: @atoms.items[at].tone,
    weight: weights.get(at),
  })
}

// What the refit promises to make as small as it can.
fn cost(signal: [F64], modes: [Mode], ridge: F64, opening: Opening) -> F64 {
  var total = 0.0
  for n, sample in samples_of(modes, signal.size) {
    var error = (signal[n] - sample).powi(2)
    for mode in modes {
      error += ridge * mode.weight.size_squared() * (-2.0 * mode.tone.decay * F64(n)).exp() / 2.0
    }

    total += if n < opening.size { (1.0 - opening.ignored) * error } else { error }
  }

  total
}

test "no nudge to a weight gives a better fit" (seed: Int, size: u8, count: u8) {
  signal = noise(seed, 1 + size % 64)
  opening = Opening { size: signal.size / 3, ignored: each(0.0, 0.9) }
  best = refit_of(signal, random_modes(seed, 1 + count % 10), 0.01, opening).modes()
  for index in 0..best.size {
    for (re, im) in [(1e-4, 0.0), (-1e-4, 0.0), (0.0, 1e-4), (0.0, -1e-4)] {
      var nudged = copy best
      nudged[index].weight += Complex { re, im }
      expect cost(signal, nudged, 0.01, opening) > cost(signal, best, 0.01, opening)
    }
  }
}

test "it separates tones that overlap" {
  modes = [
    Mode { tone: Tone { decay: 0.01, angle: 0.10 }, weight: Complex { re: 1.0, im: -0.5 } },
    Mode { tone: Tone { decay: 0.02, angle: 0.11 }, weight: Complex { re: -0.3, im: 2.0 } },
  ]

  for index, found in refit_of(samples_of(modes, 300), modes, 1e-9).modes() {
    expect are_near(found.weight, modes[index].weight, 1e-6)
  }
}

test "a tone with no sine part gets a sensible weight" {
  mode = Mode {
    tone: Tone { decay: 0.01, angle: each(0.0, math.pi) },
    weight: Complex { re: 2.0, im: 0.0 },
  }

  found = refit_of(samples_of([mode], 100), [mode], 1e-9).modes()
  expect are_near(found[0].weight, mode.weight, 1e-4)
}

test "a fit that is made at once is the one that is made a tone at a time" (seed: Int, count: u8) {
  (samples, modes) = (noise(seed, 90), random_modes(seed, 2 + count % 20))
  (opening, click) = (Opening { size: 30, ignored: each(0.0, 0.9) }, Click(samples, samples[..10]))
  before = refit_of(samples, modes[..1] + modes[..modes.size - 1], 0.5, Opening { size: 30 }, click)
  var expected = refit_of(samples, modes, 0.01, opening, click)
  var found = before.retuned(expected.atoms, 0.01, opening.ignored)
  another = Signal(as_recorded(samples), 30).atom(Tone { decay: 0.01, angle: 1.0 })
  for _ in 0..2 {
    for index, mode in found.modes() {
      expect are_near(mode.weight, expected.weights().get(index), 1e-8)
    }

    found.push(another)
    expected.push(another)
  }
}

test "popping a tone leaves no trace of it" (seed: Int, count: u8) {
  (signal, modes) = (noise(seed, 50), random_modes(seed, 1 + count % 10))
  var refit = refit_of(signal, modes, 0.01)
  refit.pop()
  expect refit == refit_of(signal, modes[..modes.size - 1], 0.01)
}

fn holding(signal: [F64], modes: [Mode], click: Click) -> Refit {
  refit_of(signal, modes, 0.01, click: click)
}

test "a fit takes no more of a click than it may, or than a fit that never heard it" (seed: Int) {
  (signal, modes) = (noise(seed, 50), random_modes(seed, 3))
  (click, plain) = (copy signal[..10], refit_of(signal, modes, 0.01).modes())
  deaf = refit_of(List.filled(10, 0.0) + copy signal[10..], modes, 0.01).modes()
  taken_by_plain = math.dot(click, samples_of(plain, 10))
  allowed = taken_by_plain + each(-100.0, -0.1, 0.1)
  held = holding(signal, modes, Click { samples: click, taken: allowed }).modes()
  expected = min(max(allowed, math.dot(click, samples_of(deaf, 10))), taken_by_plain)
  expect math.dot(click, samples_of(held, 10)).is_near(expected, 1e-6)
  expect (held == plain) == (allowed > taken_by_plain)
}

test "a click can be held after the tones were added" (seed: Int) {
  (signal, modes) = (noise(seed, 50), random_modes(seed, 3))
  click = Click(signal, signal[..10])
  var refit = refit_of(signal, modes, 0.01)
  refit.hold(click)
  expect refit == holding(signal, modes, click)
}

test "narrowing takes a partial's start out of a click, and leaves the rest" {
  partial = Mode { tone: Tone { decay: 0.02, angle: 0.7 }, weight: Complex { re: 3.0, im: 1.0 } }
  stick = noise(1, 20)
  var signal = samples_of([partial], 300)
  for n, sample in stick { signal[n] += sample }
  var refit = holding(signal, [partial], Click(signal, signal[..20]))
  refit.narrow_click(signal)
  expect every n in 0..20 { refit.click.samples[n].is_near(stick[n], 0.15) }
}
