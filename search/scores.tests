import random
import ../sound/complex { polar }
import ../sound/plain { as_recorded, noise, random_modes, samples_of }

fn dot(a: [F64], b: [F64]) -> F64 { range_sum(a.size, n => a[n] * b[n]) }

fn range_sum(size: Size, term: fn(Size) -> F64) -> F64 { List.filled_by(size, n => term(n)).sum() }

// The energy that the best mix of a tone's cosine and sine removes from a signal.
fn plain_score(signal: [F64], tone: Tone) -> F64 {
  c = samples_of([Mode { tone, weight: one }], signal.size)
  s = samples_of([Mode { tone, weight: Complex { re: 0.0, im: 1.0 } }], signal.size)
  (cc, cs, ss, xc, xs) = (dot(c, c), dot(c, s), dot(s, s), dot(signal, c), dot(signal, s))
  (ss * xc * xc - 2.0 * cs * xc * xs + cc * xs * xs) / (cc * ss - cs * cs)
}

fn Scores.score(self, index: Size) -> F64 {
  F64(@scores_of(index / group_size)[index % group_size]) / (@scale * @scale)
}

test "the table gives the scores of what is left, as modes are added, refitted and tuned" (
  seed: Int,
) {
  (signal, dictionary) = (noise(seed, 40), Dictionary(40, 0.2, 0.04))
  var scores = Scores(dictionary, as_recorded(signal), dot(signal, signal)), modes = List<Mode>()
  for index, mode in random_modes(seed, 4) {
    if index < 3 { modes.push(mode) } else { modes[1].tone = mode.tone }
    modes[0].weight = modes[0].weight * 0.7
    scores.update(modes, 0.0)
  }

  played = samples_of(modes, signal.size)
  left = List.filled_by(signal.size, n => signal[n] - played[n])
  for index in 0..dictionary.size {
    scores.refresh(index / group_size)
    expect scores.score(index)
      .is_near(plain_score(left, dictionary.tone(index)), 1e-4 * dot(left, left))
  }
}

test "no product is out by more than its drift, so the best tone and its standing are exact" (
  seed: Int,
) {
  var rng = random.new(seed), modes = List<Mode>()
  size = 1 + rng.below(400)
  (signal, dictionary) = (noise(seed, size), Dictionary(size, 0.1, 0.01))
  var scores = Scores(dictionary, as_recorded(signal), dot(signal, signal))
  for mode in random_modes(seed, 6) {
    modes.push(Mode { ..mode, weight: mode.weight * rng.float().powi(3) })
    edit moved = modes[rng.below(modes.size)]
    moved.weight = moved.weight * polar(1.0, 0.3 * rng.normal() * F64(rng.below(2)))
    moved.tone.decay *= 1.0 + rng.float() * F64(rng.below(2))
    moved.tone.angle = (moved.tone.angle + 0.3 * rng.normal() * rng.float().powi(6)).clamp(0.0, pi)
    scores.update(modes, 0.0)

    var exact = copy scores
    for group, found in scores.products {
      exact.drifts.set(group, 1.0)
      exact.refresh(group)
      truth = exact.products[group]
      for k in 0..group_size {
        expect (found.re[k] - truth.re[k]).hypot(found.im[k] - truth.im[k])
          <= scores.drifts.of(group) + 1e-4
      }
    }

    before = copy exact
    best = scores.take_best() else panic("something scores")
    truest = exact.take_best() else panic("something scores")
    expect before.score(best) >= 0.9999 * before.score(truest)
    neighbors = dictionary.neighbors(best)
    expect scores.stands_out(best, neighbors) == exact.stands_out(best, neighbors)
  }
}

test "small changes wait, and aren't lost" {
  (signal, dictionary) = (noise(1, 40), Dictionary(40, 0.2, 0.04))
  var eager = Scores(dictionary, as_recorded(signal), 1.0)
  var lazy = Scores(dictionary, as_recorded(signal), 1.0)
  tone = Tone { decay: 0.1, angle: 1.0 }
  lazy.update([Mode { tone, weight: one * 0.01 }], 0.1)
  expect lazy.products == eager.products
  lazy.update([Mode { tone, weight: one }], 0.1)
  eager.update([Mode { tone, weight: one }], 0.0)
  expect lazy.products == eager.products
}

test "tones are taken best first, and only once" (seed: Int) {
  (signal, dictionary) = (noise(seed, 40), Dictionary(40, 0.2, 0.04))
  var scores = Scores(dictionary, as_recorded(signal), dot(signal, signal)), taken = List<Size>()
  before = copy scores
  while scores.take_best() is some(index) { taken.push(index) }
  expect taken.sorted() == List.filled_by(dictionary.size, index => index)
  expect taken.map(index => -before.score(index)).is_sorted()
}

test "a partial stands out of noise, and the noise doesn't, however fast it dies away" {
  (dictionary, decay) = (Dictionary(2000, 0.01, 0.002), each(0.0, 0.01))
  level = each(0.0, 2.0)
  partial =
    samples_of([Mode { tone: Tone { decay: 0.004, angle: 1.0 }, weight: one * level }], 2000)
  var signal = noise(each(0..4), 2000)
  for n, edit sample in signal { sample = sample * (-decay * F64(n)).exp() + partial[n] }
  var scores = Scores(dictionary, as_recorded(signal), dot(signal, signal))
  best = scores.take_best() else panic("something scores")
  expect scores.stands_out(best, dictionary.neighbors(best)) == (level > 0.0)
}

test "a partial keeps a tone near it, unless it's far under the amplitude that's asked for" (
  seed: Int,
) {
  var rng = random.new(seed)
  tone = Tone { decay: 0.01 + 0.09 * rng.float(), angle: 0.5 + 2.0 * rng.float() }
  signal = samples_of([Mode { tone, weight: polar(1.0, 6.0 * rng.float()) }], 400)[10..]
  dictionary = Dictionary(signal.size, 0.1, 0.01)
  var scores = Scores(dictionary, as_recorded(signal), dot(signal, signal))
  scores.drop_fainter(1.0, 10)
  best = scores.take_best() else panic("a loud partial was dropped")

  // A partial midway between two tones may get either, and they're at most two decays apart.
  near = dictionary.tone(best)
  expect near.angle.is_near(tone.angle, 2.0 * near.decay)
  scores.drop_fainter(12.0, 10)
  expect scores.take_best() is none
}
