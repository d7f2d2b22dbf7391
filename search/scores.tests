import ../sound/complex { one }
import ../sound/plain { noise, random_modes, samples_of }

fn dot(a: [F64], b: [F64]) -> F64 { range_sum(a.size, n => a[n] * b[n]) }

fn range_sum(size: Size, term: fn(Size) -> F64) -> F64 { List.filled_by(size, n => term(n)).sum() }

// The energy that the best mix of a tone's cosine and sine removes from a signal.
fn plain_score(signal: [F64], tone: Tone) -> F64 {
  c = samples_of([Mode { tone, weight: one }], signal.size)
  s = samples_of([Mode { tone, weight: Complex { re: 0.0, im: 1.0 } }], signal.size)
  (cc, cs, ss, xc, xs) = (dot(c, c), dot(c, s), dot(s, s), dot(signal, c), dot(signal, s))
  (ss * xc * xc - 2.0 * cs * xc * xs + cc * xs * xs) / (cc * ss - cs * cs)
}

fn Scores.score(self, index: Size) -> F64 {
  group = index / group_size
  F64(score_of(@products[group], @normalizers[group], index % group_size)) / (@scale * @scale)
}

test "the table gives the scores of what is left, as modes are added, refitted and tuned" (
  seed: Int,
) {
  (signal, dictionary) = (noise(seed, 40), Dictionary(40, 0.2, 0.04))
  var scores = Scores(dictionary, signal, dot(signal, signal)), modes = List<Mode>()
  for index, mode in random_modes(seed, 4) {
    if index < 3 { modes.push(mode) } else { modes[1].tone = mode.tone }
    modes[0].weight = modes[0].weight * 0.7
    scores.update(modes, 0.0)
  }

  played = samples_of(modes, signal.size)
  left = List.filled_by(signal.size, n => signal[n] - played[n])
  for index, tone in dictionary.tones {
    expect scores.score(index).is_near(plain_score(left, tone), 1e-4 * dot(left, left))
  }
}

test "small changes wait, and aren't lost" {
  (signal, dictionary) = (noise(1, 40), Dictionary(40, 0.2, 0.04))
  var eager = Scores(dictionary, signal, 1.0), lazy = Scores(dictionary, signal, 1.0)
  tone = Tone { decay: 0.1, angle: 1.0 }
  lazy.update([Mode { tone, weight: one * 0.01 }], 0.1)
  expect lazy.products == eager.products
  lazy.update([Mode { tone, weight: one }], 0.1)
  eager.update([Mode { tone, weight: one }], 0.0)
  expect lazy.products == eager.products
}

test "tones are taken best first, and only once" (seed: Int) {
  (signal, dictionary) = (noise(seed, 40), Dictionary(40, 0.2, 0.04))
  var scores = Scores(dictionary, signal, dot(signal, signal)), taken = List<Size>()
  before = copy scores
  while scores.take_best() is some(index) { taken.push(index) }
  expect taken.sorted() == List.filled_by(dictionary.tones.size, index => index)
  expect taken.map(index => -before.score(index)).is_sorted()
}

test "a partial stands out of noise, and the noise doesn't, however fast it dies away" {
  (dictionary, decay) = (Dictionary(2000, 0.01, 0.002), each(0.0, 0.01))
  level = each(0.0, 2.0)
  partial =
    samples_of([Mode { tone: Tone { decay: 0.004, angle: 1.0 }, weight: one * level }], 2000)
  var signal = noise(each(0..4), 2000)
  for n, edit sample in signal { sample = sample * (-decay * F64(n)).exp() + partial[n] }
  var scores = Scores(dictionary, signal, dot(signal, signal))
  best = scores.take_best() else panic("something scores")
  expect scores.stands_out(best, dictionary.neighbors(dictionary.tones[best])) == (level > 0.0)
}
