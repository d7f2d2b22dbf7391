// Fits the weights of all the chosen tones together, by least squares.
//
// Left alone, least squares will use loud tones that cancel each other for a tiny gain, and any
// edit would then unmask them. So each tone's own energy, times `ridge`, counts as error too. That
// also keeps the equations solvable at 0 Hz, where a tone has no sine part.

import math
import ./modes as playing { subtract_modes }
import ../sound/complex { Complex, one }
import ../sound/tone { Mode, Tone }
import ./opening { Opening }
import ./products { correlate, end_of, energy, geometric_sums, power_sums }

// A tone, its first samples past the opening and past the end, and the signal's product with it.
data Member { tone: Tone, pole: Complex, late: Complex, end: Complex, product: Complex }

// A sound that the tones have to leave alone. `taken` is their product with its samples when they
// do.
pub data Click { samples: List<F64> = [], taken: F64 = 0.0 }

// The click is what the tones have `left` of the signal's first samples.
pub fn Click.new(signal: [F64], take left: List<F64>) -> Click {
  Click { taken: math.dot(left, signal[..left.size]) - energy(left), samples: left }
}

// Each pass takes a tenth or more of a partial's start out of the click, so this leaves under 1%.
const most_narrowings = 50

// Each tone has two unknowns, which are the parts of its weight. `lower` has the rows of the
// Cholesky factor of their products, and `projected` is the signal's products divided by it. So a
// new tone only adds two rows, and the earlier ones stay as they are.
pub type Refit {
  size: Size,
  pub readonly ridge: F64,
  pub readonly opening: Opening,
  pub readonly click: Click,
  members: List<Member> = [],
  lower: List<List<F64>> = [],
  projected: List<F64> = [],
  projected_click: List<F64> = [],
}

// Starts with no tones, for a signal of `size` samples.
pub fn Refit.new(
  size: Size,
  ridge: F64,
  opening: Opening = Opening {},
  take click: Click = Click {},
) -> Refit {
  Refit { size, ridge, opening, click }
}

// Adds a tone, given the signal's product with it, as `opening.correlate` returns it.
pub fn Refit.push(edit self, tone: Tone, product: Complex) {
  (pole, late, end) = (tone.pole(), end_of(tone, @opening.size), end_of(tone, @size))
  @members.push(Member { tone, pole, late, end, product })

  // A weight of 1 gives the tone's cosine, and a weight of i gives its sine, negated.
  var cosine_row = List<F64>(), sine_row = List<F64>()
  for index, other in @members {
    direct = @sum(pole * other.pole, late * other.late, end * other.end) / 2.0
    var mirror = @sum(
      pole.conjugate() * other.pole,
      late.conjugate() * other.late,
      end.conjugate() * other.end,
    ) / 2.0
    if index == @members.size - 1 { mirror = mirror * (1.0 + @ridge) }
    cosine_row.extend([direct.re + mirror.re, -direct.im - mirror.im])
    sine_row.extend([mirror.im - direct.im, mirror.re - direct.re])
  }

  _ = cosine_row.pop()  // The factor is triangular.
  click_product = correlate(@click.samples, pole).plain
  @push_row(cosine_row, product.re, click_product.re)
  @push_row(sine_row, -product.im, -click_product.im)
}

// The sum of a tone's samples, by the quick formula wherever that's accurate.
fn Refit.sum(self, pole: Complex, late: Complex, end: Complex) -> Complex {
  if (one - pole).size_squared() > 1e-6 {
    geometric_sums(one - pole, end + (one - late) * @opening.ignored, @size).plain
  } else {
    power_sums(pole, @size).plain - power_sums(pole, @opening.size).plain * @opening.ignored
  }
}

fn Refit.push_row(edit self, take products: List<F64>, signal_product: F64, click_product: F64) {
  var row = products
  for at, above in @lower {
    row[at] = (row[at] - math.dot(row[..at], above[..at])) / above[at]
  }

  last = @lower.size
  row[last] = (row[last] - math.dot(row[..last], row[..last])).sqrt()
  @projected.push((signal_product - math.dot(row[..last], @projected)) / row[last])
  @projected_click.push((click_product - math.dot(row[..last], @projected_click)) / row[last])
  @lower.push(row)
}

// Takes back the tone that was added last.
pub fn Refit.pop(edit self) {
  require @members.size > 0

  count = @members.size - 1
  @members.truncate(count)
  @lower.truncate(2 * count)
  @projected.truncate(2 * count)
  @projected_click.truncate(2 * count)
}

// Leaves this click alone from now on, in place of the last one.
pub fn Refit.hold(edit self, take click: Click) {
  var parts = List<F64>()
  for member in @members {
    product = correlate(click.samples, member.pole).plain
    parts.extend([product.re, -product.im])
  }

  for at, row in @lower {
    parts[at] = (parts[at] - math.dot(row[..at], parts[..at])) / row[at]
  }

  @projected_click = parts
  @click = click
}

// The click may have in it the start of a partial that was only found later. A fit to the signal
// minus the click can only predict that start from what follows it. So if such a fit leaves less
// than the click, what it leaves is the better click. Tones that fit noise predict nothing.
pub fn Refit.narrow_click(edit self, signal: [F64]) {
  if @click.samples.is_empty() { return }
  for _ in 0..most_narrowings {
    var left = copy signal[..@click.samples.size]
    subtract_modes(edit left, @modes_without(1.0))
    if not (energy(left) < energy(@click.samples)) { return }
    @hold(Click(signal, left))
  }
}

// Returns the tones with the weights that fit best, and take no more of the click. That's the plain
// fit to the signal minus some share of the click. More than all of it would spoil a partial whose
// start is still in the click.
pub fn Refit.modes(self) -> List<Mode> {
  excess = math.dot(@projected, @projected_click) - @click.taken
  @modes_without(if excess > 0.0 { min(excess / energy(@projected_click), 1.0) } else { 0.0 })
}

// The plain fit to the signal minus this share of the click.
simd fn Refit.modes_without(self, share: F64) -> List<Mode> {
  var parts = List.filled_by(@projected.size, at => @projected[at] - share * @projected_click[at])
  for at, row in reverse @lower {
    solved = parts[at] / row[at]
    parts[at] = solved
    for earlier in 0..at { parts[earlier] -= solved * row[earlier] }
  }

  List.filled_by(@members.size, index => {
    weight = Complex { re: parts[2 * index], im: parts[2 * index + 1] }
    Mode { tone: @members[index].tone, weight }
  })
}
