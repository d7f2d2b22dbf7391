// Fits the weights of all the chosen tones together, by least squares.
//
// Left alone, least squares will use loud tones that cancel each other for a tiny gain, and any
// edit would then unmask them. So each tone's own energy, times `ridge`, counts as error too. That
// also keeps the equations solvable at 0 Hz, where a tone has no sine part.

import math
import ../sound/complex { Complex, zero }
import ../sound/lanes { ComplexLanes, Lanes, complex_zeros, lane_count }
import ./atoms { Atoms, Weights, most_tones }
import ./factor { Factor, inner_products }
import ./opening { Opening }
import ./products { correlate, energy }
import ./signal { Atom, Signal }

// A sound that the tones have to leave alone. `taken` is their product with its samples when they
// do.
pub data Click { samples: List<F64> = [], taken: F64 = 0.0 }

// The click is what the tones have `left` of the signal's first samples.
pub fn Click.new(signal: [F64], take left: List<F64>) -> Click {
  require left.size <= signal.size

  claim result.samples.size == old left.size

  Click { taken: math.dot(left, signal[..left.size]) - energy(left), samples: left }
}

// Each pass takes a tenth or more of a partial's start out of the click, so this leaves under 1%.
const most_narrowings = 50

// Each tone has two unknowns, which are the parts of its weight. `factor` is the Cholesky factor of
// their products, so a new tone only adds two rows, and the earlier ones stay as they are.
//
// The fit is made for the signal and for the click at once. The real parts of `projected` and
// `solved` are the signal's, and the imaginary parts are the click's.
pub type Refit {
  pub readonly atoms: Atoms,
  pub readonly ridge: F64,
  pub readonly opening: Opening,
  pub readonly click: Click,
  click_products: List<Complex> = [],
  factor: Factor = Factor.new(),
  projected: List<ComplexLanes> = [],  // The products with each unknown, divided by the factor.
  solved: List<ComplexLanes> = [],
}
  where click_products.size == atoms.items.size,
    factor.size == 2 * atoms.items.size,
    projected.size == solved.size,
    solved.size == factor.size.ceil_div(lane_count)

// Starts with no tones, and ignores this share of the signal's opening.
pub fn Refit.new(
  signal: Signal,
  ridge: F64,
  ignored: F64 = 0.0,
  take click: Click = Click {},
) -> Refit {
  claim result.atoms.items.size == 0 and result.click.samples.size == old click.samples.size

  Refit { atoms: Atoms(signal), ridge, opening: Opening { size: signal.opening, ignored }, click }
}

// Returns a fit that holds the same click, for the same tones after they've been tuned again.
pub fn Refit.retuned(self, take atoms: Atoms, ridge: F64, ignored: F64) -> Refit {
  require atoms.items.size == @atoms.items.size

  claim result.atoms.items.size == @atoms.items.size
  claim result.click.samples.size == @click.samples.size

  var click_products = copy @click_products
  for index, atom in atoms.items {
    if atom.tone != @atoms.items[index].tone { click_products[index] = @click.product(atom) }
  }

  factor = Factor.of(atoms.matrix(ridge, ignored), 2 * atoms.items.size)
  opening = Opening { ..@opening, ignored }
  rows = List.filled(factor.size.ceil_div(lane_count), complex_zeros)
  var refit = Refit {
    atoms,
    ridge,
    opening,
    click: copy @click,
    click_products,
    factor,
    projected: rows,
    solved: rows,
  }

  refit.solve(0)
  refit
}

fn Click.product(self, atom: Atom) -> Complex {
  if @samples.is_empty() { zero } else { correlate(@samples, atom.pole()).plain }
}

pub fn Refit.push(edit self, atom: Atom) {
  require @atoms.items.size < most_tones

  claim @atoms.items.size == old @atoms.items.size + 1

  (diagonal, cross) = atom.own_products(@ridge, @opening.ignored)
  @factor.push(@atoms.products(atom, @opening.ignored), diagonal, cross)
  @atoms.push(atom)
  @click_products.push(@click.product(atom))
  resize(edit @projected, @factor)
  resize(edit @solved, @factor)
  @solve(@atoms.items.size - 1)
}

// Takes back the tone that was added last.
pub fn Refit.pop(edit self) {
  require @atoms.items.size > 0

  claim @atoms.items.size == old @atoms.items.size - 1

  @factor.pop()
  @atoms.pop()
  @click_products.truncate(@atoms.items.size)
  resize(edit @projected, @factor)
  resize(edit @solved, @factor)
  @solve(@atoms.items.size)
}

// Gives a vector a row for each of the factor's panels.
fn resize(edit rows: List<ComplexLanes>, factor: Factor) {
  claim rows.size == factor.size.ceil_div(lane_count)

  rows.truncate(factor.size.ceil_div(lane_count))
  rows.grow_to(factor.size.ceil_div(lane_count), complex_zeros)
}

// Leaves this click alone from now on, in place of the last one.
pub fn Refit.hold(edit self, take click: Click) {
  claim @click.samples.size == old click.samples.size

  @click_products = @atoms.items.map(atom => click.product(atom))
  @click = click
  @solve(0)
}

// Solves again, after a change to the tones from this one on.
fn Refit.solve(edit self, changed: Size) {
  require changed <= @atoms.items.size

  first = 2 * changed / lane_count
  @projected[first..].fill(complex_zeros)

  // A weight of 1 gives a tone's cosine, and a weight of i gives its sine, negated.
  for index in first * lane_count / 2..@atoms.items.size {
    (signal, click) =
      (@atoms.items[index].correlation(@opening.ignored).plain, @click_products[index])
    edit row = @projected[2 * index / lane_count]
    row.set(2 * index % lane_count, Complex { re: signal.re, im: click.re })
    row.set(2 * index % lane_count + 1, Complex { re: -signal.im, im: -click.im })
  }

  @factor.divide(edit @projected, first)
  @solved.copy_from(@projected)
  @factor.divide_back(edit @solved)
}

// The click may have in it the start of a partial that was only found later. A fit to the signal
// minus the click can only predict that start from what follows it. So if such a fit leaves less
// than the click, what it leaves is the better click. Tones that fit noise predict nothing.
pub fn Refit.narrow_click(edit self, signal: [F64]) {
  require @click.samples.size <= signal.size

  claim @click.samples.size == old @click.samples.size

  if @click.samples.is_empty() { return }
  for _ in 0..most_narrowings {
    left = @atoms.left_of(signal[..@click.samples.size], @weights_without(1.0))
    if not (energy(left) < energy(@click.samples)) { return }
    @hold(Click(signal, left))
  }
}

// Returns the weights that fit best, and take no more of the click. That's the plain fit to the
// signal minus some share of the click. More than all of it would spoil a partial whose start is
// still in the click.
pub fn Refit.weights(self) -> Weights {
  claim result.is_for(@atoms.items.size)

  @weights_without(@click_share())
}

fn Refit.click_share(self) -> F64 {
  (squares, mixed) = inner_products(@projected)
  excess = mixed - @click.taken
  if excess > 0.0 { min(excess / squares.im, 1.0) } else { 0.0 }
}

// The plain fit to the signal minus this share of the click.
simd fn Refit.weights_without(self, share: F64) -> Weights {
  claim result.is_for(@atoms.items.size)

  var rows = List.filled(@solved.size.ceil_div(2), complex_zeros)
  for at, edit row in rows {
    (low, high) = (@solved[2 * at], @solved.get(2 * at + 1) else complex_zeros)
    row = ComplexLanes.of_pairs(low.re - low.im * share, high.re - high.im * share)
  }

  Weights { rows }
}
