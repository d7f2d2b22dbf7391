// The Kaiser-Bessel kernel, a bell that is 16 steps wide and whose spectrum is nearly as narrow.
// Any slow enough tone is a sum of copies of it, one at each step, to ten digits or more.

pub const kernel_size = 16

// The bell is I0(sharpness * sqrt(1 - (x / 8)^2)). A sharper one passes a wider band.
pub data Kernel { sharpness: F64 }

const bessel_terms = 64

// Returns the first n terms of the kernel's Taylor series at x, from -8 to 8.
pub fn Kernel.series<n>(self, x: F64) -> [F64; n] {
  require n > 0

  // I0's own series is in powers of this quadratic.
  scale = @sharpness * @sharpness / 4.0 / 64.0
  (constant, linear, square) = (scale * (64.0 - x * x), -2.0 * scale * x, -scale)
  var sum = [0.0; n]
  for k in reverse 1..=bessel_terms {
    for power in reverse 0..n {
      var term = constant * sum[power]
      if power >= 1 { term += linear * sum[power - 1] }
      if power >= 2 { term += square * sum[power - 2] }
      sum[power] = term / F64(k * k)
    }

    sum[0] += 1.0
  }

  sum
}

// The kernel's spectrum, at an angle for each step that is within its band.
pub fn Kernel.spectrum(self, angle: F64) -> F64 {
  root = (@sharpness * @sharpness - 64.0 * angle * angle).sqrt()
  16.0 * root.sinh() / root
}
