// Complex numbers, with the usual operators.

pub data Complex { re: F64, im: F64 }

pub Complex is vector

pub const zero = Complex { re: 0.0, im: 0.0 }
pub const one = Complex { re: 1.0, im: 0.0 }

pub fn polar(radius: F64, angle: F64) -> Complex {
  Complex { re: radius * angle.cos_full_range(), im: radius * angle.sin_full_range() }
}

pub fn Complex.times(self, other: Complex) -> Complex {
  Complex { re: @re * other.re - @im * other.im, im: @re * other.im + @im * other.re }
}

pub fn Complex.conjugate(self) -> Complex { Complex { re: @re, im: -@im } }

pub fn Complex.size(self) -> F64 { @size_squared().sqrt() }

pub fn Complex.size_squared(self) -> F64 { @re * @re + @im * @im }
