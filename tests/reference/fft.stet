// A radix-2 FFT, with the real and imaginary parts in separate lists so that it vectorizes.

import math { pi }

// For each power of two m up to `largest`, item m + j is e^(i pi j / m). So each pass of a
// transform reads a run of them in order.
pub data Twiddles { re: List<F64>, im: List<F64> }

pub fn Twiddles.new(largest: Size) -> Twiddles {
  require largest.is_power_of_two()

  var re = List.filled(2 * largest, 0.0), im = List.filled(2 * largest, 0.0)
  for j in 0..largest {
    angle = pi * F64(j) / F64(largest)
    (re[largest + j], im[largest + j]) = (angle.cos(), angle.sin())
  }

  for at in reverse 1..largest { (re[at], im[at]) = (re[2 * at], im[2 * at]) }

  Twiddles { re, im }
}

// Finds the sum of x[n] e^(2 pi i k n / size) for each k, and leaves it at `place_of(k, size)`.
pub simd fn transform(edit re: [F64], edit im: [F64], twiddles: Twiddles) {
  require re.size == im.size, re.size.is_power_of_two(), re.size <= twiddles.re.size

  var half = re.size / 2
  while half > 0 {
    (turn_re, turn_im) = (twiddles.re[half..2 * half], twiddles.im[half..2 * half])
    var at = 0
    while at < re.size {
      butterflies(edit re[at..at + 2 * half], edit im[at..at + 2 * half], turn_re, turn_im)
      at += 2 * half
    }

    half /= 2
  }
}

inline fn butterflies(edit re: [F64], edit im: [F64], turn_re: [F64], turn_im: [F64]) {
  require re.size == 2 * turn_re.size, im.size == re.size, turn_im.size == turn_re.size

  half = turn_re.size
  for j in 0..half {
    (gap_re, gap_im) = (re[j] - re[half + j], im[j] - im[half + j])
    re[j] += re[half + j]
    im[j] += im[half + j]
    re[half + j] = gap_re * turn_re[j] - gap_im * turn_im[j]
    im[half + j] = gap_re * turn_im[j] + gap_im * turn_re[j]
  }
}

pub fn place_of(k: Size, size: Size) -> Size {
  require size >= 2

  Int(u64(k).reverse_bits() >> (64 - u64(size).trailing_zeros()))
}
