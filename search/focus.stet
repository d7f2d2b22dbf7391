// Guesses a bend by how sharply it brings a sketch's spectrum into focus.
//
// If each sample is moved later by the bend's lead, every partial that follows the bend becomes
// steady, and its energy gathers in one peak. Each lane tries a different bend, or decay.

import math { tau }
import cpu/simd512
import ../sound/complex { Complex }
import ../sound/fft { place_of, transform, twiddles_for }
import ../sound/lanes { Lanes, complex_zeros, lane_count, ones, zeros }
import ../sound/tone { Tone }
import ./sketch { Rows, Sketch }

const period = 1024
const twiddles: List<Complex> = twiddles_for(period)

// A sample that lands between two places is shared by them, which dulls it. Scaling the places by
// this leaves steady samples between two as well, so they have no advantage.
const squeeze = 0.809

// A bend is judged on the first quarter of a second.
const judged_rows = 128

// The plain falls that are tried first, with each depth at each of the times in seconds.
const listed_depths = Lanes { at: [0.0, 0.03, 0.09, 0.25, 0.6, 1.3, 2.8, 6.0] }
const listed_times = [0.012, 0.03, 0.075]

// A plain fall in hertz. `focus` is about how many times as much energy it gathers in the peaks as
// a steady pitch does.
pub data Guess { depth: F64, time: F64, focus: F64 }

// Returns the best depth for each of the listed times, even if a steady pitch is better.
pub fn guess_falls(sketch: Sketch) -> List<Guess> {
  listed_times.map(time => {
    peaks = peaks_under(sketch, listed_depths, Lanes.all(time))
    var best = Guess { depth: 0.0, time, focus: 0.0 }
    for k in 1..lane_count {
      focus = peaks.at[k] / peaks.at[0]
      if focus > best.focus { best = Guess { depth: listed_depths.at[k], time, focus } }
    }

    best
  })
}

// The eight ways to step from a fall. A longer time comes with a smaller depth, since the two
// mostly make up for each other.
const time_steps = Lanes { at: [0.0, 0.0, 1.0, -1.0, 1.0, -1.0, -1.0, 1.0] }
const depth_steps = Lanes { at: [1.0, -1.0, -0.7, 0.7, 0.3, -0.3, 1.7, -1.7] }

// Moves the guess to a better fall near by.
pub fn Guess.refined(self, sketch: Sketch) -> Guess {
  steady = peaks_under(sketch, zeros, ones).at[0]
  var best = self, step = 0.3
  for _ in 0..16 {
    // A steady sound is best served by a fall that is too fast or too slow to be one.
    if step < 0.03 or not 0.006 < best.time < 0.2 { break }
    depths = Lanes.by(k => best.depth * (step * depth_steps.at[k]).exp())
    times = Lanes.by(k => best.time * (step * time_steps.at[k]).exp())
    (peaks, before) = (peaks_under(sketch, depths, times), best.focus)
    for k in 0..lane_count {
      focus = peaks.at[k] / steady
      if focus > best.focus {
        best = Guess { depth: depths.at[k], time: times.at[k], focus }
      }
    }

    if best.focus == before { step /= 2.0 }
  }

  best
}

// The height of the spectrum's highest peaks under each of eight falls. The sound is faded in over
// its opening, which has the click, and then slowly out.
simd fn peaks_under(sketch: Sketch, depths: Lanes, times: Lanes) -> Lanes {
  simd512.enable()
  size = min(sketch.size, judged_rows) * lane_count
  fall = Lanes.by(k => (-1.0 / (times.at[k] * sketch.rate)).exp())
  var placed = List<Placed>(), places = zeros, sharpness = depths
  for n in 0..size {
    window = min(F64(n + 1) / sketch.opening, 1.0) * (1.0 - F64(n) / F64(size)).powi(2)
    sample = sketch.samples[n / lane_count].at[n % lane_count]
    placed.push(Placed { samples: Lanes.all(sample * window), places: places * squeeze })
    (places, sharpness) = (places + sharpness + ones, sharpness * fall)
  }

  var sums = zeros
  for power in spectra_of(placed) { sums += (power * power) * (power * power) }
  sums.sqrt().sqrt()
}

// Returns roughly the tone that best matches some samples, if its phase follows the clock.
pub simd fn strongest_tone(sketch: Sketch, samples: Rows, clock: Rows) -> Tone {
  simd512.enable()

  // These are rings from 1.7 s down to 40 ms.
  decays = Lanes.by(k => 4.0 * F64(1.7).powi(k) / sketch.rate)
  fall = Lanes.by(k => (-decays.at[k]).exp())
  var placed = List<Placed>(), level = ones, energy = zeros
  for row in 0..sketch.size {
    for k in 0..lane_count {
      placed.push(Placed {
        samples: level * samples[row].at[k],
        places: Lanes.all(clock[row].at[k]),
      })

      (energy, level) = (level.mul_add(level, energy), level * fall)
    }
  }

  var best = Tone { decay: decays.at[0], angle: 0.0 }, most = 0.0
  for bin, power in spectra_of(placed) {
    for k, gain in (power / energy).at {
      if gain > most {
        (best, most) = (Tone { decay: decays.at[k], angle: tau * F64(bin) / period }, gain)
      }
    }
  }

  best
}

// One sample of each of eight sounds, and where in its sound each belongs.
data Placed { samples: Lanes, places: Lanes }

// Returns the sounds' power at each bin, up to half the sample rate.
simd fn spectra_of(sounds: [Placed]) -> List<Lanes> {
  simd512.enable()
  var rows = List.filled(period, complex_zeros)
  for placed in sounds {
    whole = Lanes.by(k => placed.places.at[k].floor())
    late = (placed.places - whole) * placed.samples
    for k in 0..lane_count {
      at = whole.at[k].to_int_clamped(0, 1 << 30)
      rows[at % period].re.at[k] += placed.samples.at[k] - late.at[k]
      rows[(at + 1) % period].re.at[k] += late.at[k]
    }
  }

  transform(edit rows, twiddles)
  List.filled_by(period / 2, bin => rows[place_of(bin, period)].size_squared())
}
