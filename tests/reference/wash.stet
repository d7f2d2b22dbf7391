// Plays a wash a sample at a time. It borrows the package's levels and its noise, which have tests
// of their own.

import math { pi }
import ../../sound/band { PerBand, band_count, per_band, span_at }
import ../../sound/hit { Hit }
import ../../sound/levels { Levels }
import ../../sound/noise { Noise, silent }
import ../../sound/wash { seed_of }

const block_size = 32

// One is made for each strike.
pub type Washing {
  samples: List<F32>,
  rise: F64,
  end: F64,        // The hit's, counted from the onset as the rest are.
  last_size: F64,  // The recording's last 20 ms, or half of it.
  levels: Levels,
  noise: Noise,
  age: F64 = 0.0,
  moved_at: F64? = none,
  reached: F64 = 0.0,
  gain: F64 = 1.0,
  noise_levels: PerBand = silent,
  level: F64 = 1.0,      // How far it had faded at the last sample.
  fade_left: F64 = 1.0,  // The samples from that one until it's gone.
  fade_length: F64 = 1.0,
  ahead: Deque<F64> = Deque(),
}

pub fn Washing.new(hit: Hit, ring: F64) -> Washing {
  var samples = copy hit.wash?.samples else []
  while samples.last() == 0.0 { _ = samples.pop() }
  (rise, span) = (hit.wash?.rise else 0, span_at(hit.sample_rate))
  var washing = Washing {
    rise: F64(rise),
    end: hit.end.map(end => F64(max(end - hit.onset, 0))) else F64.infinity(),
    last_size: min((0.02 * F64(hit.sample_rate)).round(), F64(samples.size / 2)),
    levels: Levels(samples, rise, span),
    noise: Noise(span, seed_of(samples)),
    samples,
  }

  if ring != 1.0 and not washing.samples.is_empty() {
    washing.moved_at = 0.0
    (washing.fade_left, washing.fade_length) = (washing.left(ring) + 1.0, washing.last_size + 1.0)
  }

  washing
}

// The samples until the hit ends, or until the recording's levels are used up.
fn Washing.left(self, ring: F64) -> F64 {
  unused = F64(@samples.size) - @reached
  last = min(unused, @last_size)
  used_up = ((unused - last) * ring + last * max(ring, 1.0) + 1e-6).floor()
  min(used_up, (@end * max(ring, 1.0)).floor() - @age)
}

// Turns ring after the onset.
pub fn Washing.turn(edit self, ring: F64) {
  if @moved_at is none and @age < F64(@samples.size) {
    (@moved_at, @reached, @fade_left) = (@age, @age, F64.infinity())
  }

  if @moved_at is none or @fade_left <= 1.0 { return }
  (room, whole) = (@left(ring) + 1.0, @last_size + 1.0)
  fitting = room / @level + 1e-6
  @fade_length = if whole / 4.0 <= fitting < whole { max(fitting.floor(), 1.0) } else { whole }
  @fade_left = max((@level * @fade_length - 1e-6).ceil(), room)
}

pub fn Washing.next(edit self, ring: F64) -> F64 {
  if @moved_at is none {
    @age += 1.0
    return @recorded(@age - 1.0)
  }

  if @ahead.is_empty() { @play_block(ring) }
  @ahead.pop_front() else 0.0
}

fn Washing.recorded(self, age: F64) -> F64 { F64(@samples.get(age.to_int_clamped(0)) else 0.0) }

// The recording's own level, as it runs out.
fn Washing.exit_at(self, age: F64) -> F64 {
  size = F64(@samples.size)
  ((size - age) / max(min(@last_size, size - (@moved_at else 0.0)), 1.0)).clamp(0.0, 1.0)
}

fn Washing.play_block(edit self, ring: F64) {
  for _ in 0..block_size { @reach_next(ring) }
  age = @age + block_size
  (now, wanted) = (@levels.at(age), @levels.at(@reached).falling)
  ratios = List.filled_by(band_count, band => power(wanted, band) / power(now.falling, band))
  gain = min(ratios.min() else 1.0, 1.0).sqrt()

  progress = if age < @rise { max(2.0 * age / @rise - 1.0, 0.0) } else { 1.0 }
  noise_levels = per_band(band => {
    lost = power(now.present, band) * (min(ratios[band], 1.0) - (gain * @exit_at(age)).powi(2))
    longer = power(wanted, band) - power(now.falling, band)
    (max(lost, 0.0) + max(longer, 0.0)).sqrt() * (1.0 - (pi * progress).cos()) / 2.0
  })

  for n, noise in @noise.play(@noise_levels, noise_levels) {
    kept = (@gain + (gain - @gain) * F64(n) / block_size) * @exit_at(@age)
    @fade_left -= 1.0
    @level = (@fade_left / @fade_length).clamp(0.0, @level)
    @ahead.push_back(@level * (kept * @recorded(@age) + noise))
    @age += 1.0
  }

  (@gain, @noise_levels) = (gain, noise_levels)
}

// The recording's last samples go by no faster than they were recorded.
fn Washing.reach_next(edit self, ring: F64) {
  size = F64(@samples.size)
  early = ((size - @last_size - @reached) * ring).clamp(0.0, 1.0)
  @reached = min(@reached + early / ring + (1.0 - early) / max(ring, 1.0), size)
}

fn power(halvings: PerBand, band: Size) -> F64 {
  require band < band_count

  (-halvings[band / 8].at[band % 8]).exp2()
}
