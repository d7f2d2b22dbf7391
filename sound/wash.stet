// Plays a hit's wash, at any ring.
//
// Ring sets how fast the wash moves through the levels that it was recorded with. The recording
// itself always plays at its own speed, and is never turned up, since its hiss would come up too.
// It's turned down as far as any band needs, and fresh noise makes up what each band then lacks.
// So a turn has nothing to switch over to, and a ring near 1 sounds nearly like the recording.

import cpu/simd512
import ./band { PerBand, span_at }
import ./bank { block_size }
import ./fade { Fade, fade_time }
import ./hit { SampleRate, Wash, risen, samples_in }
import ./lanes { Lanes, halved }
import ./levels { Levels }
import ./noise { Block, Noise, silent }

// Ages are samples since the onset.
pub type WashPlayer {
  samples: List<F32>,  // Without any zeros at the end.
  rise: Size,
  end: Size?,  // The hit's, as an age.
  fade_size: Size,
  ring: F64,
  filler: Filler?,
  age: Size,             // Once ring has been moved, this is the age after the block.
  moved: Moved? = none,  // It's none for as long as the wash is just as it was recorded.
} where fade_size <= 1 << 32

// What a ring other than 1 needs.
data Filler { levels: Levels, noise: Noise }

// A wash whose ring has been moved is played a block ahead.
data Moved {
  reached: F64,  // The age whose recorded level it has got to.
  exit: Fade,    // The recording gives way to noise under this, before it runs out.
  fade: Fade,
  mix: Mix = Mix { recording: 1.0, noise: silent },
  block: Block = [0.0; block_size],
  unplayed: Size = 0,  // How many of the block's last samples are still to come.
} where unplayed <= block_size

// The recording's gain, and the noise's RMS levels.
data Mix { recording: F64, noise: PerBand }

// Returns a player that is silent until it's struck. If its ring is 1 and `is_fixed` says that it
// will stay so, the wash needn't be measured.
pub fn WashPlayer.new(
  take wash: Wash,
  rate: SampleRate,
  end: Size?,
  ring: F64,
  is_fixed: Bool,
) -> WashPlayer {
  var samples = take wash.samples
  samples.truncate(sounding(samples).size)
  (rise, span) = (wash.rise, span_at(rate))
  filler = if samples.is_empty() or (is_fixed and ring == 1.0) {
    none
  } else {
    some(Filler { levels: Levels(samples, rise, span), noise: Noise(span, seed_of(samples)) })
  }

  fade_size = min(samples_in(fade_time, rate), samples.size / 2)
  WashPlayer { rise, end, fade_size, ring, filler, age: samples.size, samples }
}

// Returns the samples up to the last that isn't zero.
pub fn sounding(samples: [F32]) -> [F32] {
  samples[..samples.find_last_where(x => x != 0.0).map(last => last + 1) else 0]
}

// Each recording gets its own noise, so that the two channels of one don't merge as they ring on.
// Only signs count, since neither a wash's level nor its rounding should change that.
pub fn seed_of(samples: [F32]) -> u64 {
  var seed = u64(0)
  for at in 0..64 {
    seed = seed <<% 1 | u64(Int(samples.get(samples.size / 128 * (64 - at)) is some(x) and x < 0.0))
  }

  seed
}

pub fn WashPlayer.strike(edit self) {
  (@age, @moved) = (0, none)
  if edit @filler is some(filler) { filler.noise.restart() }
  if @ring != 1.0 and not @samples.is_empty() { @moved = @first_move(@last_fade(0.0)) }
}

pub fn WashPlayer.silence(edit self) { (@age, @moved) = (@samples.size, none) }

pub fn WashPlayer.is_playing(self) -> Bool {
  if @moved is some(moved) {
    moved.unplayed > 0 or @age < moved.fade.end
  } else {
    @age < @samples.size
  }
}

// Takes effect from the next block. A wash that is over isn't revived, even if it had no time to
// play at all, so this has to be told whether the onset has gone by.
pub fn WashPlayer.set_ring(edit self, ring: F64, has_begun: Bool) {
  if ring == @ring { return }
  @ring = ring
  if @age == 0 {
    if not has_begun { @strike() }
    return
  }

  if @moved is none and @is_playing() { @moved = @first_move(Fade { end: @samples.size }) }

  goal = @last_fade(@moved?.reached else return)
  if edit @moved is some(moved) and @age < moved.fade.end {
    moved.fade = moved.fade.hurried(@age - 1, goal)
  }
}

fn WashPlayer.first_move(self, fade: Fade) -> Moved {
  exit = Fade { end: @samples.size, length: max(min(@fade_size, @samples.size - @age), 1) }
  Moved { reached: F64(@age), exit, fade }
}

// A short ring doesn't hurry through the recording's last samples, so that there's time to fade
// out, and so that a gate there doesn't become a click. Returns the age that they start at, and the
// samples until they're reached.
fn WashPlayer.last_stretch(self, reached: F64) -> (F64, F64) {
  start = max(F64(@samples.size - @fade_size), reached)
  (start, (start - reached) * @ring)
}

// Returns the age whose level is reached after one more block.
fn WashPlayer.next_reached(self, reached: F64) -> F64 {
  (start, wait) = @last_stretch(reached)
  if wait > block_size { return reached + block_size / @ring }
  min(start + (block_size - wait) / max(@ring, 1.0), F64(@samples.size))
}

// The fade that ends with the hit, or sooner if the recording's levels will have been used up.
fn WashPlayer.last_fade(self, reached: F64) -> Fade {
  ((start, wait), stretch) = (@last_stretch(reached), max(@ring, 1.0))

  // The margin is for a sum that should be whole.
  var end = (F64(@age) + wait + (F64(@samples.size) - start) * stretch + 1e-6).floor()
  if @end is some(given) { end = min(end, (F64(given) * stretch).floor()) }
  Fade { end: end.to_int_clamped(0, Size.largest()), length: @fade_size + 1 }
}

// Adds its next samples to `out`, at this level.
pub simd fn WashPlayer.add_to(edit self, edit out: [F64], level: F64) {
  simd512.enable()
  if @moved is none {
    recorded = @samples[min(@age, @samples.size)..].first_items(out.size)
    for n, sample in recorded { out[n] = level.mul_add(F64(sample), out[n]) }
    @age += recorded.size
  } else {
    @add_blocks(edit out, level)
  }

  // With many voices, the samples have left the cache by the time that they're played.
  for line in 1..=8 { @samples.prefetch(@age + 16 * line) }
}

inline fn WashPlayer.add_blocks(edit self, edit out: [F64], level: F64) {
  var done: Size = 0
  while done < out.size {
    decreases out.size - done

    if @moved?.unplayed == 0 { @play_block() }
    edit moved = @moved else return
    ready = moved.block[block_size - moved.unplayed..].first_items(out.size - done)
    count = ready.size
    if count == 0 { return }
    for n, sample in ready { out[done + n] = level.mul_add(sample, out[done + n]) }
    (done, moved.unplayed) = (done + count, moved.unplayed - count)
  }
}

simd fn WashPlayer.play_block(edit self) {
  simd512.enable()
  (age, reached) = (@age, @next_reached(@moved?.reached else return))
  edit moved = @moved else return
  edit filler = @filler else return
  if age >= moved.fade.end { return }

  next = min(age + block_size, Size.largest())
  mix = mix_at(filler.levels, next, reached, moved.exit.level_at(next), risen(next, @rise))
  moved.block = filler.noise.play(moved.mix.noise, mix.noise)

  var recorded = [0.0; block_size]
  step = (mix.recording - moved.mix.recording) / block_size
  for n, sample in @samples[min(age, @samples.size)..].first_items(block_size) {
    recorded[n] = F64(sample) * step.mul_add(F64(n), moved.mix.recording)
  }

  moved.exit.apply(edit recorded, age)
  for n, sample in recorded { moved.block[n] += sample }
  moved.fade.apply(edit moved.block, age)
  (moved.reached, moved.mix, moved.unplayed) = (reached, mix, block_size)
  @age = next
}

// Returns the mix that gives each band, at this age, the level that it had at the age that's been
// reached. `exit` and `rise` are the levels of the two fades that only the recording has.
inline fn mix_at(levels: Levels, age: Size, reached: F64, exit: F64, rise: F64) -> Mix {
  (now, wanted) = (levels.at(F64(age)), levels.at(reached).falling)
  var shares = silent, extra = silent, least = 1.0
  for side in 0..2 {
    (power, wanted_power) = (halved(now.falling[side]), halved(wanted[side]))
    shares[side] = (wanted_power / power).at_most(1.0)
    extra[side] = -(power - wanted_power).at_most(0.0)
    for share in shares[side].at { least = min(least, share) }
  }

  // Noise only stands in for sound that is there, and not for the dip before an echo.
  var noise = silent
  for side in 0..2 {
    lost = shares[side] - Lanes.all(least * exit * exit)
    noise[side] = halved(now.present[side]).mul_add(lost, extra[side]).sqrt() * rise
  }

  Mix { recording: least.sqrt(), noise }
}
