// Plays a hit's wash.

import cpu/simd512
import ./hit { Wash }

pub type WashPlayer {
  samples: List<F32>,
  age: Size,  // The samples that it has played since the onset.
} where age <= samples.size

// Returns a player that is silent until it's struck.
pub fn WashPlayer.new(take wash: Wash) -> WashPlayer {
  WashPlayer { age: wash.samples.size, samples: take wash.samples }
}

pub fn WashPlayer.strike(edit self) { @age = 0 }

pub fn WashPlayer.silence(edit self) { @age = @samples.size }

pub fn WashPlayer.is_playing(self) -> Bool { @age < @samples.size }

// Adds its next samples to `out`, at this level.
pub simd fn WashPlayer.add_to(edit self, edit out: [F64], level: F64) {
  simd512.enable()
  recorded = @samples[@age..].first_items(out.size)
  for n, sample in recorded { out[n] = level.mul_add(F64(sample), out[n]) }
  @age += recorded.size

  // With many voices, the samples have left the cache by the time that they're played.
  for line in 1..=8 { @samples.prefetch(@age + 16 * line) }
}
