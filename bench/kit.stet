// A made-up kit of 48 different hits, each with a stick's click and a faint hiss.

import math { tau }
import random

pub const rate = 48_000
pub const kit_size = 48

type Kind = kick | tom | snare | hi_hat | cymbal

pub data Recording { samples: List<F32>, budget: Size }

// A hard strike starts a partial `bend` too sharp, and it settles over about 30 ms.
data Partial { frequency: F64, ring: F64, level: F64, phase: F64, bend: F64 }

// Every third hit is metal.
fn kind_of(number: Size) -> Kind {
  if number % 3 == 2 {
    return if number % 2 == 0 { :hi_hat } else { :cymbal }
  }

  [Kind.kick, Kind.tom, Kind.snare][(number - number / 3) % 3]
}

fn between(edit rng: random.Rng, low: F64, high: F64) -> F64 { low + (high - low) * rng.float() }

// Returns one of the kit's hits, with a peak of 0.8, after 5 ms of hiss.
pub fn record(number: Size) -> Recording {
  var rng = random.new(number)
  kind = kind_of(number)
  is_metal = kind is :hi_hat | :cymbal
  seconds = match kind {
    :hi_hat => between(edit rng, 1.0, 2.5)
    :cymbal => between(edit rng, 2.5, 4.0)
    else => between(edit rng, 0.5, 1.5)
  }

  var sound = List.filled((seconds * rate).to_int_clamped(0), 0.0)
  for edit sample in sound { sample = 1e-4 * rng.normal() }

  edit struck = sound[rate / 200..]
  partials = if is_metal { metal(edit rng, seconds) } else { drumhead(edit rng, kind, seconds) }
  for partial in partials { add_partial(edit struck, partial) }
  add_noise(edit struck, edit rng, 0.5, between(edit rng, 0.004, 0.012))
  if kind is :snare { add_noise(edit struck, edit rng, 0.12, 0.4 * seconds) }
  if is_metal { add_noise(edit struck, edit rng, 0.08, 0.8 * seconds) }

  var peak = 0.0
  for sample in sound { peak = max(peak, sample.abs()) }
  Recording {
    samples: sound.map(x => F32(0.8 * x / peak)),
    budget: if is_metal { 256 } else { 32 },
  }
}

fn drumhead(edit rng: random.Rng, kind: Kind, seconds: F64) -> List<Partial> {
  (count, pitch, bend) = match kind {
    :kick => (3, between(edit rng, 45.0, 70.0), between(edit rng, 0.5, 1.2))
    :tom => (8, between(edit rng, 80.0, 220.0), between(edit rng, 0.04, 0.15))
    else => (10, between(edit rng, 160.0, 260.0), 0.0)
  }

  var partials = List<Partial>()
  for index in 0..count {
    order = F64(index)
    partials.push(Partial {
      frequency: pitch * (1.0 + order.pow(0.75) * between(edit rng, 0.55, 0.59)),
      ring: (if kind is :snare { 0.4 } else { 0.8 }) * seconds / (1.0 + 0.4 * order.sqrt()),
      level: between(edit rng, 0.6, 1.0) / (1.0 + order).sqrt(),
      phase: tau * rng.float(),
      bend,
    })
  }

  partials
}

fn metal(edit rng: random.Rng, seconds: F64) -> List<Partial> {
  var partials = List<Partial>()
  for _ in 0..80 + rng.below(71) {
    partials.push(Partial {
      frequency: 300.0 + 15_000.0 * rng.float().pow(1.5),
      ring: seconds * between(edit rng, 0.25, 1.0),
      level: 0.02 * F64(10).pow(rng.float()),
      phase: tau * rng.float(),
      bend: 0.0,
    })
  }

  partials
}

fn fall_of(ring: F64) -> F64 { F64(1000).pow(-1.0 / (ring * rate)) }

fn add_partial(edit sound: [F64], partial: Partial) {
  (fall, settle) = (fall_of(partial.ring), (-1.0 / (0.03 * rate)).exp())
  var level = partial.level, unsettled = 1.0
  for n, edit sample in sound {
    seconds = F64(n) / rate + partial.bend * 0.03 * (1.0 - unsettled)
    sample += level * (tau * partial.frequency * seconds + partial.phase).sin()
    level *= fall
    if unsettled > 1e-20 { unsettled *= settle }
  }
}

fn add_noise(edit sound: [F64], edit rng: random.Rng, start: F64, ring: F64) {
  fall = fall_of(ring)
  var level = start
  for edit sample in sound {
    if level < 1e-12 { return }
    sample += level * rng.normal()
    level *= fall
  }
}
