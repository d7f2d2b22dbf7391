// The oscillators that turn a hit's resonators into samples, a frame at a time.
//
// An oscillator only keeps its phase and how far it has fallen. So it can be moved on by any part
// of a frame, and a new pitch or ring carries on from there.

import math { tau }
import ./complex { polar }
import ./hit { Controls, Resonator, SampleRate }
import ./lanes { Lanes, halved, lane_count, rotation, zeros }
import ./waves { Waves, add_waves, wave_size }

pub const frame_size = wave_size

pub type Frame = [F64; frame_size]

// Levels are measured in halvings. A resonator falls by this many in its ring time.
const sixty_db = F64(1000).log2()

// An oscillator is dropped once it has fallen by 180 dB, which saves work and keeps slow subnormal
// numbers away from the audio thread.
const inaudible = 3.0 * sixty_db

// A tone that falls faster than this in a sample is just as silent after its first.
const steepest = 200.0

// Eight resonators. Phases are in turns, and a spare lane has no ring and no amplitude.
data Group {
  frequency: Lanes,
  ring: Lanes,
  amplitude: Lanes,
  first_phase: Lanes,

  // Where they've got to since they were struck.
  phase: Lanes = zeros,
  fallen: Lanes = zeros,

  // What a sample adds to those two under the controls.
  step: Lanes = zeros,
  decay: Lanes = zeros,
  gain: Lanes = zeros,  // The amplitude, or 0 while it's pitched out of range.
}

// The longest rings come first. The ring control multiplies them all, so those that are still
// ringing are always the first ones.
pub type Bank { rate: SampleRate, groups: List<Group>, waves: List<Waves>, ringing: Size = 0 }
  where ringing <= groups.size and waves.size == groups.size

// Returns a bank that is silent until it's struck.
pub fn Bank.new(resonators: [Resonator], rate: SampleRate) -> Bank {
  var audible = resonators.filter(each => each.amplitude != 0.0)
  audible.sort_by(each => -each.ring)
  groups = audible.chunks(lane_count).map(eight => Group(eight))
  Bank { rate, waves: List.filled(groups.size, Waves {}), groups }
}

fn Group.new(resonators: [Resonator]) -> Group {
  Group {
    frequency: column(resonators, each => each.frequency),
    ring: column(resonators, each => each.ring),
    amplitude: column(resonators, each => each.amplitude),
    first_phase: column(resonators, each => turns_of(each.phase)),
  }
}

fn column(resonators: [Resonator], field: fn(Resonator) -> F64) -> Lanes {
  Lanes.by(k => if k < resonators.size { field(resonators[k]) } else { 0.0 })
}

// Dividing a large angle by 2 pi would lose its fraction of a turn.
fn turns_of(angle: F64) -> F64 {
  unit = polar(1.0, angle)
  unit.im.atan2(unit.re) / tau
}

// Starts every oscillator again. The bank has to be tuned before it's next played.
pub simd fn Bank.strike(edit self) {
  for edit group in @groups { (group.phase, group.fallen) = (group.first_phase, zeros) }
  @ringing = @groups.size
}

pub fn Bank.silence(edit self) { @ringing = 0 }

pub fn Bank.is_ringing(self) -> Bool { @ringing > 0 }

// The samples until the longest ring is dropped, at the last tuning.
pub fn Bank.samples_left(self) -> F64 {
  if @ringing == 0 { return 0.0 }
  (inaudible - @groups[0].fallen.at[0]) / @groups[0].decay.at[0]
}

// Changes the pitches and the decays, and carries on from the same levels and phases.
pub simd fn Bank.tune(edit self, controls: Controls) {
  (rate, ratio) = (F64(@rate), (controls.pitch / 12.0).exp2())
  for at, edit group in @groups[..@ringing] {
    // A huge pitch multiplies by infinity, which would make 0 Hz a NaN.
    moved = group.frequency * ratio
    frequency = Lanes.by(k => if group.frequency.at[k] == 0.0 { 0.0 } else { moved.at[k] })

    // Above half the sample rate, a tone would fold back down to a wrong pitch. It's muted, and
    // goes on decaying in the meantime.
    step =
      Lanes.by(k => if frequency.at[k] > rate / 2.0 { 0.0 } else { frequency.at[k] }) * (1.0 / rate)
    gain = Lanes.by(k => if frequency.at[k] > rate / 2.0 { 0.0 } else { group.amplitude.at[k] })
    decay = (Lanes.all(sixty_db) / (group.ring * controls.ring * rate)).at_most(steepest)
    (group.step, group.decay, group.gain) = (step, decay, gain)
    (@waves[at].turn, @waves[at].fall) = (rotation(step), halved(decay))
  }
}

// Moves the oscillators on, and drops those that have died away.
pub simd fn Bank.advance(edit self, samples: Size) {
  count = Lanes.all(F64(samples))
  for edit group in @groups[..@ringing] {
    group.phase = group.step.mul_add(count, group.phase).fraction()
    group.fallen = group.decay.mul_add(count, group.fallen).at_most(inaudible)
  }

  while @ringing > 0 and @groups[@ringing - 1].fallen.at[0] >= inaudible { @ringing -= 1 }
}

// Overwrites the frame with the sum of the oscillators' next samples. It doesn't move them on.
pub simd fn Bank.play(edit self, edit frame: Frame) {
  for at, group in @groups[..@ringing] {
    gain = Lanes.by(k => if group.fallen.at[k] < inaudible { group.gain.at[k] } else { 0.0 })
    (@waves[at].level, @waves[at].phase) = (gain * halved(group.fallen), rotation(group.phase))
  }

  frame.fill(0.0)
  add_waves(edit frame, @waves[..@ringing])
}
