// The oscillators that turn a hit's resonators into samples, a frame at a time.
//
// An oscillator only keeps its phase and how far it has fallen. So it can be moved on by any part
// of a frame, and a new pitch or ring carries on from there.

import math { tau }
import cpu/simd512
import ./complex { polar }
import ./hit { Bend, Controls, Resonator, SampleRate }
import ./lanes { ComplexLanes, Lanes, cosines, halved, lane_count, lane_numbers, rotation, zeros }
import ./spectrum { Spectrum, Place, Taps, fastest_in_spectrum, spectrum_frame_size, place_of }
import ./warp { Warp }
import ./waves { Waves, add_waves, wave_size }

pub const frame_size = spectrum_frame_size

// A frame always has a whole number of blocks of this many samples.
pub const block_size = 32

pub type Frame = [F64; frame_size]

// Long frames are much cheaper, but need taps that are made for one tuning. So the first samples
// after a change are played in short ones, in case the controls are still moving.
const settling_size = 2 * wave_size

const bent_rows = wave_size / lane_count

// The steepest decay that a long frame can play, in halvings.
const steepest_tapped = fastest_in_spectrum / F64(2).ln()

// Levels are measured in halvings. A resonator falls by this many in its ring time.
const sixty_db = F64(1000).log2()

// An oscillator is dropped once it has fallen by 180 dB, which saves work and keeps slow subnormal
// numbers away from the audio thread.
const inaudible = 3.0 * sixty_db

// A tone that falls faster than this in a sample is just as silent after its first.
const steepest = 200.0

// Eight resonators. Phases are in turns, and a spare lane has no ring and no amplitude.
data Group {
  frequency: Lanes,
  ring: Lanes,
  amplitude: Lanes,
  first_phase: Lanes,

  // Where they've got to since they were struck.
  phase: Lanes = zeros,
  fallen: Lanes = zeros,

  // What a sample adds to those two under the controls.
  step: Lanes = zeros,
  decay: Lanes = zeros,
  gain: Lanes = zeros,  // The amplitude, or 0 while it's pitched out of range.
}

// The longest rings come first. The ring control multiplies them all, so those that are still
// ringing are always the first ones.
pub type Bank {
  rate: SampleRate,
  warp: Warp,
  groups: List<Group>,
  waves: List<Waves>,              // Each group's, for short frames.
  taps: List<[Taps; lane_count]>,  // Each group's, for long frames.
  places: List<[Place; lane_count]>,
  ringing: Size = 0,
  tapped: Size = 0,  // How many groups have taps for this tuning.
  steady: Size = 0,  // The samples since it was tuned, up to `settling_size`.
  age: F64 = 0.0,    // The samples since it was struck.
}
  where ringing <= groups.size,
    waves.size == groups.size and taps.size == groups.size and places.size == groups.size

// Returns a bank that is silent until it's struck.
pub fn Bank.new(resonators: [Resonator], rate: SampleRate, bend: Bend? = none) -> Bank {
  claim not result.is_ringing()

  var audible = resonators.filter(each => each.amplitude != 0.0)
  audible.sort_by(each => -each.ring)
  groups = audible.chunks(lane_count).map(eight => Group(eight))
  (waves, taps) =
    (List.filled(groups.size, Waves {}), List.filled(groups.size, [Taps {}; lane_count]))
  places = List.filled(groups.size, [Place(0); lane_count])
  Bank { rate, warp: Warp.of(bend, rate), groups, waves, taps, places }
}

fn Group.new(resonators: [Resonator]) -> Group {
  Group {
    frequency: column(resonators, each => each.frequency),
    ring: column(resonators, each => each.ring),
    amplitude: column(resonators, each => each.amplitude),
    first_phase: column(resonators, each => turns_of(each.phase)),
  }
}

fn column(resonators: [Resonator], field: fn(Resonator) -> F64) -> Lanes {
  Lanes.by(k => if k < resonators.size { field(resonators[k]) } else { 0.0 })
}

// Dividing a large angle by 2 pi would lose its fraction of a turn.
fn turns_of(angle: F64) -> F64 {
  unit = polar(1.0, angle)
  unit.im.atan2(unit.re) / tau
}

// Starts every oscillator again. The bank has to be tuned before it's next played.
pub simd fn Bank.strike(edit self) {
  for edit group in @groups { (group.phase, group.fallen) = (group.first_phase, zeros) }
  (@ringing, @age) = (@groups.size, 0.0)
}

pub fn Bank.silence(edit self) {
  claim not @is_ringing()

  @ringing = 0
}

pub fn Bank.is_ringing(self) -> Bool { @ringing > 0 }

fn Bank.is_bending(self) -> Bool { @age < @warp.length }

// The samples until the longest ring is dropped, at the last tuning.
pub fn Bank.samples_left(self) -> F64 {
  if @ringing == 0 { return 0.0 }
  (inaudible - @groups[0].fallen.at[0]) / @groups[0].decay.at[0]
}

// Changes the pitches and the decays, and carries on from the same levels and phases.
pub simd fn Bank.tune(edit self, controls: Controls) {
  (rate, ratio) = (F64(@rate), (controls.pitch / 12.0).exp2())
  for at, edit group in @groups[..@ringing] {
    // A huge pitch multiplies by infinity, which would make 0 Hz a NaN.
    moved = group.frequency * ratio
    frequency = Lanes.by(k => if group.frequency.at[k] == 0.0 { 0.0 } else { moved.at[k] })

    // Above half the sample rate, a tone would fold back down to a wrong pitch. It's muted, and
    // goes on decaying in the meantime.
    step =
      Lanes.by(k => if frequency.at[k] > rate / 2.0 { 0.0 } else { frequency.at[k] }) * (1.0 / rate)
    gain = Lanes.by(k => if frequency.at[k] > rate / 2.0 { 0.0 } else { group.amplitude.at[k] })
    decay = (Lanes.all(sixty_db) / (group.ring * controls.ring * rate)).at_most(steepest)
    (group.step, group.decay, group.gain) = (step, decay, gain)
    (@waves[at].turn, @waves[at].fall) = (rotation(step), halved(decay))
  }

  (@tapped, @steady) = (0, 0)
}

// Moves the oscillators on, and drops those that have died away.
pub simd fn Bank.advance(edit self, samples: Size) {
  if samples > 0 and F64(samples) >= @samples_left() { @silence() }
  count = Lanes.all(F64(samples))
  var steps = count
  if @is_bending() {
    steps += Lanes.all(@warp.lead_at(@age + F64(samples)) - @warp.lead_at(@age))
  }

  @age += F64(samples)
  for edit group in @groups[..@ringing] {
    group.phase = group.step.mul_add(steps, group.phase).fraction()
    group.fallen = group.decay.mul_add(count, group.fallen).at_most(inaudible)
  }

  while @ringing > 0 and @groups[@ringing - 1].fallen.at[0] >= inaudible { @ringing -= 1 }
  @steady = min(@steady + samples, settling_size)
}

// Puts the sum of the oscillators' next samples at the start of the frame, and returns how many
// there are. It doesn't move the oscillators on.
pub fn Bank.play(edit self, edit frame: Frame) -> Size {
  claim 1 <= result <= frame_size and result % block_size == 0

  if @is_bending() {
    @play_bent(edit frame[..wave_size])
    return @audible(wave_size)
  }

  if @steady >= settling_size and @tapped < @ringing { @make_taps() }
  tapped = min(@tapped, @ringing)
  if tapped == 0 {
    frame[..wave_size].fill(0.0)
    @add_short(edit frame[..wave_size], 0, 0)
    return @audible(wave_size)
  }

  @play_long(edit frame, tapped)
  for at in 0..frame_size by wave_size {
    if tapped == @ringing { break }
    @add_short(edit frame[at..at + wave_size], tapped, at)
  }

  @audible(frame_size)
}

// A frame ends early with the block in which the last oscillator is dropped.
fn Bank.audible(self, size: Size) -> Size {
  require 1 <= size <= frame_size

  claim 1 <= result <= frame_size and result % block_size == 0

  @samples_left().ceil().to_int_clamped(1, size).round_up(block_size)
}

// A group has to wait until any of its oscillators that decay too fast have died away.
simd fn Bank.make_taps(edit self) {
  while @tapped < @ringing {
    group = @groups[@tapped]
    gain = group.ringing_gain()
    if any k in 0..lane_count { gain.at[k] != 0.0 and group.decay.at[k] > steepest_tapped } {
      return
    }

    decay = group.decay.at_most(steepest_tapped) * F64(2).ln()
    for k in 0..lane_count {
      @taps[@tapped][k].set(group.step.at[k], decay.at[k])
      @places[@tapped][k] = place_of(group.step.at[k])
    }

    @tapped += 1
  }
}

// Adds the groups from `first` on, as they will be `ahead` samples from now.
simd fn Bank.add_short(edit self, edit out: [F64], first: Size, ahead: Size) {
  require out.size == wave_size, first <= @ringing

  edit waves = @waves[first..@ringing]
  for at, group in @groups[first..@ringing] {
    (waves[at].level, waves[at].phase) = group.level_and_phase(ahead)
  }

  add_waves(edit out, waves)
}

// Overwrites the frame with the first `count` groups.
simd fn Bank.play_long(edit self, edit frame: Frame, count: Size) {
  require count <= @ringing

  for at, group in @groups[..count] {
    (level, phase) = group.level_and_phase(frame_size / 2)
    @waves[at].phase = phase.scaled(level)
  }

  var spectrum = Spectrum()
  for at, taps in @taps[..count] {
    for k in 0..lane_count {
      spectrum.add(@places[at][k], taps[k], @waves[at].phase.lane(k))
    }
  }

  spectrum.play(edit frame)
}

// While the pitch falls, no sample follows from the last ones, so each has its own cosine.
simd fn Bank.play_bent(self, edit out: [F64]) {
  require out.size == wave_size

  simd512.enable()
  first_lead = @warp.lead_at(@age)
  var speeds = [zeros; bent_rows], steps = [zeros; bent_rows], sums = [zeros; bent_rows]
  for row in 0..bent_rows {
    ahead = lane_numbers + Lanes.all(F64(row * lane_count))
    (speed, lead) = @warp.at(ahead + Lanes.all(@age))
    (speeds[row], steps[row]) = (speed, ahead + (lead - Lanes.all(first_lead)))
  }

  for group in @groups[..@ringing] {
    (gains, drops) = (group.ringing_gain(), halved((group.decay * lane_count).at_most(steepest)))
    for k in 0..lane_count {
      if gains.at[k] == 0.0 { continue }
      (step, phase) = (Lanes.all(group.step.at[k]), Lanes.all(group.phase.at[k]))
      fallen = lane_numbers * group.decay.at[k] + Lanes.all(group.fallen.at[k])
      var level = halved(fallen.at_most(steepest)) * gains.at[k]
      for row in 0..bent_rows {
        // It's muted for as long as the bend holds it above half the sample rate.
        turns = speeds[row] * step
        heard = Lanes.by(n => if turns.at[n].abs() > 0.5 { 0.0 } else { level.at[n] })
        sums[row] = cosines(steps[row].mul_add(step, phase)).mul_add(heard, sums[row])
        level = level * drops.at[k]
      }
    }
  }

  for row in 0..bent_rows { sums[row].store(edit out[row * lane_count..][..lane_count]) }
}

inline fn Group.level_and_phase(self, ahead: Size) -> (Lanes, ComplexLanes) {
  count = Lanes.all(F64(ahead))
  fallen = @decay.mul_add(count, @fallen).at_most(steepest)
  (@ringing_gain() * halved(fallen), rotation(@step.mul_add(count, @phase)))
}

inline fn Group.ringing_gain(self) -> Lanes {
  Lanes.by(k => if @fallen.at[k] < inaudible { @gain.at[k] } else { 0.0 })
}
