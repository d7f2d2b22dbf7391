// Plays a hit a buffer at a time, as an audio callback does.

import ./bank { Block, Oscillator, bent_block, block_size }
import ../../sound/hit { Controls, Hit, PlayError }
import ./modes { mode_of, under }
import ./wash { Washing }

// The seconds over which resonators fade out, once their pitch or ring has been moved.
const fade_time = 0.02

// Blocks are counted from the onset and not from the start of each buffer, so that the host's
// buffer size can't change the sound. The last `unplayed` samples of `block` are still to come.
pub type Voice {
  hit: Hit,
  controls: Controls,
  oscillators: List<Oscillator>,
  block: Block = [0.0; block_size],
  unplayed: Size = 0,
  position: Size,
  washing: Washing? = none,
  level: F64 = 1.0,         // How far the resonators had faded at the last sample.
  fade_left: F64 = 0.0,     // The samples from that one until they're gone.
  is_moved: Bool = false,   // Whether pitch or ring has been moved since the onset.
  is_damped: Bool = false,  // Whether a long ring has been turned down since then.
}

// Returns a voice that is silent until it's struck. This allocates, unlike the other methods.
pub fn Voice.new(take hit: Hit, controls: Controls = Controls {}) -> Voice fails PlayError {
  hit.check()

  oscillators = List.filled(hit.resonators.size, Oscillator.silent())
  position = hit.attack.size
  var voice = Voice { hit, controls, oscillators, position }
  voice.set_controls(controls)
  voice
}

// Changes the controls, even while the hit rings. Within 32 samples, each resonator carries on from
// its level and phase with the new pitch and ring, so there's no click.
pub fn Voice.set_controls(edit self, controls: Controls) fails PlayError {
  if not controls.is_playable() { fail :bad_controls }
  is_turned = @position > @hit.onset
    and (controls.pitch != @controls.pitch or controls.ring != @controls.ring)
  is_over = @has_faded()
  if is_turned and @controls.ring > max(controls.ring, 1.0) { @is_damped = true }
  if is_turned { @is_moved = true }
  if controls.ring != @controls.ring and edit @washing is some(washing) {
    if is_turned { washing.turn(controls.ring) } else { washing = Washing(@hit, controls.ring) }
  }

  @controls = controls
  @tune()

  // A fade that has to change its slope still ends on a whole sample.
  if is_turned and not is_over and @fade_line() is some((end, length)) {
    @fade_left = max((@level * length - 1e-6).ceil(), end - F64(@position - 1))
  }
}

// Whether a voice with no wash has nothing more to play until it's struck again.
pub fn Voice.is_finished(self) -> Bool {
  @position >= @hit.attack.size
    and (@has_faded()
      or (@block[block_size - @unplayed..].all(sample => sample == 0.0)
        and not @oscillators.any(oscillator => oscillator.is_ringing())))
}

// Whether the next sample is past the fade.
fn Voice.has_faded(self) -> Bool {
  (end, _) = @fade_line() else return false
  if @position > @hit.onset { @fade_left <= 1.0 } else { F64(@position) >= end }
}

fn Voice.tune(edit self) {
  rate = @hit.sample_rate
  for index, resonator in @hit.resonators {
    edited = under(resonator, @controls)
    tone = mode_of(edited, rate).tone

    // Above half the sample rate, a tone would fold back down to a wrong pitch.
    edit oscillator = @oscillators[index]
    if edited.frequency > F64(rate) / 2.0 {
      oscillator.mute(tone.decay)
    } else {
      oscillator.tune(tone)
    }
  }
}

// Starts the hit from its first sample, and cuts off whatever the voice was playing.
pub fn Voice.strike(edit self) {
  for index, resonator in @hit.resonators {
    @oscillators[index].strike(mode_of(resonator, @hit.sample_rate).weight)
  }

  (@position, @washing) = (0, Washing(@hit, @controls.ring))
  @unplayed = 0
  (@level, @fade_left, @is_moved, @is_damped) = (1.0, 0.0, false, false)
}

// Overwrites `out` with the voice's next samples.
pub simd fn Voice.fill(edit self, edit out: [F32]) {
  var done: Size = 0
  while done < out.size {
    if @unplayed == 0 { @start_block() }
    count = min(@unplayed, out.size - done)
    for n in 0..count {
      if @position >= @hit.onset { @fade_sample(@position + n) }
      @block[block_size - @unplayed + n] *= @level
    }

    for n in 0..count {
      if @position >= @hit.onset and edit @washing is some(washing) {
        @block[block_size - @unplayed + n] += @controls.wash * washing.next(@controls.ring)
      }
    }

    attack = @hit.attack[min(@position, @hit.attack.size)..].first_items(count)
    mix(edit out[done..done + count], @block[block_size - @unplayed..], attack, @controls.attack)
    done += count
    @position += count
    @unplayed -= count
  }
}

inline fn Voice.start_block(edit self) {
  if @position < @hit.onset {
    @block = [0.0; block_size]
    @unplayed = min(block_size, @hit.onset - @position)
  } else {
    @block = bent_block(edit @oscillators, @hit.bend, @hit.sample_rate, @position - @hit.onset)
    @unplayed = block_size
  }
}

// Returns where the controls put the hit's end, and the length of the straight line down to it.
fn Voice.fade_line(self) -> (F64, F64)? {
  size = (F64(max((try @hit.end) - @hit.onset, 0)) * max(@controls.ring, 1.0)).floor()
  whole = (fade_time * F64(@hit.sample_rate)).round()
  var length = max(F64(@hit.fade else 0), 1.0)
  is_abrupt = length == 1.0 or length < (0.001 * F64(@hit.sample_rate)).round()
  if is_abrupt and (@is_moved or @controls.pitch != 0.0 or @controls.ring != 1.0) {
    length = max(length, 1.0 + min(whole, (size / 2.0).floor()))
  }

  if @is_damped { length = max(length, 1.0 + whole) }
  (F64(@hit.onset) + size, length)
}

// The level follows the line, but never rises, and never falls faster than the line does.
fn Voice.fade_sample(edit self, position: Size) {
  (end, length) = @fade_line() else return
  @fade_left = if position == @hit.onset { end - F64(position) } else { @fade_left - 1.0 }
  @level = (@fade_left / length).clamp(0.0, @level)
}

// The attack may end before the buffer does.
inline fn mix(edit out: [F32], ringing: [F64], attack: [F32], gain: F64) {
  require attack.size <= out.size <= ringing.size

  for n in 0..attack.size { out[n] = F32(ringing[n] + gain * F64(attack[n])) }
  for n in attack.size..out.size { out[n] = F32(ringing[n]) }
}
