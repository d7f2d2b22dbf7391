// Plays a hit a buffer at a time, as an audio callback does.

import ./bank { Block, Oscillator, block_size, next_block }
import ../../sound/complex { zero }
import ../../sound/hit { Controls, Hit, PlayError }
import ./modes { mode_of, under }

// The seconds over which resonators fade out, when they've rung on past the hit's end.
const fade_time = 0.02

// Blocks are counted from the onset and not from the start of each buffer, so that the host's
// buffer size can't change the sound. The last `unplayed` samples of `block` are still to come.
pub type Voice {
  hit: Hit,
  controls: Controls,
  oscillators: List<Oscillator>,
  block: Block = [0.0; block_size],
  unplayed: Size = 0,
  position: Size,
  fade_start: Size? = none,
  is_damped: Bool = false,  // Whether a long ring has been turned down since the onset.
}

// Returns a voice that is silent until it's struck. This allocates, unlike the other methods.
pub fn Voice.new(take hit: Hit, controls: Controls = Controls {}) -> Voice fails PlayError {
  hit.check()

  oscillators = List.filled(hit.resonators.size, Oscillator.silent())
  position = hit.attack.size
  var voice = Voice { hit, controls, oscillators, position }
  voice.set_controls(controls)
  voice
}

// Changes the controls, even while the hit rings. Within 32 samples, each resonator carries on from
// its level and phase with the new pitch and ring, so there's no click.
pub fn Voice.set_controls(edit self, controls: Controls) fails PlayError {
  if not controls.is_playable() { fail :bad_controls }
  if @controls.ring > max(controls.ring, 1.0) and @position > @hit.onset and @fade_start is none {
    @is_damped = true
  }

  @controls = controls
  @tune()
}

// Whether the voice has nothing more to play until it's struck again.
pub fn Voice.is_finished(self) -> Bool {
  @position >= @hit.attack.size
    and @block[block_size - @unplayed..].all(sample => sample == 0.0)
    and not @oscillators.any(oscillator => oscillator.is_ringing())
}

fn Voice.tune(edit self) {
  rate = @hit.sample_rate
  for index, resonator in @hit.resonators {
    edited = under(resonator, @controls)
    tone = mode_of(edited, rate).tone

    // Above half the sample rate, a tone would fold back down to a wrong pitch.
    edit oscillator = @oscillators[index]
    if edited.frequency > F64(rate) / 2.0 {
      oscillator.mute(tone.decay)
    } else {
      oscillator.tune(tone)
    }
  }
}

// Starts the hit from its first sample, and cuts off whatever the voice was playing.
pub fn Voice.strike(edit self) {
  for index, resonator in @hit.resonators {
    @oscillators[index].strike(mode_of(resonator, @hit.sample_rate).weight)
  }

  @position = 0
  @unplayed = 0
  @fade_start = none
  @is_damped = false
}

// Overwrites `out` with the voice's next samples.
pub simd fn Voice.fill(edit self, edit out: [F32]) {
  var done: Size = 0
  while done < out.size {
    if @unplayed == 0 { @start_block() }
    count = min(@unplayed, out.size - done)
    attack = @hit.attack[min(@position, @hit.attack.size)..].first_items(count)
    mix(edit out[done..done + count], @block[block_size - @unplayed..], attack, @controls.attack)
    done += count
    @position += count
    @unplayed -= count
  }
}

inline fn Voice.start_block(edit self) {
  if @position < @hit.onset {
    @block = [0.0; block_size]
    @unplayed = min(block_size, @hit.onset - @position)
  } else {
    @block = next_block(edit @oscillators)
    @unplayed = block_size
    if @hit.end is some(end) { @fade_block(max(end, @hit.onset)) }
  }
}

// Up to the hit's end, the resonators have to be whole to add up to the recording. So an unedited
// hit stops dead there, as its recording did, and only a longer ring has room to fade.
fn Voice.fade_block(edit self, end: Size) {
  fade_size = (fade_time * F64(@hit.sample_rate)).round()
  if @fade_start is none {
    stretched = F64(@hit.onset) + F64(end - @hit.onset) * max(@controls.ring, 1.0)
    due = max(F64(end), (stretched - fade_size).floor())
    if due >= F64(@position + block_size) { return }
    @fade_start = due.to_int_clamped(@position, @position + block_size)
  }

  start = @fade_start else return
  steps = 1.0 + if @is_damped { fade_size } else { min(fade_size, F64(max(start - end, 0))) }
  var level = 1.0
  for lane in 0..block_size {
    level = (1.0 - F64(@position + lane + 1 - start) / steps).clamp(0.0, 1.0)
    @block[lane] *= level
  }

  if level == 0.0 {
    for edit oscillator in @oscillators { oscillator.strike(zero) }
  }
}

// The attack may end before the buffer does.
inline fn mix(edit out: [F32], ringing: [F64], attack: [F32], gain: F64) {
  require attack.size <= out.size <= ringing.size

  for n in 0..attack.size { out[n] = F32(ringing[n] + gain * F64(attack[n])) }
  for n in attack.size..out.size { out[n] = F32(ringing[n]) }
}
