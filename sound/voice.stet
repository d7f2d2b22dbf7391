// Plays a hit a buffer at a time, as an audio callback does.

import cpu/simd512
import ./bank { Bank, Frame, block_size, frame_size }
import ./fade { Fade, fade_time }
import ./hit { Controls, Hit, PlayError, Wash, samples_in }
import ./wash { WashPlayer, sounding }

// A hit's own fade takes the place of an edit's, unless it's under this many seconds and would
// click.
const click_time = 0.001

// A voice that has played this many samples stops, so that its position can't overflow. That takes
// over 5,000 years at 192 kHz.
const longest_play = 1 << 55

// The resonators are played ahead, into a frame of whole blocks, and a new pitch or ring takes
// effect at the next block. Frames are counted from the onset or the last change, and not from the
// start of each buffer, so that the host's buffer size can't change the sound.
pub type Voice {
  onset: Size,
  end: Size?,
  size: Size,         // The attack's.
  attack: List<F32>,  // Without the zeros at its end, where the wash has taken over.
  wash: WashPlayer,
  own_fade: Size,
  is_abrupt: Bool,  // Whether that is none, or too short to end an edit with.
  fade_size: Size,
  controls: Controls,
  bank: Bank,  // As it is at the start of the frame.
  is_tuned: Bool = false,
  frame: Frame = [0.0; frame_size],
  frame_start: Size = 0,
  frame_end: Size = 0,
  position: Size,
  fade: Fade? = none,       // It's applied as the frame is heard, so a change to it needn't wait.
  is_damped: Bool = false,  // Whether a long ring has been turned down since the onset.
}
  where frame_start <= frame_end <= frame_start + frame_size,
    (frame_end - frame_start) % block_size == 0,
    position <= frame_end or not bank.is_ringing(),
    fade_size <= 1 << 32

// Returns a voice that is silent until it's struck. This allocates, unlike the other methods.
export fn Voice.new(take hit: Hit, controls: Controls = Controls {}) -> Voice fails PlayError {
  voice_for(hit, controls, is_fixed: false)
}

// A voice whose controls are fixed is quicker to make, but they mustn't be set again.
pub fn voice_for(take hit: Hit, controls: Controls, is_fixed: Bool) -> Voice fails PlayError {
  hit.check()
  if not controls.is_playable() { fail :bad_controls }

  own_fade = hit.fade else 0
  wash = take hit.wash else Wash { samples: [] }
  length = hit.end.map(end => max(end - hit.onset, 0))
  Voice {
    onset: hit.onset,
    end: hit.end.map(end => max(end, hit.onset)),
    own_fade,
    is_abrupt: own_fade < max(samples_in(click_time, hit.sample_rate), 2),
    fade_size: samples_in(fade_time, hit.sample_rate),
    controls,
    bank: Bank(hit.resonators, hit.sample_rate, hit.bend),
    position: hit.attack.size,
    size: hit.attack.size,
    attack: copy sounding(hit.attack),
    wash: WashPlayer(wash, hit.sample_rate, length, controls.ring, is_fixed),
  }
}

// Changes the controls, even while the hit rings. Within 32 samples, each resonator carries on from
// its level and phase with the new pitch and ring, and the wash from its level, so there's no
// click.
export fn Voice.set_controls(edit self, controls: Controls) fails PlayError {
  claim never allocates
  claim never frees
  claim never panics
  claim terminates
  claim fails == not controls.is_playable()
  claim if fails { identical(self, old self) }

  if not controls.is_playable() { fail :bad_controls }
  is_moved = controls.pitch != @controls.pitch or controls.ring != @controls.ring
  if @controls.ring > max(controls.ring, 1.0) and @position > @onset { @is_damped = true }
  @controls = controls
  @wash.set_ring(controls.ring, has_begun: @position > @onset)
  if is_moved {
    @cut_frame()
    @aim_fade()
  }
}

// Drops what was played ahead of the current block.
fn Voice.cut_frame(edit self) {
  @is_tuned = false
  @frame_end = @block_end()
}

fn Voice.block_end(self) -> Size {
  claim min(@position, @frame_end) <= result <= @frame_end
  claim result >= @frame_start and (result - @frame_start) % block_size == 0

  if @position <= @frame_start or @position >= @frame_end { return @frame_end }
  @frame_start + (@position - @frame_start).round_up(block_size)
}

// Whether the voice has nothing more to play until it's struck again.
export fn Voice.is_finished(self) -> Bool {
  claim never allocates
  claim never frees
  claim never panics
  claim terminates

  if @position < @size or @wash.is_playing() { return false }
  if not @bank.is_ringing() or @has_faded() { return true }
  if @position <= @frame_start { return false }

  end = @block_end()
  F64(end - @frame_start) >= @bank.samples_left()
    and @frame[@position - @frame_start..end - @frame_start].all(sample => sample == 0.0)
}

fn Voice.has_faded(self) -> Bool { @fade is some(fade) and @position >= fade.end }

// Starts the hit from its first sample, and cuts off whatever the voice was playing.
export fn Voice.strike(edit self) {
  claim never allocates
  claim never frees
  claim never panics
  claim terminates

  @bank.strike()
  @wash.strike()
  @is_tuned = false
  (@position, @frame_start, @frame_end) = (0, @onset, @onset)
  @is_damped = false
  @aim_fade()
}

// Overwrites `out` with the voice's next samples.
export simd fn Voice.fill(edit self, edit out: [F32]) {
  claim never allocates
  claim never frees
  claim never panics
  claim terminates

  simd512.enable()
  if @position > longest_play {
    @bank.silence()
    @wash.silence()
    out.fill(0.0)
    return
  }

  var done: Size = 0
  while done < out.size {
    invariant @position <= longest_play + done
    decreases out.size - done

    if @position == @frame_end and @bank.is_ringing() { @start_frame() }
    var count = out.size - done
    attack = @attack[min(@position, @attack.size)..]
    if @frame_start <= @position < @frame_end {
      count = min(count, @frame_end - @position)
      edit ringing = @frame[@position - @frame_start..][..count]
      if @fade is some(fade) { fade.apply(edit ringing, @position) }
      @wash.add_to(edit ringing, @controls.wash)
      mix(edit out[done..done + count], ringing, attack.first_items(count), @controls.attack)
    } else if @position >= @frame_end and @wash.is_playing() {
      // The resonators are over, so their frame is free.
      count = min(count, frame_size)
      edit washing = @frame[..count]
      washing.fill(0.0)
      @wash.add_to(edit washing, @controls.wash)
      mix(edit out[done..done + count], washing, attack.first_items(count), @controls.attack)
    } else {
      if @position < @frame_start { count = min(count, @frame_start - @position) }
      scale(edit out[done..done + count], attack.first_items(count), @controls.attack)
    }

    done += count
    @position += count
  }

  // With many voices, the attack has left the cache by the time that it's played.
  for line in 1..=8 { @attack.prefetch(@position + 16 * line) }
}

fn Voice.start_frame(edit self) {
  require @position == @frame_end, @position < 2 * longest_play - frame_size

  claim @frame_start == @position and (@position < @frame_end or not @bank.is_ringing())

  if @has_faded() { @bank.silence() }
  @bank.advance(@frame_end - @frame_start)
  @frame_start = @position
  if not @bank.is_ringing() { return }

  if not @is_tuned { @bank.tune(@controls) }
  @is_tuned = true
  @frame_end = @frame_start + @bank.play(edit @frame)
}

// Sets the fade for a strike, or for a new pitch or ring. Resonators that were moved as they rang
// stay edited, since putting the controls back doesn't put back their levels and phases.
fn Voice.aim_fade(edit self) {
  end = @end else return
  if @position <= @onset {
    @fade = @steady_fade(end, is_edited: @controls.pitch != 0.0 or @controls.ring != 1.0)
  } else if @fade is some(fade) and not @has_faded() {
    @fade = fade.redirected(@position - 1, @steady_fade(end, is_edited: true))
  }
}

// The fade for the controls as they are. An unedited hit has to add up to its recording, so it
// stops as that did. A long ring that was turned down has left the resonators louder than the
// recording was, so they get the whole fade time.
fn Voice.steady_fade(self, end: Size, is_edited: Bool) -> Fade {
  stretched = F64(@onset) + F64(end - @onset) * max(@controls.ring, 1.0)
  last = stretched.floor().to_int_clamped(end, Size.largest())
  added = if @is_damped {
    @fade_size
  } else if is_edited and @is_abrupt {
    (last - @onset).clamp(0, 2 * @fade_size) / 2
  } else {
    0
  }

  Fade { end: last, length: max(@own_fade, added + 1) }
}

// The attack may end before the buffer does.
inline fn mix(edit out: [F32], ringing: [F64], attack: [F32], gain: F64) {
  require attack.size <= out.size, ringing.size == out.size

  for n in 0..attack.size { out[n] = F32(gain.mul_add(F64(attack[n]), ringing[n])) }
  for n in attack.size..out.size { out[n] = F32(ringing[n]) }
}

inline fn scale(edit out: [F32], attack: [F32], gain: F64) {
  require attack.size <= out.size

  for n in 0..attack.size { out[n] = F32(gain.mul_add(F64(attack[n]), 0.0)) }
  out[attack.size..].fill(0.0)
}
