// Plays a hit a buffer at a time, as an audio callback does.

import cpu/simd512
import ./bank { Bank, Frame, block_size, frame_size }
import ./hit { Controls, Hit, PlayError }

// The seconds over which resonators fade out, when they've rung on past the hit's end.
const fade_time = 0.02

// A voice that has played this many samples stops, so that its position can't overflow. That takes
// over 5,000 years at 192 kHz.
const longest_play = 1 << 55

// The resonators are played ahead, into a frame of whole blocks, and a new pitch or ring takes
// effect at the next block. Frames are counted from the onset or the last change, and not from the
// start of each buffer, so that the host's buffer size can't change the sound.
pub type Voice {
  onset: Size,
  end: Size?,
  attack: List<F32>,
  fade_size: Size,
  controls: Controls,
  bank: Bank,  // As it is at the start of the frame.
  is_tuned: Bool = false,
  frame: Frame = [0.0; frame_size],
  frame_start: Size = 0,
  frame_end: Size = 0,
  position: Size,
  fade_start: Size? = none,
  is_damped: Bool = false,  // Whether a long ring has been turned down since the onset.
}
  where frame_start <= frame_end <= frame_start + frame_size,
    (frame_end - frame_start) % block_size == 0,
    position <= frame_end or not bank.is_ringing()

// Returns a voice that is silent until it's struck. This allocates, unlike the other methods.
export fn Voice.new(take hit: Hit, controls: Controls = Controls {}) -> Voice fails PlayError {
  hit.check()
  if not controls.is_playable() { fail :bad_controls }

  Voice {
    onset: hit.onset,
    end: hit.end.map(end => max(end, hit.onset)),  // An earlier one would leave room for a fade.
    fade_size: (fade_time * F64(hit.sample_rate)).round().to_int_clamped(0, 1 << 32),
    controls,
    bank: Bank(hit.resonators, hit.sample_rate),
    position: hit.attack.size,
    attack: take hit.attack,
  }
}

// Changes the controls, even while the hit rings. Within 32 samples, each resonator carries on from
// its level and phase with the new pitch and ring, so there's no click.
export fn Voice.set_controls(edit self, controls: Controls) fails PlayError {
  claim never allocates
  claim never frees
  claim never panics
  claim terminates
  claim fails == not controls.is_playable()
  claim if fails { identical(self, old self) }

  if not controls.is_playable() { fail :bad_controls }
  if controls.pitch != @controls.pitch or controls.ring != @controls.ring { @cut_frame() }

  // A fade that is under way keeps its slope, or the level would jump.
  if @controls.ring > max(controls.ring, 1.0) and @position > @onset and @fade_start is none {
    @is_damped = true
  }

  @controls = controls
}

// Drops what was played ahead of the current block, and any fade that began there.
fn Voice.cut_frame(edit self) {
  @is_tuned = false
  @frame_end = @block_end()
  if @fade_start is some(start) and start >= @frame_end { @fade_start = none }
}

fn Voice.block_end(self) -> Size {
  claim min(@position, @frame_end) <= result <= @frame_end
  claim result >= @frame_start and (result - @frame_start) % block_size == 0

  if @position <= @frame_start or @position >= @frame_end { return @frame_end }
  @frame_start + (@position - @frame_start).round_up(block_size)
}

// Whether the voice has nothing more to play until it's struck again.
export fn Voice.is_finished(self) -> Bool {
  claim never allocates
  claim never frees
  claim never panics
  claim terminates

  if @position < @attack.size { return false }
  if not @bank.is_ringing() { return true }
  if @position <= @frame_start { return false }

  end = @block_end()
  F64(end - @frame_start) >= @samples_left()
    and @frame[@position - @frame_start..end - @frame_start].all(sample => sample == 0.0)
}

// The samples from the start of the frame until the resonators have died away or faded out.
fn Voice.samples_left(self) -> F64 {
  start = @fade_start else return @bank.samples_left()
  min(@bank.samples_left(), F64(start + @fade_steps(start) - @frame_start))
}

// Starts the hit from its first sample, and cuts off whatever the voice was playing.
export fn Voice.strike(edit self) {
  claim never allocates
  claim never frees
  claim never panics
  claim terminates

  @bank.strike()
  @is_tuned = false
  (@position, @frame_start, @frame_end) = (0, @onset, @onset)
  (@fade_start, @is_damped) = (none, false)
}

// Overwrites `out` with the voice's next samples.
export simd fn Voice.fill(edit self, edit out: [F32]) {
  claim never allocates
  claim never frees
  claim never panics
  claim terminates

  simd512.enable()
  if @position > longest_play {
    @bank.silence()
    out.fill(0.0)
    return
  }

  var done: Size = 0
  while done < out.size {
    invariant @position <= longest_play + done
    decreases out.size - done

    if @position == @frame_end and @bank.is_ringing() { @start_frame() }
    var count = out.size - done
    attack = @attack[min(@position, @attack.size)..]
    if @frame_start <= @position < @frame_end {
      count = min(count, @frame_end - @position)
      ringing = @frame[@position - @frame_start..][..count]
      mix(edit out[done..done + count], ringing, attack.first_items(count), @controls.attack)
    } else {
      if @position < @frame_start { count = min(count, @frame_start - @position) }
      scale(edit out[done..done + count], attack.first_items(count), @controls.attack)
    }

    done += count
    @position += count
  }

  // With many voices, the attack has left the cache by the time that it's played.
  for line in 1..=8 { @attack.prefetch(@position + 16 * line) }
}

fn Voice.start_frame(edit self) {
  require @position == @frame_end, @position < 2 * longest_play - frame_size

  claim @frame_start == @position and (@position < @frame_end or not @bank.is_ringing())

  played = @frame_end - @frame_start
  if played > 0 and F64(played) >= @samples_left() { @bank.silence() }
  @bank.advance(played)
  @frame_start = @position
  if not @bank.is_ringing() { return }

  if not @is_tuned { @bank.tune(@controls) }
  @is_tuned = true
  size = @bank.play(edit @frame)
  if @end is some(end) { @fade_frame(end, size) }
  blocks = @samples_left().ceil().to_int_clamped(1, size).ceil_div(block_size)
  @frame_end = @frame_start + blocks * block_size
}

// Up to the hit's end, the resonators have to be whole to add up to the recording. So an unedited
// hit stops dead there, as its recording did, and only a longer ring has room to fade.
fn Voice.fade_frame(edit self, end: Size, size: Size) {
  require size <= frame_size, @position < 2 * longest_play - frame_size

  if @fade_start is none {
    stretched = F64(@onset) + F64(end - @onset) * max(@controls.ring, 1.0)
    due = max(F64(end), (stretched - F64(@fade_size)).floor())
    if due >= F64(@position + size) { return }
    @fade_start = due.to_int_clamped(@position, @position + size)
  }

  start = @fade_start else return
  fade(edit @frame[..size], F64(@position + 1 - start), F64(@fade_steps(start)))
}

// A long ring that was turned down has kept the resonators louder than the recording was at its
// end, so they get the whole fade.
fn Voice.fade_steps(self, start: Size) -> Int {
  claim 1 <= result <= @fade_size + 1

  if @is_damped { return @fade_size + 1 }
  (start - (@end else start)).clamp(0, @fade_size) + 1
}

// The first sample is this many of the fade's steps down.
simd fn fade(edit samples: [F64], first: F64, steps: F64) {
  for n, edit sample in samples { sample *= (1.0 - (first + F64(n)) / steps).clamp(0.0, 1.0) }
}

// The attack may end before the buffer does.
inline fn mix(edit out: [F32], ringing: [F64], attack: [F32], gain: F64) {
  require attack.size <= out.size, ringing.size == out.size

  for n in 0..attack.size { out[n] = F32(gain.mul_add(F64(attack[n]), ringing[n])) }
  for n in attack.size..out.size { out[n] = F32(ringing[n]) }
}

inline fn scale(edit out: [F32], attack: [F32], gain: F64) {
  require attack.size <= out.size

  for n in 0..attack.size { out[n] = F32(gain.mul_add(F64(attack[n]), 0.0)) }
  out[attack.size..].fill(0.0)
}
