// Finds whether a recording was faded or gated. Tones can't do either by themselves, so they're
// fitted to the sound as it was before, and then played under the same fade.

import ../sound/fade { Fade }
import ../sound/hit { SampleRate, samples_in }
import ./checks { is_faint }
import ./envelope { doubtful_share, estimate_fade }
import ./forecast { Forecast, Verdict, close_fit, loose_fit }
import ./leftover { peak_of }
import ./silence { Silence, crest_time }

// A sound's level can't be followed over fewer seconds than this.
const shortest_estimate = 0.005

// Resonators that follow a sound's last samples to within this share of their peak need no fade.
const followed_share = 0.005

pub data Ending {
  fade: Fade,
  fitted: Size,  // How many of the first samples the tones are to be fitted to.
} where fitted <= fade.end

// Returns none for a signal that died away by itself, or was cut off with no silence after it.
// `attack` is what resonators with no fade leave of it.
pub fn find_ending(signal: [F32], attack: [F32], rate: SampleRate) -> Ending? {
  require attack.size == signal.size

  claim if result is some(ending) {
    ending.fade.end <= signal.size and is_faint(signal, ending.fade.end)
  }

  // A fade has to begin well before the sound is faint, or the sound had died away by then.
  silence = Silence(signal, rate)
  sound = signal[..silence.start]
  if find_fade(sound, attack, rate, 2 * silence.descent, may_guess: true) is some(ending) {
    return ending
  }

  // A gate's release never quite ends, so its fade ends where it's faint. Any short tone falls
  // quickly there, so that takes more than a guess.
  if not silence.is_sudden(rate)
      and find_fade(sound[..silence.hush], attack, rate, 0, may_guess: false) is some(ending) {
    return ending
  }

  if silence.is_gate(signal, rate) {
    return Ending { fade: Fade { end: silence.start }, fitted: silence.start }
  }

  // A long fade on a noisy drum that has nearly died away barely shows in its level. If that were
  // missed, an edit would ring through the silence.
  if sound.size == signal.size { return none }
  shortest = max(2 * silence.descent, samples_in(shortest_estimate, rate))
  estimate = try estimate_fade(sound, shortest, doubtful_share)
  settle_fade(sound, rate, estimate, is_slow: true, may_guess: false)
}

// Looks for a fade that ends with the sound. Its level suggests one that's longer than `shortest`,
// and its tones have the last word where they can be forecast.
fn find_fade(
  sound: [F32],
  attack: [F32],
  rate: SampleRate,
  shortest: Size,
  may_guess: Bool,
) -> Ending? {
  require sound.size <= attack.size

  claim if result is some(ending) { ending.fade.end == sound.size }

  (end, crest) = (sound.size, samples_in(crest_time, rate))
  (last, peak) = (try sound.last(), peak_of(sound.last_items(crest)))
  estimate = estimate_fade(sound, max(shortest, samples_in(shortest_estimate, rate)))

  // A fade that is too short for its level to show still ends near zero.
  if estimate is none and (shortest > crest or F64(last.abs()) > 0.1 * peak) { return none }

  // So does a sound that was trimmed at a zero crossing, but it gets there fast. Resonators can
  // follow that, and not a fade that is as fast, so then there's no need to spend time on it.
  is_slow = estimate is not none or peak_of(sound.last_items(crest / 8)) < peak / 3.0
  if not is_slow and peak_of(attack[max(end - crest, 0)..]) < followed_share * peak { return none }
  settle_fade(sound, rate, estimate, is_slow, may_guess)
}

// Asks the tones about a fade that the sound may end with, and falls back on the estimate.
fn settle_fade(
  sound: [F32],
  rate: SampleRate,
  estimate: Size?,
  is_slow: Bool,
  may_guess: Bool,
) -> Ending? {
  require if estimate is some(length) { 1 <= length <= sound.size }

  claim if result is some(ending) { ending.fade.end == sound.size }

  (end, crest) = (sound.size, samples_in(crest_time, rate))
  match ask_tones(sound, rate, estimate else 0, is_slow) {
    :faded(length) => Ending { fade: Fade { end, length }, fitted: end - length }
    :unfaded => none
    :unclear => {
      // A slow end that nothing can measure is taken for a short fade, since missing one would
      // leave a click. A very short sound may just be dying away, though.
      is_guessed = may_guess and is_slow and 0 < 6 * crest < end
      length = estimate else if is_guessed { crest } else { return none }

      // Tones that can't be forecast have to be fitted to most of the fade as well.
      Ending { fade: Fade { end, length }, fitted: end - length / 4 }
    }
  }
}

// A forecast has to start before the fade does. If that may be a long way back, clean tones are
// forecast from the first fifth of the sound. Others can only be forecast from near by.
fn ask_tones(sound: [F32], rate: SampleRate, likely: Size, is_slow: Bool) -> Verdict {
  claim if result is :faded(length) { 1 <= length <= sound.size }

  (near, far) = (max(likely * 7 / 4, samples_in(crest_time, rate)), sound.size * 4 / 5)
  plans = [(far, close_fit), (near, loose_fit), (3 * near, loose_fit)]
  for (size, allowed) in plans[if is_slow { 0 } else { 1 }..] {
    if size > far { break }
    verdict = Forecast(sound, rate, size).verdict(allowed, likely)
    if verdict is not :unclear { return verdict }
  }

  :unclear
}

// Returns the fade as a hit has it. A gate that shuts at once has none.
pub fn Ending.hit_fade(self) -> Size? {
  if @fade.length > 1 { @fade.length } else { none }
}

// Returns the samples to fit the tones to, as they were before they were faded.
pub fn Ending.restored(self, signal: [F32]) -> List<F32> {
  require @fade.end <= signal.size

  claim result.size == @fitted

  List.filled_by(@fitted, n => F32(F64(signal[n]) / @fade.level_at(n)))
}
