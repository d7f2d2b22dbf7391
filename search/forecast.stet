// Measures a fade by the tones that ring just before it. They say how the sound would have gone on,
// so this can tell a short fade on a low tone from a zero crossing.

import ../sound/fade { Fade }
import ../sound/hit { SampleRate, samples_in }
import ./leftover { recorded_energy, subtract }
import ./pursuit { Options, opening_size, pursue }
import ./recording { Recording }
import ./selection { Selection }
import ./silence { crest_time }

// The tones are fitted to at least this many seconds, which tells low partials apart.
const fitted_time = 0.08

// Few of a drum's partials last until its end. They're fitted closely, since errors grow from
// there.
const tone_count = 16
const options = Options { shortest_ring: 0.01, depth: 80.0 }

// A forecast that leaves this share of the energy is too far out to say anything.
pub const loose_fit = 0.2

// One that leaves less than this share is as good as exact.
pub const close_fit = 1e-3

// A fade of fewer samples could be fitted to any noise.
const shortest_fade = 8

// The last samples of a sound, and what the tones before them would have played there.
pub type Forecast {
  heard: [F32],
  expected: List<F32>,
  judged: Size,    // The fewest samples that it's judged over.
  is_hasty: Bool,  // Whether there was too little to fit the tones to.
} where expected.size == heard.size

pub fn Forecast.new(sound: [F32], rate: SampleRate, size: Size) -> Forecast {
  from sound
  require size <= sound.size

  enough = samples_in(fitted_time, rate)
  before = sound[..sound.size - size].last_items(max(size, enough))
  recording = Recording(before, rate, opening_size(options, rate, before.size))
  var chosen = Selection(recording, tone_count), inverted = List.filled(before.size + size, F32(0))
  pursue(edit chosen, recording, options)
  subtract(edit inverted, chosen.resonators(), rate)
  Forecast {
    heard: sound[sound.size - size..],
    expected: inverted[before.size..].map(x => -x),
    judged: samples_in(crest_time, rate),
    is_hasty: before.size < enough,
  }
}

pub type Verdict = faded(Size) | unfaded | unclear

// Says whether the sound fades, and for how many samples, if the tones leave less than the allowed
// share of its energy. To rule a fade out, they have to fit half of one of the `likely` length.
pub fn Forecast.verdict(self, allowed: F64, likely: Size) -> Verdict {
  claim if result is :faded(length) { 1 <= length <= @heard.size }

  // A hasty forecast drifts, which could pass for a fade.
  share = if @is_hasty { close_fit } else { allowed }

  // Tones that were fitted inside a longer fade give one that starts as soon as it can.
  length = @best_fade()
  if length > @heard.size * 3 / 4 { return :unclear }
  if @needs_fade(length, share) { return :faded(length) }
  reach = max(likely / 2, @judged)
  if @left_by(1, reach) < share * @energy(reach) { :unfaded } else { :unclear }
}

// Whether a fade leaves less than this share of the energy around it, and is clearly better than
// none. It takes off a third of the tones' energy, so they have to end three times as loud as what
// they miss.
fn Forecast.needs_fade(self, length: Size, share: F64) -> Bool {
  if length < shortest_fade { return false }
  reach = min(max(length + length / 2, @judged), @heard.size)
  left = @left_by(length, reach)
  removed = (@left_by(1, reach) - left) / F64(length)
  missed = max(left, close_fit * @energy(reach)) / F64(reach)
  left < share * @energy(reach) and removed > 3.0 * missed
}

fn Forecast.energy(self, reach: Size) -> F64 { recorded_energy(@heard.last_items(reach)) }

// Returns the length of the fade that leaves the least. Within one, a sample is expected times its
// distance from the end over the length, so running sums give every length's error in one pass.
fn Forecast.best_fade(self) -> Size {
  var best: Size = 1, most = 0.0, unfaded = 0.0, shared = 0.0, own = 0.0
  for distance in 1..=@heard.size {
    at = @heard.size - distance
    (heard, expected, length) = (F64(@heard[at]), F64(@expected[at]), F64(distance))
    unfaded += expected * (expected - 2.0 * heard)
    shared += heard * expected * length
    own += (expected * length).powi(2)
    removed = unfaded - (own / length - 2.0 * shared) / length
    if removed > most { (best, most) = (distance, removed) }
  }

  best
}

// The energy that the tones leave of the last samples, under a fade of this length.
fn Forecast.left_by(self, length: Size, reach: Size) -> F64 {
  require length >= 1

  fade = Fade { end: @heard.size, length }
  var left = 0.0
  for n in max(@heard.size - reach, 0)..@heard.size {
    left += (F64(@heard[n]) - F64(@expected[n]) * fade.level_at(n)).powi(2)
  }

  left
}
