import random
import ./plain { samples_of }
import ./tone { Mode, Tone }

test "a frame has a tone's samples, at any pitch and up to the fastest decay" (seed: Int) {
  var rng = random.new(seed)
  step = each(0.0, 0.5, 0.01 * rng.float(), 0.5 * rng.float(), 0.5 - 0.01 * rng.float())
  tone = Tone { decay: fastest_in_spectrum * each(1.0, rng.float()), angle: tau * step }
  weight = polar(1.0, tau * rng.float())
  var spectrum = Spectrum(), frame = [9.0; spectrum_frame_size]
  var taps = Taps {}
  taps.set(step, tone.decay)
  spectrum.add(
    place_of(step),
    taps,
    weight * polar((-384.0 * tone.decay).exp(), 384.0 * tone.angle),
  )
  spectrum.play(edit frame)
  for n, sample in samples_of([Mode { tone, weight }], frame.size) {
    expect frame[n].is_near(sample, 2e-9)
  }
}
