// Times a plugin's work: it analyzes a kit, and then plays it. Build it with `stet build`.

import cli
import resonators { Controls, Voice, analyze }
import ./kit { kit_size, rate }

const polyphony = 32
const buffer_size = 128
const strikes_a_second = 16

// Analyzes a kit of 48 hits, and plays it with 32 voices.
data Arguments {
  seconds: Size = 300,  // how long to play for
  moving: Size = 8,     // how many of the 32 voices have their controls moved on every buffer
}

Arguments is cli.Cli

fn main() -> u8 {
  arguments = cli.read<Arguments>("load") catch e { return cli.report(e) }
  var voices = analyze_kit()
  play(edit voices, arguments)
  0
}

// Making a voice allocates, so each hit's is made before the playing starts.
fn analyze_kit() -> List<Voice> {
  var voices = List<Voice>(), drums = 0s, metal = 0s, count = 0, depth = 0.0
  for number in 0..kit_size {
    recording = kit.record(number)
    start = Clock.monotonic()
    analysis = analyze(recording.samples, rate, recording.budget)
    count += analysis.hit.resonators.size
    depth += 10.0 * (analysis.errors[0] / analysis.errors[analysis.errors.size - 1]).log10()
    voices.push(Voice(take analysis.hit))
    took = Clock.monotonic() - start
    if recording.budget > 32 { metal += took } else { drums += took }
  }

  Console.print("{count} resonators, and a mean error of -{(depth / kit_size).to_fixed(4)} dB")
  Log.line("analysis: {drums.ms()} ms for the drums, and {metal.ms()} ms for the metal")
  voices
}

// The hits are struck in turn, and each takes the place of the oldest of the 32 that are playing.
fn play(edit voices: [Voice], arguments: Arguments) {
  var playing = List.filled_by(polyphony, slot => kit_size - polyphony + slot)
  var buffer = [F32(0); buffer_size], strikes: Size = 0, energy = 0.0
  start = Clock.monotonic()
  for at in 0..arguments.seconds * rate by buffer_size {
    if at * strikes_a_second >= strikes * rate {
      playing[strikes % polyphony] = strikes % kit_size
      voices[strikes % kit_size].set_controls(Controls {})
      voices[strikes % kit_size].strike()
      strikes += 1
    }

    var mix = [F32(0); buffer_size]
    for slot, number in playing {
      edit voice = voices[number]
      if slot < arguments.moving { voice.set_controls(controls_at(F64(at) / rate + F64(slot))) }
      voice.fill(edit buffer)
      for n in 0..buffer_size { mix[n] += buffer[n] }
    }

    energy += F64(mix[0]) * F64(mix[0])
  }

  Log.line("playing: {(Clock.monotonic() - start).ms()} ms")
  Console.print("{strikes} strikes, with an energy of {energy.to_fixed(1)}")
}

fn controls_at(seconds: F64) -> Controls {
  sway = (2.0 * seconds).sin()
  Controls { pitch: 5.0 * sway, ring: 1.25 + 0.75 * sway, attack: 1.0 - 0.5 * sway }
}
