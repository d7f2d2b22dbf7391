// A program that uses the package: it lists a hit's resonators, and saves a reshaped copy.

import cli
import io
import resonators { Analysis, Controls, Options }
import ./kit { Drum }
import ./wav { Sound }

type Ring = F64 where 0.0 < it <= 100.0, "has to be above 0, and at most 100"

// Reshapes how a drum hit rings.
data Arguments {
  source: cli.File,   // a WAV file, or one of kick, tom, snare, bell and cymbal
  out: cli.File?,     // where to save the reshaped hit
  budget: Size = 24,  // the most resonators to use
  floor: F64?,        // leave out resonators more than this many decibels below the peak
  pitch: F64 = 0.0,   // semitones to move it by
  ring: Ring = 1.0,   // how many times as long it rings
  attack: F64 = 1.0,  // how many times as loud its attack is
  wash: F64 = 1.0,    // how many times as loud its wires or wash are
}

Arguments is cli.Cli { source as "HIT" }

fn main() -> u8 {
  arguments = cli.read<Arguments>("demo") catch e { return cli.report(e) }
  sound = load(arguments.source.path())
  options = Options { floor: arguments.floor }
  analysis = resonators.analyze(sound.samples, sound.rate, arguments.budget, options)
  print_resonators(analysis)

  if arguments.out is some(out) {
    controls = Controls {
      pitch: arguments.pitch,
      ring: arguments.ring,
      attack: arguments.attack,
      wash: arguments.wash,
    }

    tail = (F64(sound.samples.size) * (controls.ring - 1.0)).to_int_clamped(0)
    samples = resonators.render(analysis.hit, controls, tail)
    io.save(out.path(), wav.encode(Sound { rate: sound.rate, samples }))
  }

  0
}

fn load(source: Path) -> Sound {
  drum = Drum.from_name("{source}") else return wav.decode(io.read(source))
  Sound { rate: 48_000, samples: drum.record(48_000, 1.5).samples }
}

fn print_resonators(analysis: Analysis) {
  print_row(["Hz", "ring (s)", "amplitude", "error (dB)"])
  for index, resonator in analysis.hit.resonators {
    error = 10.0 * (analysis.errors[index + 1] / analysis.errors[0]).log10()
    print_row([
      resonator.frequency.to_fixed(1),
      resonator.ring.to_fixed(2),
      resonator.amplitude.to_fixed(3),
      error.to_fixed(1),
    ])
  }

  if analysis.hit.bend is some(bend) {
    start = (1.0 + bend.depths.sum()).to_fixed(2)
    Console.print("They start at {start} times these frequencies, and fall to them.")
  }
}

fn print_row(cells: [Text]) {
  Console.print(cells.map(cell => cell.pad_start(12)).join(""))
}
