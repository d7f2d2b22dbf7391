import random
import resonators { Bend, Hit, Resonator }
import system { FakeDisk, FakeEnv, FakeLog, FakeStdout }

fn one_tone(frequency: F64, ring: F64, size: Size, take bend: Bend? = none) -> List<F32> {
  tone = Resonator { frequency, ring, amplitude: 0.5 }
  hit = Hit { sample_rate: 2000, onset: 0, resonators: [tone], attack: [], bend }
  resonators.render(hit, tail: size)
}

fn disk_with_hit() -> FakeDisk {
  var disk = FakeDisk.new()
  disk.files["hit.wav"] = wav.encode(Sound {
    rate: 2000,
    samples: one_tone(100.0, 0.1, 200),
  }) catch _ {
    panic("a short sound fits")
  }

  disk
}

with Fs, Disk, FileInfo, FileControl = disk_with_hit()

test "the demo lists a file's resonators, and saves it an octave up and twice as long" {
  var stdout = FakeStdout.new()
  env = FakeEnv { arguments: ["hit.wav", "--out", "new.wav", "--pitch", "12", "--ring", "2"] }
  code = with Console = edit stdout, Log = FakeLog.new(), Env = env { main() }
  expect code == 0
  expect stdout.out.utf8_lossy().lines()[1].words().list()[..3] == ["100.0", "0.10", "0.500"]

  (saved, expected) = (wav.decode(io.read("new.wav")).samples, one_tone(200.0, 0.2, 400))
  expect saved.size == 400 and every n in 0..400 { saved[n].is_near(expected[n], 0.002) }
}

test "the demo says how sharp a drum starts, if its pitch falls" {
  kick = one_tone(60.0, 0.5, 600, Bend { time: 0.03, depths: [1.5] })
  io.save("kick.wav", wav.encode(Sound { rate: 2000, samples: kick }))
  var stdout = FakeStdout.new()
  env = FakeEnv { arguments: ["kick.wav"] }
  expect (with Console = edit stdout, Log = FakeLog.new(), Env = env { main() }) == 0
  lines = stdout.out.utf8_lossy().lines()
  expect lines.size == 3 and lines[1].words().list()[0] == "60.0"
  expect lines[2] == "They start at 2.50 times these frequencies, and fall to them."
}

test "the demo turns a hi-hat's wash down, and leaves its start" {
  var rng = random.new(1)
  hat = List.filled_by(400, n => F32(if n == 0 { 1.0 } else { 0.1 * rng.normal() }))
  io.save("hat.wav", wav.encode(Sound { rate: 2000, samples: hat }))
  env = FakeEnv { arguments: ["hat.wav", "--out", "new.wav", "--budget", "0", "--wash", "0.5"] }
  expect (with Console = FakeStdout.new(), Log = FakeLog.new(), Env = env { main() }) == 0
  saved = wav.decode(io.read("new.wav")).samples
  expect saved[..10] == hat[..10] and saved[20..] == hat[20..].map(x => 0.5 * x)
}

test "with a floor, the demo lists just the snare's ten partials" {
  set_time_limit(120s)
  var stdout = FakeStdout.new()
  env = FakeEnv { arguments: ["snare", "--floor", "30"] }
  expect (with Console = edit stdout, Log = FakeLog.new(), Env = env { main() }) == 0
  frequencies = stdout.out.utf8_lossy().lines().filter_map(line => line.words().first()?.to_float())
  expect frequencies.size == 10 and frequencies.all(frequency => frequency < 1000.0)
}

test "the demo fails on a bad floor" {
  env = FakeEnv { arguments: ["snare", "--floor", each("0", "-6")] }
  with Console = FakeStdout.new(), Log = FakeLog.new(), Env = env {
    expect main() fails :bad_options
  }
}
