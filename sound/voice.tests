import ./hit { Resonator }

test "a voice that has played for millennia stops, and can be struck again" {
  level = Resonator { frequency: 0.0, ring: 1e300, amplitude: 1.0 }
  var voice = Voice(Hit { sample_rate: 8000, onset: 0, resonators: [level], attack: [] })
  var buffer = [F32(9); 100]
  voice.strike()
  (voice.position, voice.frame_start, voice.frame_end) = (longest_play, longest_play, longest_play)
  voice.fill(edit buffer)
  expect buffer.all(x => x == 1.0) and not voice.is_finished()
  voice.fill(edit buffer)
  expect buffer.all(x => x == 0.0) and voice.is_finished()
  voice.strike()
  voice.fill(edit buffer)
  expect buffer.all(x => x == 1.0)
}
