import codec

// A file at 8 kHz, with a chunk of odd length before its samples.
fn file_of(tag: u16, channels: u16, bits: u16, data: [u8]) -> List<u8> {
  var file = concat(["RIFF....WAVEfmt ", u32(40).le_bytes(), u16(0xfffe).le_bytes()])
  file.extend(concat([channels.le_bytes(), u32(8000).le_bytes(), "......", bits.le_bytes()]))
  file.extend(concat(["........", tag.le_bytes(), ".............."]))
  file + concat(["note", u32(1).le_bytes(), "x.data", u32(data.size).le_bytes(), data])
}

test "what is written reads back the same" (samples: List<i16>) {
  sound = Sound { rate: 44_100, samples: samples.map(x => F32(x) / 1000.0) }
  expect decode(encode(sound)) == sound
}

test "integers of each width are read, and channels are mixed" {
  expect decode(file_of(1, 1, 16, [0, 0x40, 0, 0x80])).samples == [0.5, -1.0]
  expect decode(file_of(1, 2, 24, [0, 0, 0x40, 0, 0, 0x80])).samples == [-0.25]
  expect decode(file_of(1, 1, 32, [0, 0, 0, 0xc0])) == Sound { rate: 8000, samples: [-0.5] }
}

test "a plain stereo file, as Python's wave module wrote it, is read" {
  hex = "524946462c00000057415645666d7420100000000100020044ac000010b1020004001000"
    + "64617461080000000040002000800000"
  file = codec.from_hex(hex) else panic("it's hex")
  expect decode(file) == Sound { rate: 44_100, samples: [0.375, -0.5] }
}

test "a file that can't be read is refused" {
  file = file_of(1, 1, 16, [1, 2, 3, 4])
  expect decode(file[..each(0..file.size)]) fails :malformed
  expect decode(file_of(1, 0, 16, [])) fails :malformed
  expect decode(file_of(1, 1, 8, [])) fails :unsupported
}
