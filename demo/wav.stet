// Just enough of the WAV format for the demo.

import resonators { SampleRate }

pub data Sound { rate: SampleRate, samples: List<F32> }

pub type WavError = malformed | unsupported | too_large

WavError is Shown {
  fn text(self) -> Text {
    match self {
      :malformed => "that isn't a complete WAV file"
      :unsupported => "the samples have to be 16, 24 or 32-bit integers, or 32-bit floats"
      :too_large => "the sound doesn't fit in a WAV file"
    }
  }
}

table Encoding | tag: u16 | width: Size {
  int16        | 1        | 2
  int24        | 1        | 3
  int32        | 1        | 4
  float32      | 3        | 4
}

data Format { encoding: Encoding, channels: Size, rate: SampleRate }

// Reads a file, and mixes its channels down to one.
pub fn decode(file: [u8]) -> Sound fails WavError {
  if not file.starts_with("RIFF") or file.slice(8, 12) != "WAVE".bytes { fail :malformed }
  format = read_format(find_chunk(file[12..], "fmt ") else fail :malformed)
  data = find_chunk(file[12..], "data") else fail :malformed

  width = format.encoding.width
  if data.size % (width * format.channels) != 0 { fail :malformed }
  samples = data.chunks(width * format.channels).map(frame => {
    F32(
      frame.chunks(width).map(bytes => read_sample(bytes, format.encoding)).sum()
        / F64(format.channels)
    )
  })

  Sound { rate: format.rate, samples }
}

fn find_chunk(chunks: [u8], name: Str) -> [u8]? {
  var at = 0
  while at < chunks.size {
    size = Int(try chunks.le32(at + 4))
    if chunks[at..].starts_with(name) { return chunks.slice(at + 8, at + 8 + size) }
    at += 8 + size + size % 2
  }

  none
}

fn read_format(chunk: [u8]) -> Format fails WavError {
  if chunk.size < 16 { fail :malformed }
  (channels, bits) = (Int(chunk.load_le16(2)), Int(chunk.load_le16(14)))
  rate = SampleRate.of(chunk.load_le32(4)) else fail :malformed
  if channels == 0 { fail :malformed }

  // An extensible header has its real tag further on.
  tag = chunk.le16(if chunk.load_le16(0) == 0xfffe { 24 } else { 0 }) else fail :malformed
  encoding =
    Encoding.all.first_where(e => e.tag == tag and 8 * e.width == bits) else fail :unsupported
  Format { encoding, channels, rate }
}

fn read_sample(bytes: [u8], encoding: Encoding) -> F64 {
  // Filling the word from the top puts every width on the same scale.
  var word: u32 = 0
  for byte in bytes { word = (word >> 8) | (u32(byte) << 24) }
  if encoding is :float32 { F64(F32.from_bits(word)) } else { F64(i32.wrap(word)) / F64(1 << 31) }
}

// Writes 32-bit floats, so that an edit that is louder than the recording doesn't clip.
pub fn encode(sound: Sound) -> List<u8> fails WavError {
  file_size = u32.of(36 + 4 * sound.samples.size) else fail :too_large
  byte_rate = u32.of(4 * Int(sound.rate)) else fail :too_large

  var file = copy "RIFF".bytes
  file.put_le32(file_size)
  file.extend("WAVEfmt ")
  file.put_le32(16)
  file.put_le16(Encoding.float32.tag)
  file.put_le16(1)  // Channels.
  file.put_le32(sound.rate)
  file.put_le32(byte_rate)
  file.put_le16(4)   // Bytes in a frame.
  file.put_le16(32)  // Bits in a sample.
  file.extend("data")
  file.put_le32(file_size - 36)
  for sample in sound.samples { file.put_le32(sample.bits()) }

  file
}
