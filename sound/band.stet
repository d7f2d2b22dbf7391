// The bands that a wash is measured and played in. They're each about 90 Hz wide at the bottom, and
// about half an octave at the top.

import ./hit { SampleRate }
import ./lanes { Lanes, lane_count }

pub const band_count = 2 * lane_count

// A number for each band, from the lowest up.
pub type PerBand = [Lanes; 2]

pub inline fn per_band(value: fn(Size) -> F64) -> PerBand {
  [Lanes.by(k => value(k)), Lanes.by(k => value(lane_count + k))]
}

// The samples that a spectrum is taken over. The fewest give each band one bin.
pub type Span = Int where 32 <= it <= 8192 and it.is_power_of_two()

// Returns the span that is nearest to 20 ms.
pub fn span_at(rate: SampleRate) -> Span {
  1 << (0.02 * F64(rate)).log2().round().to_int_clamped(5, 13)
}

// Returns a band's first bin in such a spectrum, or for `band_count`, the one after the last.
pub fn first_bin(band: Size, span: Span) -> Size {
  if band >= band_count { return span / 2 + 1 }
  edge = 4.0 * ((1.0 + F64(span) / 8.0).pow(F64(band) / band_count) - 1.0)
  max(band, edge.ceil().to_int_clamped(0, span / 2))
}
