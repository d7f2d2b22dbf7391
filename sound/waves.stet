// Adds up decaying tones sample by sample, with a tone in each lane.
//
// A tone that doesn't decay has y[n + 4] = 2 cos(4 angle) y[n] - y[n - 4]. So a sample takes one
// fused multiply-add to make, and one to add to the sum at the tone's falling level. There are no
// tables to fill first, which suits tones that are retuned on every buffer.

import ./lanes { ComplexLanes, Lanes, complex_zeros, lane_count, sums_of, zeros }

// The most samples that are added up at once. The recurrence loses digits with the square of this.
pub const wave_size = 128

// Eight tones. Sample n of each is the real part of level * phase * (fall * turn)^n, where `turn`
// has a size of 1.
pub data Waves {
  level: Lanes = zeros,
  phase: ComplexLanes = complex_zeros,
  fall: Lanes = zeros,
  turn: ComplexLanes = complex_zeros,
}

// Moves the tones on by `wave_size` samples. One that has died away is silenced, before its level
// can become subnormal, which is slow.
pub inline fn Waves.advance(edit self) {
  var turn = @turn, fall = @fall
  for _ in 0..u64(wave_size).trailing_zeros() { (turn, fall) = (turn.squared(), fall * fall) }
  level = @level * fall
  @level = Lanes.by(k => if level.at[k].abs() < 1e-30 { 0.0 } else { level.at[k] })
  @phase = @phase * turn
}

// Adds the tones' first samples to `out`.
pub simd fn add_waves(edit out: [F64], groups: [Waves]) {
  require out.size <= wave_size, out.size % lane_count == 0

  var rows = [zeros; wave_size]
  edit sums = rows[..out.size]

  // Two groups at once share their loads and stores.
  for pair in 0..groups.size / 2 {
    var first = Run(groups[2 * pair]), second = Run(groups[2 * pair + 1])
    for step in 0..sums.size / 8 {
      edit eight = sums[8 * step..][..8]
      for n in 0..4 { eight[n] = second.add_even(n, first.add_even(n, eight[n])) }
      first.fall()
      second.fall()
      for n in 0..4 {
        eight[4 + n] = second.add_odd(n, first.add_odd(n, eight[4 + n]))
      }

      first.fall()
      second.fall()
    }
  }

  if groups.size % 2 == 1 {
    var last = Run(groups[groups.size - 1])
    for step in 0..sums.size / 8 {
      edit eight = sums[8 * step..][..8]
      for n in 0..4 { eight[n] = last.add_even(n, eight[n]) }
      last.fall()
      for n in 0..4 { eight[4 + n] = last.add_odd(n, eight[4 + n]) }
      last.fall()
    }
  }

  for step in 0..sums.size / 8 {
    total = sums_of(sums[8 * step..][..8])
    edit samples = out[8 * step..][..8]
    for k in 0..lane_count { samples[k] += total.at[k] }
  }
}

// The next two fours of a group's samples, but for their level.
data Run { even: [Lanes; 4], odd: [Lanes; 4], twice_cosine: Lanes, level: Lanes, drop: Lanes }

inline fn Run.new(waves: Waves) -> Run {
  (turn, fall) = (waves.turn.squared().squared(), waves.fall * waves.fall)
  Run {
    even: first_four(waves.phase, waves),
    odd: first_four(waves.phase * turn, waves),
    twice_cosine: turn.re + turn.re,
    level: waves.level,
    drop: fall * fall,
  }
}

inline fn first_four(phase: ComplexLanes, waves: Waves) -> [Lanes; 4] {
  (push, drag) = ((waves.turn.re + waves.turn.re) * waves.fall, waves.fall * waves.fall)
  second = (phase * waves.turn).re * waves.fall
  third = second.mul_add(push, -(phase.re * drag))
  [phase.re, second, third, third.mul_add(push, -(second * drag))]
}

inline fn Run.add_even(edit self, n: Size, sum: Lanes) -> Lanes {
  added = @even[n].mul_add(@level, sum)
  @even[n] = @odd[n].mul_add(@twice_cosine, -@even[n])
  added
}

inline fn Run.add_odd(edit self, n: Size, sum: Lanes) -> Lanes {
  added = @odd[n].mul_add(@level, sum)
  @odd[n] = @even[n].mul_add(@twice_cosine, -@odd[n])
  added
}

inline fn Run.fall(edit self) { @level = @level * @drop }
