// Fits a few partials to a sketch by least squares, with the bend and the fade that they share.
//
// The pursuit can't do this. Its products have closed forms only while the pitch is steady, and a
// bend has to be tuned together with every frequency and phase. So this works sample by sample.

import math { pi, tau }
import cpu/simd512
import ../sound/complex { Complex }
import ../sound/lanes {
  ComplexLanes, Lanes, complex_zeros, halved, lane_count, ones, rotation, zeros,
}
import ../sound/warp { Warp }
import ./equations { Equations }
import ./focus { strongest_tone }
import ./sketch { Rows, Sketch, blank, positions_of }

// These are enough to settle a bend. The pursuit finds whatever else rings.
pub const most_partials = 12

// This many terms follow a fall in semitones to within a thousandth of a radian, and come near to
// one with a corner.
pub const most_terms = 6

// A bend whose time is under this many seconds is over with the click.
const shortest_time = 0.005

// A bend that there's no guess for starts with this time.
pub const typical_time = 0.03

// A curve of fewer radians than this isn't worth a bend.
pub const least_curve = 0.01

// A longer fade could stand in for the partials' own decay.
const longest_fade_share = 0.8

// The fit has settled once a step removes less than this share of the error.
const least_progress = 0.02

// The decay and the angle are for one of the sketch's samples.
pub data Partial { decay: F64, angle: F64, amplitude: F64, phase: F64 }

pub fn Partial.energy(self) -> F64 { @amplitude * @amplitude / (4.0 * @decay) }

// Whether they have over a tenth of their energy in common.
pub fn Partial.overlaps(self, other: Partial) -> Bool {
  gap = Complex { re: @decay + other.decay, im: @angle - other.angle }
  4.0 * @decay * other.decay > 0.1 * gap.size_squared()
}

pub type Fit {
  pub readonly warp: Warp,
  pub readonly fade: F64,  // Its length, up to the sketch's end.
  pub readonly partials: List<Partial>,
  pub readonly error: F64,
  opening_weight: F64,  // It scales the opening's samples, so that a click counts for less.
} where partials.size <= most_partials, warp.depths.size <= most_terms

// Starts with no partials, which leave all of the sketch.
pub fn Fit.new(sketch: Sketch, bend: Warp, fade: F64) -> Fit {
  require bend.depths.size <= most_terms

  claim result.partials.is_empty()

  warp = Warp(allowed_time(bend.time, sketch), copy bend.depths)
  Fit { warp, fade, partials: [], error: 0.0, opening_weight: 1.0 }.measured(sketch)
}

// A bend that is slower than half of the sketch couldn't be told from a change of frequency.
fn allowed_time(time: F64, sketch: Sketch) -> F64 {
  time.clamp(shortest_time * sketch.rate, F64(sketch.size * lane_count) / 2.0)
}

fn Fit.measured(take self, sketch: Sketch) -> Fit {
  claim result.partials.size == old @partials.size

  left = @left(sketch, @frame(sketch))
  Fit { ..self, error: sketch.product(left, left) }
}

// What the partials share at each sample: its weight in the fit, that times the fade, and its
// position plus the bend's lead.
data Frame { weights: Rows, levels: Rows, clock: Rows }

simd fn Fit.frame(self, sketch: Sketch) -> Frame {
  simd512.enable()
  var frame = Frame { weights: blank, levels: blank, clock: blank }
  for row in 0..sketch.size {
    at = positions_of(row)
    weights = sketch.known[row]
      * Lanes.by(k => if at.at[k] < sketch.opening { @opening_weight } else { 1.0 })
    frame.weights[row] = weights
    frame.levels[row] = weights * ((Lanes.all(sketch.end) - at) * (1.0 / @fade)).at_most(1.0)
    frame.clock[row] = at + @warp.at(at).1
  }

  frame
}

// A row of a partial's samples, in the real parts, but for its amplitude.
inline fn Frame.wave(self, partial: Partial, row: Size) -> ComplexLanes {
  require row < @clock.size

  fallen = (positions_of(row) * (partial.decay / F64(2).ln())).at_most(200.0)
  @turn(partial, row).scaled(halved(fallen) * @levels[row])
}

inline fn Frame.turn(self, partial: Partial, row: Size) -> ComplexLanes {
  require row < @clock.size

  rotation((@clock[row] * partial.angle + Lanes.all(partial.phase)) * (1.0 / tau))
}

simd fn Fit.left(self, sketch: Sketch, frame: Frame) -> Rows {
  simd512.enable()
  var left = blank
  for row in 0..sketch.size { left[row] = sketch.samples[row] * frame.weights[row] }
  for partial in @partials {
    for row in 0..sketch.size { left[row] -= frame.wave(partial, row).re * partial.amplitude }
  }

  left
}

// How far the strongest partial's phase is ahead of a straight line, in radians, from well after
// the click and for as long as it's loud. It's below 0 for a pitch that rises.
pub fn Fit.curve(self, sketch: Sketch) -> F64 {
  strongest = @partials.max_by(partial => partial.energy()) else return 0.0
  (start, span) = (2.0 * sketch.opening, min(1.0 / strongest.decay, F64(sketch.size * lane_count)))
  (first, last) = (@warp.lead_at(start), @warp.lead_at(start + span))
  strongest.angle * (@warp.lead_at(start + span / 3.0) - first - (last - first) / 3.0)
}

// As in the pursuit, the opening's error never counts for more than half of the late error.
pub fn Fit.reweighed(self, sketch: Sketch) -> Fit {
  late = Fit { ..self, opening_weight: 0.0 }.measured(sketch).error
  early = Fit { ..self, opening_weight: 1.0 }.measured(sketch).error - late
  share = if early > 0.5 * late { 0.5 * late / early } else { 1.0 }
  Fit { ..self, error: late + share * early, opening_weight: share.sqrt() }
}

// Adds the partial that best matches what's left.
pub simd fn Fit.with_partial(self, sketch: Sketch) -> Fit {
  require @partials.size < most_partials

  frame = @frame(sketch)
  left = @left(sketch, frame)
  var heard = blank
  for row in 0..sketch.size { heard[row] = left[row] * frame.levels[row] }
  tone = strongest_tone(sketch, heard, frame.clock)
  decay = tone.decay.clamp(sketch.slowest, sketch.fastest)
  var partial = Partial { decay, angle: tone.angle, amplitude: 1.0, phase: 0.0 }

  var products = complex_zeros, own = zeros
  for row in 0..sketch.size {
    wave = frame.wave(partial, row)
    (products, own) = (wave.scale_add(left[row], products), own + wave.size_squared())
  }

  weight = sum_of(products).conjugate() * (2.0 / own.at.sum())
  (partial.amplitude, partial.phase) = (weight.size(), weight.im.atan2(weight.re))
  Fit { ..self, partials: @partials + [partial] }.measured(sketch)
}

inline fn sum_of(row: ComplexLanes) -> Complex {
  Complex { re: row.re.at.sum(), im: row.im.at.sum() }
}

// Drops each partial that overlaps a stronger one.
pub fn Fit.without_overlaps(self, sketch: Sketch) -> Fit {
  partials = @partials.filter(
    own => not @partials.any(other => other.energy() > own.energy() and other.overlaps(own))
  )

  Fit { ..self, partials }.measured(sketch)
}

// Makes the partials steady, with the phases that they had once the bend was over.
pub fn Fit.without_bend(self, sketch: Sketch) -> Fit {
  lead = @warp.lead_at(sketch.end)
  partials = @partials.map(own => Partial { ..own, phase: own.phase + own.angle * lead })
  Fit { ..self, partials, warp: Warp(@warp.time, []) }.measured(sketch)
}

// The new term has no depth yet.
pub fn Fit.with_term(self) -> Fit {
  require @warp.depths.size < most_terms

  Fit { ..self, warp: Warp(@warp.time, @warp.depths + [0.0]) }
}

pub fn Fit.with_fade(self, sketch: Sketch, length: F64) -> Fit {
  Fit { ..self, fade: min(length, longest_fade_share * sketch.end) }.measured(sketch)
}

// Each partial has four unknowns. The fade's length, the bend's time and its depths follow them.
type Unknown = decay | angle | amplitude | phase

// What a step of 1 in any unknown counts as. Many terms have large depths that mostly cancel.
fn Fit.stiffness(self) -> F64 {
  @error * if @warp.depths.size < 4 { 1e-2 } else { 1e-5 }
}

fn Fit.unknowns(self) -> Size { 4 * @partials.size + 2 + @warp.depths.size }

// Returns how the fit's samples change with each unknown. One that's held changes nothing.
simd fn Fit.slopes(
  self,
  sketch: Sketch,
  frame: Frame,
  holds_fade: Bool,
  holds_time: Bool,
) -> List<Rows> {
  claim result.size == @unknowns()

  simd512.enable()
  var slopes = List.filled(@unknowns(), blank), sum = blank, turning = blank
  for index, partial in @partials {
    edit own = slopes[4 * index..][..4]
    for row in 0..sketch.size {
      wave = frame.wave(partial, row) * partial.amplitude
      own[Int(Unknown.decay)][row] = -wave.re * positions_of(row)
      own[Int(Unknown.angle)][row] = -wave.im * frame.clock[row]
      (own[Int(Unknown.amplitude)][row], own[Int(Unknown.phase)][row]) = (wave.re, -wave.im)
      (sum[row], turning[row]) = (sum[row] + wave.re, turning[row] - wave.im * partial.angle)
    }
  }

  edit shared = slopes[4 * @partials.size..]
  for row in 0..sketch.size {
    at = positions_of(row)
    if not holds_fade {
      shared[0][row] =
        Lanes.by(k => if sketch.end - at.at[k] < @fade { -sum[row].at[k] } else { 0.0 })
    }

    if not holds_time {
      shared[1][row] = turning[row] * (frame.clock[row] - at * @warp.at(at).0)
    }

    left = halved((at * (1.0 / (@warp.time * F64(2).ln()))).at_most(100.0))
    var power = ones
    for term, edit slope in shared[2..] {
      power = power * left
      slope[row] = turning[row] * (ones - power) * (@warp.time / F64(term + 1))
    }
  }

  slopes
}

fn Fit.moved(self, sketch: Sketch, steps: [F64], share: F64) -> Fit {
  require steps.size == @unknowns()

  claim result.partials.size == @partials.size

  partials = List.filled_by(@partials.size, index => {
    (partial, own) = (@partials[index], steps[4 * index..][..4])
    decay = partial.decay + share * own[Int(Unknown.decay)]
    Partial {
      decay: decay.clamp(sketch.slowest, sketch.fastest),
      angle: (partial.angle + share * own[Int(Unknown.angle)]).clamp(0.0, pi),
      amplitude: partial.amplitude * (1.0 + share * own[Int(Unknown.amplitude)]),
      phase: partial.phase + share * own[Int(Unknown.phase)],
    }
  })

  // A phase has its angle times each depth, so the step is made in the first partial's products.
  ratio = if partials.is_empty() { 1.0 } else { @partials[0].angle / partials[0].angle }
  shared = steps[4 * @partials.size..]
  depths = List.filled_by(
    @warp.depths.size,
    term => @warp.depths[term] + share * shared[2 + term] * ratio.clamp(0.1, 10.0),
  )

  time = allowed_time(@warp.time * (share * shared[1]).exp(), sketch)
  Fit { ..self, partials, warp: Warp(time, depths) }.with_fade(
    sketch,
    @fade * (share * shared[0]).exp(),
  )
}

// Takes up to this many Gauss-Newton steps, each of which lowers the error.
pub fn Fit.settled(take self, sketch: Sketch, most_steps: Size, holds_fade: Bool = false) -> Fit {
  var fit = self
  for _ in 0..most_steps {
    before = fit.error
    fit = fit.stepped(sketch, holds_fade) else break
    if not (fit.error < (1.0 - least_progress) * before) { break }
  }

  fit
}

fn Fit.stepped(self, sketch: Sketch, holds_fade: Bool) -> Fit? {
  frame = @frame(sketch)
  slopes = @slopes(sketch, frame, holds_fade, holds_time: false)
  equations = Equations(sketch, slopes, @left(sketch, frame), @stiffness())
  for damping in [1e-10, 1e-4, 1e-1] {
    steps = equations.solve(damping)
    for share in [1.0, 0.4, 0.1] {
      next = @moved(sketch, steps, share)
      if next.error < @error { return next }
    }
  }

  none
}

// A step can only mend a phase that is out by a radian or so, and a rough bend may be out by many
// turns. This follows the first partial's phase through them all, and fits a bend of this time and
// this many terms to it, whether or not that lowers the error.
pub fn Fit.tracked(self, sketch: Sketch, time: F64, terms: Size) -> Fit {
  require terms <= most_terms

  partial = @partials.first() else return self

  // One term's time is tuned as well. With several, almost any time will do, so it would wander.
  depths = if terms == 1 { copy @warp.depths.first_items(1) } else { List.filled(terms, 0.0) }
  start = Fit { ..copy self, warp: Warp(allowed_time(time, sketch), depths) }
  (frame, start_frame) = (@frame(sketch), start.frame(sketch))
  var slopes = start.slopes(sketch, start_frame, holds_fade: true, holds_time: terms > 1)
  (slopes[Int(Unknown.decay)], slopes[Int(Unknown.amplitude)]) = (blank, blank)

  var left = blank, ahead = 0.0
  for row, heard in heard_near(partial, sketch, frame) {
    turns = (heard.im.atan2(heard.re) - ahead) / tau
    ahead += tau * (turns - turns.round())
    bent = (frame.clock[row] - start_frame.clock[row]) * partial.angle
    left[row] = slopes[Int(Unknown.phase)][row] * (bent + Lanes.all(ahead))
  }

  start.moved(sketch, Equations(sketch, slopes, left, start.stiffness()).solve(1e-12), 1.0)
}

// Returns the sound within a quarter of a partial's frequency, for each row. Its phase is how far
// the sound is ahead of the partial. It's smoothed in both directions, so that it doesn't lag.
fn heard_near(partial: Partial, sketch: Sketch, frame: Frame) -> List<Complex> {
  claim result.size == sketch.size

  var heard = List.filled_by(sketch.size, row => {
    samples = sketch.samples[row] * frame.weights[row] * partial.amplitude
    sum_of(frame.turn(partial, row).scaled(samples)).conjugate()
  })

  kept = List.filled_by(sketch.size, row => {
    (-0.25 * partial.angle * (frame.clock[row].at[7] - frame.clock[row].at[0]).abs()).exp()
  })

  for row in 1..sketch.size { heard[row] += (heard[row - 1] - heard[row]) * kept[row] }
  for row in reverse 1..sketch.size { heard[row - 1] += (heard[row] - heard[row - 1]) * kept[row] }
  heard
}
