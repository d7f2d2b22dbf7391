// The straight line that takes a hit's resonators or its wash down to nothing.

// The seconds over which they fade out, once they've been edited.
pub const fade_time = 0.02

// The level at sample n is (end - n) / length, held between 0 and the ceiling. So a length of 1 is
// a dead stop.
pub data Fade { end: Size, length: Size = 1, ceiling: F64 = 1.0 } where length >= 1

pub fn Fade.level_at(self, position: Size) -> F64 { @level_before(F64(@end - position)) }

inline fn Fade.level_before(self, distance: F64) -> F64 {
  (distance / F64(@length)).clamp(0.0, @ceiling)
}

// Fades some samples, of which the first is at this position.
pub simd fn Fade.apply(self, edit samples: [F64], position: Size) {
  distance = @end - position
  if @ceiling == 1.0 and distance - samples.size >= @length { return }
  for n, edit sample in samples { sample *= @level_before(F64(distance) - F64(n)) }
}

// Returns a fade that heads for the goal from this one's level at a sample, so that the level never
// jumps or rises. It holds until the goal's line comes down to it. If that line is already lower,
// it falls at the same slope, and so ends late.
pub fn Fade.redirected(self, position: Size, goal: Fade) -> Fade {
  ceiling = @level_at(position)

  // Rounding down would lower the level a little with every turn. The margin is for a product that
  // should be whole.
  soonest = F64(position) + (ceiling * F64(goal.length) - 1e-6).ceil()
  Fade { end: soonest.to_int_clamped(goal.end, Size.largest()), length: goal.length, ceiling }
}

// The same, but it falls up to four times as steeply if that lets it end with the goal.
pub fn Fade.hurried(self, position: Size, goal: Fade) -> Fade {
  fitting = F64(goal.end - position) / @level_at(position) + 1e-6
  if 4.0 * fitting < F64(goal.length) { return @redirected(position, goal) }
  @redirected(position, Fade { ..goal, length: fitting.floor().to_int_clamped(1, goal.length) })
}
