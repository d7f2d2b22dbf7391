// The equations for one step of a least-squares fit to a sketch.

import ../sound/lanes { ComplexLanes, Lanes, complex_zeros, lane_count, zeros }
import ./factor { Factor, most_rows, start_of }
import ./sketch { Rows, Sketch }

// A factor needs an even size, so there may be a spare unknown.
pub type Equations {
  pub readonly count: Size,
  matrix: List<Lanes>,       // The slopes' products with each other, laid out as a factor is.
  pull: List<ComplexLanes>,  // Their products with what's left, in the real parts.
}
  where count < most_rows,
    pull.size == count.ceil_div(lane_count),
    matrix.size == start_of(pull.size)

// Each slope is how the fit's samples change with one unknown. A step of 1 in any of them counts as
// this much error, so one that changes nothing stays where it is.
pub fn Equations.new(sketch: Sketch, slopes: [Rows], left: Rows, stiffness: F64) -> Equations {
  require slopes.size < most_rows

  claim result.count == slopes.size

  var matrix = List.filled(start_of(slopes.size.ceil_div(lane_count)), zeros)
  var pull = List.filled(slopes.size.ceil_div(lane_count), complex_zeros)
  for panel, edit row in pull {
    edit columns = matrix[start_of(panel)..][..lane_count * (panel + 1)]
    for lane in 0..lane_count {
      own = lane_count * panel + lane
      columns[own].at[lane] = stiffness
      if own >= slopes.size { continue }
      for other in 0..=own {
        columns[other].at[lane] += sketch.product(slopes[own], slopes[other])
      }

      row.re.at[lane] = sketch.product(slopes[own], left)
    }
  }

  Equations { count: slopes.size, matrix, pull }
}

// Returns the step in each unknown. More damping gives a shorter, safer one.
pub fn Equations.solve(self, damping: F64) -> List<F64> {
  claim result.size == @count

  var matrix = copy @matrix, steps = copy @pull
  for panel in 0..@pull.size {
    edit diagonal = matrix[start_of(panel)..][lane_count * panel..][..lane_count]
    for lane, edit column in diagonal { column.at[lane] *= 1.0 + damping }
  }

  factor = Factor.of(matrix, @count.round_up(2))
  factor.divide(edit steps, 0)
  factor.divide_back(edit steps)
  List.filled_by(@count, at => steps[at / lane_count].re.at[at % lane_count])
}
