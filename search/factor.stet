// The Cholesky factor of a symmetric matrix, laid out for SIMD.
//
// Its rows come in panels of eight, and a panel's columns are each one vector. The last eight are
// the square on the diagonal, of which only the part below the diagonal is kept.
//
// A solve is limited by reading the factor, so it takes two vectors at once. They're the real and
// the imaginary parts of one list, with a row for each panel.

import ../sound/complex { Complex }
import ../sound/lanes { ComplexLanes, Lanes, complex_zeros, lane_count, sums_of, zeros }

// A factor with more rows would take petabytes.
pub const most_rows = 1 << 25

pub type Factor {
  pub readonly size: Size = 0,
  columns: List<Lanes> = [],
  inverses: List<Lanes> = [],  // The reciprocals of the diagonal, and 0 for a row that isn't there.
}
  where size <= most_rows,
    size % 2 == 0,
    size <= lane_count * inverses.size < size + lane_count,
    columns.size == start_of(inverses.size)

pub fn Factor.new() -> Factor { Factor {} }

// Where a panel's columns start.
pub inline fn start_of(panel: Size) -> Size {
  require panel <= most_rows

  4 * panel * (panel + 1)
}

// Factors a matrix that has this layout, in place. Whatever is above its diagonal or past its last
// row is ignored, and only has to be finite.
pub fn Factor.of(take matrix: List<Lanes>, size: Size) -> Factor {
  require size <= most_rows, size % 2 == 0, matrix.size == start_of(size.ceil_div(lane_count))

  claim result.size == size

  var columns = matrix, inverses = List.filled(size.ceil_div(lane_count), zeros)
  for panel in 0..inverses.size {
    (start, end) = (start_of(panel), start_of(panel + 1))
    solve_panel(edit columns[start..end], columns[..start], inverses[..panel])
    inverses[panel] = finish_panel(edit columns[start..end], size - lane_count * panel)
  }

  Factor { size, columns, inverses }
}

// Works out a panel's columns before its diagonal, from the panels above it.
simd fn solve_panel(edit panel: [Lanes], columns: [Lanes], inverses: [Lanes]) {
  require inverses.size <= most_rows, columns.size == start_of(inverses.size)
  require panel.size >= lane_count * inverses.size

  for above, scales in inverses {
    edit own = panel[..lane_count * (above + 1)]
    other = columns[start_of(above)..][..own.size]
    var square = reduced(own, other)
    diagonal = other[own.size - 8..][..8]
    for column in 0..8 {
      square[column] = square[column] * scales.at[column]
      eliminate(edit square, column, diagonal[column])
    }

    edit solved = own[own.size - 8..][..8]
    for column in 0..8 { solved[column] = square[column] }
  }
}

// Factors a panel's square on the diagonal, and returns the diagonal's reciprocals.
simd fn finish_panel(edit panel: [Lanes], rows: Int) -> Lanes {
  require panel.size >= 8

  var square = reduced(panel, panel), inverses = zeros
  for column in 0..8 {
    inverse = if column < rows { 1.0 / square[column].at[column].sqrt() } else { 0.0 }
    inverses.at[column] = inverse
    below = Lanes.by(k => if k > column { square[column].at[k] * inverse } else { 0.0 })
    square[column] = below
    eliminate(edit square, column, below)
  }

  edit solved = panel[panel.size - 8..][..8]
  for column in 0..8 { solved[column] = square[column] }
  inverses
}

// The last eight of a panel's columns, less the products of the earlier ones with another panel's.
inline fn reduced(own: [Lanes], other: [Lanes]) -> [Lanes; 8] {
  require own.size == other.size, own.size >= 8

  earlier = own.size - 8
  var square = [zeros; 8]
  for k in 0..8 { square[k] = own[earlier + k] }
  for column in 0..earlier {
    for k in 0..8 {
      square[k] = own[column].mul_add(-Lanes.all(other[column].at[k]), square[k])
    }
  }

  square
}

inline fn eliminate(edit square: [Lanes; 8], column: Size, below: Lanes) {
  for later in 0..8 {
    if later > column {
      square[later] = square[column].mul_add(-Lanes.all(below.at[later]), square[later])
    }
  }
}

// Adds two rows to the matrix. `products` has their entries in the columns that it already has. Of
// their own two columns, `diagonal` has the entries on the diagonal and `cross` the one off it.
pub fn Factor.push(edit self, take products: List<ComplexLanes>, diagonal: Complex, cross: F64) {
  require products.size == @size.ceil_div(lane_count), @size < most_rows

  claim @size == old @size + 2

  var rows = products
  @divide(edit rows, 0)
  (squares, mixed) = inner_products(rows)
  first = (diagonal.re - squares.re).sqrt()
  below = (cross - mixed) / first
  second = (diagonal.im - squares.im - below * below).sqrt()

  (panel, lane) = (@size / lane_count, @size % lane_count)
  open_panel(edit @columns, edit @inverses, panel)
  edit own = @columns[start_of(panel)..][..lane_count * (panel + 1)]
  for column in 0..@size {
    entries = rows[column / lane_count].lane(column % lane_count)
    (own[column].at[lane], own[column].at[lane + 1]) = (entries.re, entries.im)
  }

  own[@size].at[lane + 1] = below
  (@inverses[panel].at[lane], @inverses[panel].at[lane + 1]) = (1.0 / first, 1.0 / second)
  @size += 2
}

// Makes this panel the last one, if it isn't already.
fn open_panel(edit columns: List<Lanes>, edit inverses: List<Lanes>, panel: Size) {
  require panel <= inverses.size <= panel + 1, panel < most_rows
  require columns.size == start_of(inverses.size)

  claim inverses.size == panel + 1 and columns.size == start_of(inverses.size)
  claim columns.size == start_of(panel) + lane_count * (panel + 1)

  if panel < inverses.size { return }
  inverses.push(zeros)
  columns.grow_by(lane_count * inverses.size, zeros)
}

// Takes back the two rows that were added last.
pub fn Factor.pop(edit self) {
  require @size >= 2

  claim @size == old @size - 2

  @size -= 2
  (panel, lane) = (@inverses.size - 1, @size % lane_count)
  if lane == 0 {
    @inverses.truncate(panel)
    @columns.truncate(start_of(panel))
    return
  }

  for edit column in @columns[start_of(panel)..] { column.at[lane..].fill(0.0) }
  @inverses[panel].at[lane..].fill(0.0)
}

// Divides two vectors by the factor. Their rows before `first` have been divided already.
pub simd fn Factor.divide(self, edit rows: [ComplexLanes], first: Size) {
  require rows.size == @size.ceil_div(lane_count)

  for panel in first..rows.size {
    own = @columns[start_of(panel)..][..lane_count * (panel + 1)]
    var sums = [complex_zeros; 4]
    for earlier, solved in rows[..panel] {
      columns = own[lane_count * earlier..][..8]
      for k in 0..8 {
        sums[k % 4] = ComplexLanes.all(solved.lane(k)).scale_add(columns[k], sums[k % 4])
      }
    }

    (diagonal, inverses) = (own[lane_count * panel..][..8], @inverses[panel])
    var row = (rows[panel] - ((sums[0] + sums[1]) + (sums[2] + sums[3]))).scaled(inverses)
    for k in 0..7 {
      row = ComplexLanes.all(row.lane(k)).scale_add(-(diagonal[k] * inverses), row)
    }

    rows[panel] = row
  }
}

// Divides two vectors by the factor's transpose.
pub simd fn Factor.divide_back(self, edit rows: [ComplexLanes]) {
  require rows.size == @size.ceil_div(lane_count)

  for panel in reverse 0..rows.size {
    var re = [zeros; 8], im = [zeros; 8]
    for later in panel + 1..rows.size {
      (columns, solved) = (@columns[start_of(later) + lane_count * panel..][..8], rows[later])
      for k in 0..8 {
        (re[k], im[k]) =
          (columns[k].mul_add(solved.re, re[k]), columns[k].mul_add(solved.im, im[k]))
      }
    }

    (diagonal, inverses) = (@columns[start_of(panel) + lane_count * panel..][..8], @inverses[panel])
    var row = (rows[panel] - ComplexLanes { re: sums_of(re), im: sums_of(im) }).scaled(inverses)
    for k in reverse 1..8 {
      across = Lanes.by(column => diagonal[column].at[k])
      row = ComplexLanes.all(row.lane(k)).scale_add(-(across * inverses), row)
    }

    rows[panel] = row
  }
}

// Returns each of two vectors' product with itself, and their product with each other.
pub simd fn inner_products(rows: [ComplexLanes]) -> (Complex, F64) {
  var first = zeros, second = zeros, mixed = zeros
  for row in rows {
    (first, second) = (row.re.mul_add(row.re, first), row.im.mul_add(row.im, second))
    mixed = row.re.mul_add(row.im, mixed)
  }

  sums = sums_of([first, second, mixed, zeros, zeros, zeros, zeros, zeros]).at
  (Complex { re: sums[0], im: sums[1] }, sums[2])
}
