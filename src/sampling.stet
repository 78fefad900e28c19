// Works out a value from the source cells around a point.
import ./grid { ColumnOffset, Offset, ticks_per_cell }

pub type Interpolation = bilinear | nearest

// What to do if a cell that the interpolation needs is missing.
pub type Fallback = nearest | missing

// The four cells around a point, row by row, with none for a missing one. The point is `across`
// and `down` from the first. Where either is 0 or less, the cells on that line are given twice.
pub data Neighbors { cells: [F32?; 4], across: ColumnOffset, down: Offset }

// Any cell that's less than this away is one of the four, so the nearest valid cell among them is
// the nearest in the whole source.
const one_cell_squared = ticks_per_cell * ticks_per_cell

pub fn sample(neighbors: Neighbors, interpolation: Interpolation, fallback: Fallback) -> F32? {
  // Beside a missing cell, nothing is blended: a result is an exact copy of a valid cell.
  claim if has_missing(neighbors) and result is not none {
    any corner in 0..4 { identical(result, neighbors.cells[corner]) }
  }

  // That cell is the nearest valid one, and `:nearest` never gives anything else.
  claim if (interpolation == :nearest or has_missing(neighbors)) and result is not none {
    any corner in 0..4 {
      identical(result, neighbors.cells[corner]) and is_nearest_valid(neighbors, corner)
    }
  }

  claim (result is none) == match (interpolation, fallback) {
    (_, :nearest) => not (any corner in 0..4 { is_valid_and_near(neighbors, corner) })
    (:bilinear, :missing) => has_missing(neighbors)
    (:nearest, :missing) => not (any corner in 0..4 { is_valid_and_nearest(neighbors, corner) })
  }

  // Even at the far end of a pole's rim, one of the cells is less than a cell away.
  claim has_missing(neighbors) or result is not none

  // A blend never overflows, since an infinity would be read back as missing.
  claim if are_finite(neighbors) and result is some(value) { value.is_finite() }

  if interpolation == :bilinear and neighbors.cells is [some(a), some(b), some(c), some(d)] {
    upper = blend(a, b, neighbors.across)
    lower = blend(c, d, neighbors.across)
    prove if are_finite(neighbors) {
      a.is_finite() and b.is_finite() and c.is_finite() and d.is_finite()
    }

    return F32(blend(upper, lower, neighbors.down))
  }

  match (interpolation, fallback) {
    (_, :nearest) => neighbors.nearest_valid(one_cell_squared - 1)
    (:bilinear, :missing) => none
    (:nearest, :missing) => neighbors.nearest_valid(neighbors.least_squared_distance())
  }
}

// Unlike `from + (to - from) * share`, this keeps a small value's digits beside a huge one.
fn blend(from: F64, to: F64, offset: Offset) -> F64 {
  // Rounding can take it past its ends, but by far less than the last digit of the largest F32.
  claim if from.abs() <= 1e39 and to.abs() <= 1e39 {
    result.abs() <= max(from.abs(), to.abs()) + 1e29
  }

  share = F64(max(offset, 0)) / F64(ticks_per_cell)
  from * (1.0 - share) + to * share
}

// Of two cells that are equally near, this returns the earlier.
fn Neighbors.nearest_valid(self, max_squared_distance: Int) -> F32? {
  var nearest: F32? = none, limit = max_squared_distance
  for corner in 0..4 {
    distance = @squared_distance(corner)
    if @cells[corner] is not none and distance <= limit {
      nearest = @cells[corner]
      limit = distance - 1
    }
  }

  nearest
}

fn Neighbors.squared_distance(self, corner: Int) -> Int {
  across = if corner % 2 == 0 { @across } else { ticks_per_cell - @across }
  down = if corner < 2 { @down } else { ticks_per_cell - @down }
  across * across + down * down
}

fn Neighbors.least_squared_distance(self) -> Int {
  min(
    min(@squared_distance(0), @squared_distance(1)),
    min(@squared_distance(2), @squared_distance(3)),
  )
}

spec fn has_missing(neighbors: Neighbors) -> Bool {
  any cell in neighbors.cells { cell is none }
}

spec fn are_finite(neighbors: Neighbors) -> Bool {
  every cell in neighbors.cells {
    if cell is some(value) { value.is_finite() }
  }
}

// The square of the distance from the point to a corner, in ticks.
spec fn remoteness(neighbors: Neighbors, corner: Int) -> Int {
  across = neighbors.across - (corner % 2) * ticks_per_cell
  down = neighbors.down - (corner / 2) * ticks_per_cell
  across * across + down * down
}

spec fn is_valid(neighbors: Neighbors, corner: Int) -> Bool {
  0 <= corner < 4 and neighbors.cells[corner] is not none
}

// Of two that are equally near, it's the one in the earlier row, and then the western one.
spec fn is_nearest_valid(neighbors: Neighbors, corner: Int) -> Bool {
  is_valid(neighbors, corner) and every other in 0..4 {
    if is_valid(neighbors, other) {
      (remoteness(neighbors, corner), corner) <= (remoteness(neighbors, other), other)
    }
  }
}

spec fn is_valid_and_near(neighbors: Neighbors, corner: Int) -> Bool {
  is_valid(neighbors, corner) and remoteness(neighbors, corner) < ticks_per_cell * ticks_per_cell
}

spec fn is_valid_and_nearest(neighbors: Neighbors, corner: Int) -> Bool {
  is_valid(neighbors, corner) and every other in 0..4 {
    remoteness(neighbors, corner) <= remoteness(neighbors, other)
  }
}
