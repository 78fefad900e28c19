// Adds up the valid source cells that a target cell overlaps, and works out its result from them.

pub type Share = F64 where 0.0 <= it <= 1.0, "must be a number from 0 to 1"

// What to write for a target cell. A mean holds the cover that it needs.
pub type Measure = mean(Share) | cover

// A cover may be short by 0.001. The rest is for rounding, which would otherwise decide that tie.
const allowed_shortfall = 0.001 + 1e-9

// `total` is the sum of value times area. It begins at -0 so that a lone -0 keeps its sign.
pub type Tally {
  area: F64 = 0.0,
  total: F64 = -0.0,
  least: F32 = F32.infinity(),
  greatest: F32 = -F32.infinity(),
}

pub fn Tally.new() -> Tally { Tally {} }

// `cell` is none if it's missing, and `overlap` is 0 if it only touches the target cell.
pub fn Tally.add(edit self, cell: F32?, overlap: F64) {
  if cell is some(value) and overlap > 0.0 {
    @area += overlap
    @total += F64(value) * overlap
    @least = min(@least, value)
    @greatest = max(@greatest, value)
  }
}

// Returns none if the result is missing.
pub fn Tally.result(self, measure: Measure, cell_area: F64) -> F32? {
  // Rounding can take the overlaps' sum just past the cell's area.
  cover = min(@area / cell_area, 1.0)
  match measure {
    :cover => F32(cover)
    :mean(min_cover) => if cover >= min_cover - allowed_shortfall { @mean() } else { none }
  }
}

fn Tally.mean(self) -> F32? {
  if @least > @greatest { return none }

  // Over very many cells, rounding could add up to a whole digit of the result.
  F32(@total / @area).clamp(@least, @greatest)
}
