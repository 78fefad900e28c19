// Adds up the valid source cells that a target cell overlaps, and works out its result from them.

pub type Share = F64 where 0.0 <= it <= 1.0, "must be a number from 0 to 1"

// What to write for a target cell. A mean holds the cover that it needs.
pub type Measure = mean(Share) | cover

// A cover may be short by 0.001. The rest is for rounding, which would otherwise decide that tie.
const allowed_shortfall = 0.001 + 1e-9

// `total` is the sum of value times area. It begins at -0 so that a lone -0 keeps its sign.
pub type Tally {
  area: F64 = 0.0,
  total: F64 = -0.0,
  least: F32 = F32.infinity(),
  greatest: F32 = -F32.infinity(),
}

pub fn Tally.new() -> Tally { Tally {} }

// Whether every value that has entered the tally is from `low` to `high`.
pub spec fn Tally.is_within(self, low: F32, high: F32) -> Bool {
  low <= @least and @greatest <= high
}

// `cell` is none if it's missing, and `overlap` is 0 if it only touches the target cell.
pub fn Tally.add(edit self, cell: F32?, overlap: F64) {
  claim if cell is none or overlap <= 0.0 { identical(self, old self) }
  claim every low: F32 {
    every high: F32 {
      if cell is some(value) and overlap > 0.0 {
        @is_within(low, high) == ((old self).is_within(low, high) and low <= value <= high)
      }
    }
  }

  if cell is some(value) and overlap > 0.0 {
    @area += overlap
    @total += F64(value) * overlap
    @least = min(@least, value)
    @greatest = max(@greatest, value)
  }
}

// Returns none if the result is missing.
pub fn Tally.result(self, measure: Measure, cell_area: F64) -> F32? {
  claim if measure is :cover { result is some(share) and 0.0 <= share <= 1.0 }
  claim if measure is :mean(_) and result is some(mean) { @least <= mean <= @greatest }

  // A mean is missing if it has no valid overlap or too little cover, and only then.
  claim if measure is :mean(min_cover) {
    shortfall = min_cover - min(@area / cell_area, 1.0)
    if not (@least <= @greatest) or shortfall > 0.00100001 {
      result is none
    } else {
      shortfall > 0.001 or result is not none
    }
  }

  // Rounding can take the overlaps' sum just past the cell's area.
  cover = min(@area / cell_area, 1.0)
  if not (cover >= 0.0) { panic("a cell has an area") }

  match measure {
    :cover => F32(cover)
    :mean(min_cover) => if cover >= min_cover - allowed_shortfall { @mean() } else { none }
  }
}

fn Tally.mean(self) -> F32? {
  if not (@least <= @greatest) { return none }

  // Over very many cells, rounding could add up to a whole digit of the result.
  mean = F32(@total / @area).clamp(@least, @greatest)
  if mean.is_nan() { panic("values and overlaps are finite") }
  mean
}
