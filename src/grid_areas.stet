// The area that each cell stands for. A target's cells may overlap each other, but in a source each
// place belongs to one cell, which is the nearer of those that `locate` finds there.
part of grid

// The cell of a target.
pub fn Grid.bounds(self, column: Int, row: Int) -> Bounds {
  // Many turns to the east, a longitude would have too few digits left for half a step.
  longitude = @center(column, row).longitude.floor_mod(360.0)
  Bounds { longitudes: Interval.around(longitude, @step.longitude), latitudes: @around_row(row) }
}

// Unlike `center`, this leaves a row that passes a pole where it is.
fn Grid.around_row(self, row: Int) -> Interval {
  center = @first.latitude + F64(row) * @step.latitude
  Interval.around(center, @step.latitude.abs()).within(pole_to_pole)
}

// The latitudes that belong to a source's row.
pub fn Grid.band_of(self, row: Index) -> Interval {
  var band = @around_row(row)
  (southmost, northmost) = if @step.latitude > 0.0 { (0, @height - 1) } else { (@height - 1, 0) }
  if row == southmost and @reaches(-90.0) { band.low = -90.0 }
  if row == northmost and @reaches(90.0) { band.high = 90.0 }
  band
}

// The source's rows that may have some of these latitudes.
pub fn Grid.rows_in(self, latitudes: Interval) -> Indexes {
  owned = @band_of(0).joined(@band_of(@height - 1))
  if latitudes.high < owned.low or latitudes.low > owned.high { return no_indexes }

  from = (latitudes.low - @first.latitude) / @step.latitude
  to = (latitudes.high - @first.latitude) / @step.latitude
  nearest_indexes(min(from, to), max(from, to), @height)
}

fn nearest_indexes(from: F64, to: F64, count: Count) -> Indexes {
  Indexes {
    first: (from + 0.5).to_int_clamped(0, count - 1),
    end: (to + 0.5).to_int_clamped(0, count - 1) + 1,
  }
}

// Adjacent columns of a source, on the turn that has the first column's center at `origin`.
pub data Run { columns: Indexes, origin: F64 }

// The source's columns that have some of these longitudes, which span at most one turn.
pub fn Grid.columns_in(self, longitudes: Interval) -> List<Run> {
  owned = Interval { low: @western_border(0), high: @western_border(@width) }
  turn = ((longitudes.low - @first.longitude - owned.low) / 360.0).floor()
  [turn, turn + 1.0].filter_map(turns => {
    origin = @first.longitude + 360.0 * turns
    east = Interval { low: longitudes.low - origin, high: longitudes.high - origin }.within(owned)
    if east.size() <= 0.0 { return none }

    columns = nearest_indexes(east.low / @step.longitude, east.high / @step.longitude, @width)
    Run { columns, origin }
  })
}

// The longitudes that belong to one of a run's columns.
pub fn Grid.longitudes_of(self, run: Run, column: Int) -> Interval {
  Interval {
    low: run.origin + @western_border(column),
    high: run.origin + @western_border(column + 1),
  }
}

// In degrees east of the first center. The first and last columns share a seam equally, and what's
// more than 360 degrees east of the first center is a repeat, which has no area.
fn Grid.western_border(self, column: Int) -> F64 {
  if 0 < column < @width { return min((F64(column) - 0.5) * @step.longitude, 360.0) }

  rim = if @has_seam() { max(@last_to_first(), 0.0) / 2.0 } else { @step.longitude / 2.0 }
  if column == 0 { -rim } else { min(@first_to_last() + rim, 360.0) }
}
