// The terms in which the claims say where a point is. They spell out their numbers, so that a
// change to one of the code's constants can't change a claim with it.
part of grid

// Rounding is only bounded for steps of a millionth of a degree or more, which is about 11 cm.
spec fn Grid.is_resolvable(self) -> Bool {
  @step.longitude >= 1e-6 and @step.latitude.abs() >= 1e-6 and not (0.0 < @gap() < 1e-6)
}

// Degrees from the first column to the last, and from there on around to the first.
spec fn Grid.extent(self) -> F64 { F64(@width - 1) * @step.longitude }
spec fn Grid.gap(self) -> F64 { 360.0 - @extent() }

// In these three, the last digit is for rounding, which would otherwise decide a tie.
spec fn Grid.is_global(self) -> Bool { @gap() <= 1.250000001 * @step.longitude }

spec fn Grid.is_a_turn(self, columns: Count) -> Bool {
  (F64(columns) - 360.0 / @step.longitude).abs() <= 0.250000001
}

spec fn Grid.has_pole(self, pole: F64) -> Bool {
  -0.750000001 <= (pole - @first.latitude) / @step.latitude <= F64(@height - 1) + 0.750000001
}

// Whether the grid has the pole that's on this latitude's side of it.
spec fn Grid.has_pole_toward(self, latitude: F64) -> Bool {
  @has_pole(if latitude > @first.latitude { 90.0 } else { -90.0 })
}

pub spec fn Grid.is_whole_sphere(self) -> Bool {
  @is_global() and @has_pole(90.0) and @has_pole(-90.0)
}

spec fn Grid.are_adjacent_rows(self, rows: Span) -> Bool {
  rows.after == if rows.ticks == 0 { rows.before } else { rows.before + 1 }
}

spec fn Grid.are_adjacent_columns(self, columns: Span) -> Bool {
  if columns.ticks == 0 { return columns.after == columns.before }
  if columns.before == @width - 1 { return columns.after == 0 and @is_global() }
  columns.after == columns.before + 1
}

// Ticks from the center of the axis's first cell.
spec fn Span.place(self) -> Int { @before * ticks_per_cell + @ticks }

spec fn in_cells(ticks: Int) -> F64 { F64(ticks) / 16_777_216.0 }

spec fn is_near(place: Int, cells: F64) -> Bool { (in_cells(place) - cells).abs() <= 1e-5 }

spec fn Grid.degrees_east(self, point: Point) -> F64 {
  longitude = if point.latitude.abs() >= 90.0 - 1e-9 { @first.longitude } else { point.longitude }
  (longitude - @first.longitude).floor_mod(360.0)
}

// The rim is half a cell, and up to another quarter on the way to a pole that the grid has.
spec fn Grid.is_at_row(self, rows: Span, latitude: F64) -> Bool {
  row = (latitude - @first.latitude) / @step.latitude
  inside = row.clamp(0.0, F64(@height - 1))
  rim = if @has_pole_toward(latitude) { 0.751 } else { 0.501 }
  -rim <= row <= F64(@height - 1) + rim
    and is_near(rows.place(), inside)
    and is_near(rows.beyond, (row - inside).abs())
}

spec fn Grid.covers_row(self, latitude: F64) -> Bool {
  -0.499 <= (latitude - @first.latitude) / @step.latitude <= F64(@height) - 0.501
    or (latitude.abs() <= 90.0 and @has_pole_toward(latitude))
}

spec fn Grid.is_at_column(self, columns: Span, east: F64) -> Bool {
  if @is_in_real_gap(east) { return @is_in_rim(columns, east) }
  @is_among_columns(columns.place(), east) and columns.beyond == 0
}

spec fn Grid.is_in_real_gap(self, east: F64) -> Bool { east > @extent() and not @is_global() }

spec fn Grid.is_among_columns(self, place: Int, east: F64) -> Bool {
  if east <= @extent() { return is_near(place, east / @step.longitude) }
  share = (east - @extent()) / @gap()
  is_near(place, F64(@width - 1) + share) or (place == 0 and share >= 1.0 - 1e-5)
}

spec fn Grid.is_in_rim(self, columns: Span, east: F64) -> Bool {
  columns.is_beside(@width - 1, (east - @extent()) / @step.longitude)
    or columns.is_beside(0, (360.0 - east) / @step.longitude)
}

spec fn Span.is_beside(self, edge: Int, cells: F64) -> Bool {
  @before == edge and @ticks == 0 and cells <= 0.501 and is_near(@beyond, cells)
}

spec fn Grid.covers_column(self, east: F64) -> Bool {
  east <= @extent()
    or @is_global()
    or (east - @extent()) / @step.longitude <= 0.499
    or (360.0 - east) / @step.longitude <= 0.499
}

// Limiting a count of ticks to an axis, or to its rim, does the same to the place that it stands
// for.
proof fn ticks_keep_place(ticks: Int, cells: F64, count: Count) {
  spec is_rounded = cells.abs() <= 1e9 and (in_cells(ticks) - cells).abs() <= 1e-6
  spec last = (count - 1) * ticks_per_cell
  claim if is_rounded {
    (in_cells(ticks.clamp(0, last)) - cells.clamp(0.0, F64(count - 1))).abs() <= 3e-6
  }

  claim if is_rounded and ticks < -half_cell { cells < -0.499 }
  claim if is_rounded and ticks > last + half_cell { cells > F64(count) - 0.501 }
  claim if is_rounded and ticks >= -half_cell { cells >= -0.501 }
  claim if is_rounded and ticks <= last + half_cell { cells <= F64(count - 1) + 0.501 }
  claim if is_rounded and ticks >= -widest_rim { cells >= -0.751 }
  claim if is_rounded and ticks <= last + widest_rim { cells <= F64(count - 1) + 0.751 }
}

// So what's left over in the rim matches too.
proof fn rim_keeps_place(ticks: Int, cells: F64, count: Count) {
  require cells.abs() <= 1e9, ticks.abs() <= 1 << 55, (in_cells(ticks) - cells).abs() <= 1e-6

  spec inside = ticks.clamp(0, (count - 1) * ticks_per_cell)
  spec inside_cells = cells.clamp(0.0, F64(count - 1))
  claim (in_cells(ticks - inside) - (cells - inside_cells)).abs() <= 6e-6 by {
    cases ticks < 0
    cases ticks > (count - 1) * ticks_per_cell
  }
}

// A latitude that's on the way to a pole that the grid has is no farther out than that pole.
proof fn pole_is_in_rim(grid: Grid, latitude: F64) {
  spec is_on_the_way = latitude.abs() <= 90.0 and grid.has_pole_toward(latitude)
  spec row = (latitude - grid.first.latitude) / grid.step.latitude
  claim if is_on_the_way {
    to_ticks(row) is some(ticks)
      and -widest_rim <= ticks <= (grid.height - 1) * ticks_per_cell + widest_rim
  }

  spec pole = if latitude > grid.first.latitude { 90.0 } else { -90.0 }
  division_keeps_order(
    latitude - grid.first.latitude,
    pole - grid.first.latitude,
    grid.step.latitude,
  )
  prove if is_on_the_way { -0.750000001 <= row <= F64(grid.height - 1) + 0.750000001 }
}

proof fn division_keeps_order(part: F64, whole: F64, step: F64) {
  claim if 0.0 < step.abs() <= 180.0
      and (0.0 <= part <= whole <= 200.0 or -200.0 <= whole <= part <= 0.0) {
    0.0 <= part / step <= whole / step or whole / step <= part / step <= 0.0
  }
}

// However narrow a seam is, dividing by its width doesn't overflow.
proof fn share_is_bounded(degrees: F64, extent: F64) {
  claim if 0.0 <= extent < degrees <= 360.0 { 0.0 <= (degrees - extent) / (360.0 - extent) <= 2.0 }
}
