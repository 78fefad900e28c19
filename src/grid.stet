// A regular grid of longitudes and latitudes, and where a point falls among its cells.
import ./sphere { Bounds, Interval, Point, pole_to_pole }

part grid_areas, grid_terms

// At a billion cells each way, every offset in a raster file still fits in an Int.
pub type Count = Int where 1 <= it <= 1_000_000_000, "must be from 1 to 1,000,000,000"
pub type Index = Int where 0 <= it < 1_000_000_000

// Adjacent rows or columns. `end` is one past the last.
pub data Indexes { first: Int, end: Int }

pub const no_indexes = Indexes { first: 0, end: 0 }

pub fn Indexes.size(self) -> Int { @end - @first }

// Positions are rounded to ticks, which are as fine as a 32-bit float's digits. That drops the
// rotation's rounding noise, so a point on a cell's center needs none of that cell's neighbors.
pub const ticks_per_cell = 1 << 24
const half_cell = ticks_per_cell / 2

// A step such as 1/3 is never exact, so a grid's rows may pass a pole by this much of a cell.
const overshoot = 0.01

// A rounded step leaves a source a little short, so it may miss 360 degrees, or a pole, by this
// much of a cell.
const allowance = 0.25

// The most that a distance may be, in cells, if an exact step would make it `exact`. The last term
// is for rounding, which would otherwise decide a tie.
fn with_allowance(exact: F64) -> F64 { exact + allowance + 1e-9 }

// `first` is the center of the first cell, and `step` leads from one center to the next.
pub type Grid {
  pub readonly width: Count,
  pub readonly height: Count,
  pub readonly first: Point,
  pub readonly step: Point,
}
  claim @first.longitude.abs() <= 360.0 and @first.latitude.abs() <= 92.0
  claim 0.0 < @step.longitude <= 360.0 and 0.0 < @step.latitude.abs() <= 180.0

pub table Problem | message: LogLine {
  first_longitude | "the first longitude must be from -360 to 360"
  longitude_step  | "the longitude step must be above 0 and at most 360"
  latitude_step   | "the latitude step must be from -180 to 180, and not 0"
  past_pole       | "every row's latitude must be from -90 to 90"
}

pub fn Grid.new(width: Count, height: Count, first: Point, step: Point) -> Grid {
  // Each of these tests also refuses a NaN.
  if not (first.longitude.abs() <= 360.0) { fail Problem.first_longitude }
  if not (0.0 < step.longitude <= 360.0) { fail Problem.longitude_step }
  if not (0.0 < step.latitude.abs() <= 180.0) { fail Problem.latitude_step }

  limit = 90.0 + overshoot * step.latitude.abs()
  last_latitude = first.latitude + F64(height - 1) * step.latitude
  if not (first.latitude.abs() <= limit and last_latitude.abs() <= limit) { fail Problem.past_pole }

  Grid { width, height, first, step }
}

// A row that an inexact step takes past a pole is on that pole.
pub fn Grid.center(self, column: Int, row: Int) -> Point {
  // A rotation would take a latitude past a pole to the opposite meridian.
  claim if 0 <= row < @height { result.latitude.abs() <= 90.0 }

  Point {
    longitude: @first.longitude + F64(column) * @step.longitude,
    latitude: (@first.latitude + F64(row) * @step.latitude).clamp(-90.0, 90.0),
  }
}

// Degrees east from the first column's center to the last one's.
fn Grid.first_to_last(self) -> F64 { F64(@width - 1) * @step.longitude }

// Degrees east from the last column's center around to the first one's. It's negative if the
// columns go around more than once.
fn Grid.last_to_first(self) -> F64 { 360.0 - @first_to_last() }

// Whether the last column of a source is beside its first, which would be one step away.
pub fn Grid.has_seam(self) -> Bool { @last_to_first() <= with_allowance(1.0) * @step.longitude }

// Whether an edge row of a source goes on to the pole at this latitude, which would be half a cell
// from its center.
fn Grid.reaches(self, pole: F64) -> Bool {
  rim = with_allowance(0.5)
  -rim <= (pole - @first.latitude) / @step.latitude <= F64(@height - 1) + rim
}

// How many columns it is from one to its repeat, whose center is 360 degrees away to within the
// allowance. Returns none if the source has no repeats.
pub fn Grid.repeat_distance(self) -> Count? {
  claim if result is some(apart) { apart < @width and @is_a_turn(apart) }
  claim every apart in 1..@width {
    if @is_a_turn(apart) { result == apart }
  }

  turn = 360.0 / @step.longitude
  apart = try Count.of(try turn.round().to_int())
  if apart < @width and (F64(apart) - turn).abs() <= with_allowance(0.0) { apart } else { none }
}

// The rim is the outer half of an edge cell, and on the way to a pole, the allowance too. A few
// more ticks leave room for rounding.
const widest_rim = half_cell + (to_ticks(allowance) else panic("it's less than a cell")) + 100

pub type Ticks = Int where 0 <= it < ticks_per_cell
pub type RimTicks = Int where 0 <= it <= widest_rim

// Ticks from a center toward the next one. In the rim there's no next one, and it's negative.
pub type Offset = Int where -widest_rim <= it < ticks_per_cell
pub type ColumnOffset = Int where -half_cell <= it < ticks_per_cell

// A place along one axis, which is `ticks` past the center of `before`, on the way to `after`.
// On a center, both are the same cell, so a span only names cells that are needed. In the rim, both
// are the edge cell, and the place is `beyond` its center.
pub data Span { before: Index, after: Index, ticks: Ticks, beyond: RimTicks = 0 }

pub fn Span.offset(self) -> Offset { @ticks - @beyond }

// Only rows lead to a pole.
pub data Position { columns: Span, rows: Span } where columns.beyond <= half_cell

pub fn wrap_column(column: Int, width: Count) -> Index {
  claim 0 <= result <= width - 1
  claim (column - result) % width == 0  // It's the same column, a whole number of turns away.
  claim never panics

  column.floor_mod(width)
}

// Returns none if the point is in no cell.
pub fn Grid.locate(self, point: Point) -> Position? {
  claim if result is some(position) {
    position.columns.before < @width
      and position.columns.after < @width
      and position.rows.before < @height
      and position.rows.after < @height
  }

  // Cells are only blended if they touch, and so never across a pole or a real gap.
  claim if result is some(position) {
    @are_adjacent_rows(position.rows) and @are_adjacent_columns(position.columns)
  }

  // The position is where the point is, and only a point outside the grid has none.
  claim if @is_resolvable() and point.longitude.abs() <= 360.0 and point.latitude.abs() <= 360.0 {
    if result is some(position) {
      @is_at_row(position.rows, point.latitude)
        and @is_at_column(position.columns, @degrees_east(point))
    } else {
      not (@covers_row(point.latitude) and @covers_column(@degrees_east(point)))
    }
  }

  // A global grid that reaches both poles has no holes, however small its steps are.
  claim if @is_whole_sphere() and point.longitude.abs() <= 360.0 and point.latitude.abs() <= 90.0 {
    result is not none
  }

  // Every longitude meets at a pole, and the one that a rotation gives there is only noise.
  longitude = if point.is_on_a_pole() { @first.longitude } else { point.longitude }
  east = (longitude - @first.longitude).floor_mod(360.0)

  // This step saves the prover a long search.
  prove if point.longitude.abs() <= 360.0 {
    0.0 <= east <= 360.0 and identical(east, @degrees_east(point))
  }

  columns = try @locate_column(east)
  Position { columns, rows: try @locate_row(point.latitude) }
}

fn Grid.locate_row(self, latitude: F64) -> Span? {
  spec is_precise = @is_resolvable() and latitude.abs() <= 360.0
  claim if result is some(rows) { @are_adjacent_rows(rows) }
  claim if is_precise {
    if result is some(rows) { @is_at_row(rows, latitude) } else { not @covers_row(latitude) }
  }

  claim if latitude.abs() <= 90.0 and @has_pole_toward(latitude) { result is not none }

  row = (latitude - @first.latitude) / @step.latitude
  prove if is_precise { row.abs() <= 1e9 }
  proof pole_is_in_rim(self, latitude)
  ticks = try to_ticks(row)
  last = (@height - 1) * ticks_per_cell
  proof ticks_keep_place(ticks, row, @height)

  pole = if latitude > @first.latitude { 90.0 } else { -90.0 }
  margin = if @reaches(pole) { widest_rim } else { half_cell }
  if ticks < -margin or ticks > last + margin { return none }

  inside = ticks.clamp(0, last)
  spec inside_row = row.clamp(0.0, F64(@height - 1))
  prove if is_precise {
    (in_cells(ticks - inside) - (row - inside_row)).abs() <= 6e-6
  } by {
    rim_keeps_place(ticks, row, @height)
  }

  prove if is_precise { is_near((ticks - inside).abs(), (row - inside_row).abs()) }
  prove inside / ticks_per_cell * ticks_per_cell + inside % ticks_per_cell == inside
  Span {
    before: inside / ticks_per_cell,
    after: inside.ceil_div(ticks_per_cell),
    ticks: inside % ticks_per_cell,
    beyond: (ticks - inside).abs(),
  }
}

// `east` is how many degrees east of the first column the point is, from 0 to 360.
fn Grid.locate_column(self, east: F64) -> Span? {
  claim if result is some(columns) { @are_adjacent_columns(columns) }
  claim if @is_resolvable() and 0.0 <= east <= 360.0 {
    if result is some(columns) { @is_at_column(columns, east) } else { not @covers_column(east) }
  }

  claim if @is_global() and 0.0 <= east <= 360.0 { result is not none }

  ticks = @ticks_east(east) else return @locate_in_rim(east)
  columns = Span {
    before: wrap_column(ticks.floor_div(ticks_per_cell), @width),
    after: wrap_column(ticks.ceil_div(ticks_per_cell), @width),
    ticks: ticks.floor_mod(ticks_per_cell),
  }

  prove if 0 <= ticks < @width * ticks_per_cell { columns.place() == ticks }
  prove if ticks == @width * ticks_per_cell { columns.place() == 0 }
  columns
}

// Converts degrees east of the first column, from 0 to 360, to ticks. Returns none for a point that
// isn't between two adjacent columns.
fn Grid.ticks_east(self, degrees: F64) -> Int? {
  spec is_precise = @is_resolvable() and 0.0 <= degrees <= 360.0
  spec full_turn = @width * ticks_per_cell
  claim if result is some(ticks) { @is_global() or 0 <= ticks <= full_turn - ticks_per_cell }
  claim if is_precise { (result is none) == @is_in_real_gap(degrees) }
  claim if @is_global() and 0.0 <= degrees <= 360.0 { result is not none }
  claim if is_precise and result is some(ticks) {
    0 <= ticks <= full_turn
      and @is_among_columns(if ticks == full_turn { 0 } else { ticks }, degrees)
  }

  last = (@width - 1) * ticks_per_cell
  extent = @first_to_last()
  if degrees <= extent {
    column = degrees / @step.longitude
    prove if is_precise { 0.0 <= column <= 1e9 }
    prove if is_precise { column <= F64(@width - 1) + 1e-6 }
    ticks = try to_ticks(column)
    proof ticks_keep_place(ticks, column, @width)
    prove if is_precise { is_near(ticks.clamp(0, last), column) }

    // In a very wide grid, the division can round past the last column, and so on toward the first.
    return ticks.clamp(0, last)
  }

  // The point is in the gap that leads east from the last column around to the first.
  if not @has_seam() { return none }

  gap = @last_to_first()
  share = (degrees - extent) / gap
  proof share_is_bounded(degrees, extent)
  prove if is_precise { gap >= 1e-6 }
  prove if is_precise { 0.0 <= share <= 1.0 + 1e-12 }
  ticks = try to_ticks(share)
  prove if is_precise { 0 <= ticks <= ticks_per_cell }
  prove if is_precise { is_near(last + ticks, F64(@width - 1) + share) }
  prove if is_precise and ticks == ticks_per_cell { share >= 1.0 - 1e-5 }
  last + ticks
}

// Places a point that's past the last column of a grid that isn't global.
fn Grid.locate_in_rim(self, east: F64) -> Span? {
  claim if result is some(columns) {
    columns.before < @width and columns.after == columns.before and columns.ticks == 0
  }

  claim if @is_resolvable() and 0.0 <= east <= 360.0 and @is_in_real_gap(east) {
    if result is some(columns) { @is_in_rim(columns, east) } else { not @covers_column(east) }
  }

  last = @width - 1
  if @ticks_into_rim(east - @first_to_last()) is some(beyond) {
    return Span { before: last, after: last, ticks: 0, beyond }
  }

  Span { before: 0, after: 0, ticks: 0, beyond: try @ticks_into_rim(360.0 - east) }
}

// Converts degrees from an outer column's center to ticks, if that's within half a column.
fn Grid.ticks_into_rim(self, degrees: F64) -> RimTicks? {
  spec columns = degrees / @step.longitude
  claim if @is_resolvable() and 0.0 <= degrees <= 360.0 {
    if result is some(ticks) {
      columns <= 0.501 and is_near(ticks, columns)
    } else {
      columns > 0.499
    }
  }

  ticks = try to_ticks(degrees / @step.longitude)
  if ticks <= half_cell { RimTicks(ticks) } else { none }
}

// Returns none for a distance that overflows, which is far outside any grid.
fn to_ticks(cells: F64) -> Int? {
  claim if cells.abs() <= 1e9 {
    result is some(ticks) and (in_cells(ticks) - cells).abs() <= 1e-6
  }

  (cells * F64(ticks_per_cell)).round().to_int()
}
