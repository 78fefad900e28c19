import ./fixtures { at, between }

fn on(cell: Index) -> Span { Span { before: cell, after: cell, ticks: 0 } }

fn halfway(before: Index, after: Index) -> Span { Span { before, after, ticks: 1 << 23 } }

// The place that's this many cells outside an edge cell's center.
fn beside(edge: Index, cells: F64) -> Span {
  Span { ..on(edge), beyond: (cells * 16_777_216.0).round().to_int() else panic("it's small") }
}

fn Grid.columns_at(self, longitude: F64) -> Span? {
  @locate(at(longitude, @first.latitude))?.columns
}

fn Grid.rows_at(self, latitude: F64) -> Span? { @locate(at(@first.longitude, latitude))?.rows }

expect wrap_column(-1, 360) == 359
expect wrap_column(360, 360) == 0
expect wrap_column(Int.min_value(), 1) == 0

test "a global grid has no seam, wherever it begins" {
  from_dateline = Grid(36, 1, at(-175.0, 0.0), at(10.0, 10.0))
  expect from_dateline.columns_at(each(-180.0, 180.0)) == halfway(35, 0)

  from_greenwich = Grid(36, 1, at(0.0, 0.0), at(10.0, 10.0))
  expect from_greenwich.columns_at(-5.0) == halfway(35, 0)
  expect from_greenwich.columns_at(-180.0) == on(18)
  expect from_greenwich.columns_at(-1e-13) == on(0)
}

test "a global grid may have an inexact step, or repeat its first column" {
  inexact = Grid(1080, 1, at(0.0, 0.0), at(0.333333, 1.0))
  expect inexact.columns_at(-0.1) is some(Span { before: 1079, after: 0, .. })
  expect Grid(37, 1, at(0.0, 0.0), at(10.0, 1.0)).columns_at(-5.0) == halfway(35, 36)
  expect Grid(1, 1, at(0.0, 0.0), at(360.0, 1.0)).columns_at(180.0) == halfway(0, 0)
}

test "a regional grid may cross the dateline, and ends half a cell past its outer centers" {
  pacific = Grid(3, 1, at(170.0, 0.0), at(10.0, 10.0))
  expect pacific.columns_at(-175.0) == halfway(1, 2)
  expect pacific.columns_at(165.0) == beside(0, 0.5)
  expect pacific.columns_at(-165.0) == beside(2, 0.5)
  expect pacific.columns_at(each(164.99, -164.99, 0.0)) is none
}

test "a grid that's one column short of global keeps its gap" {
  expect Grid(35, 1, at(0.0, 0.0), at(10.0, 10.0)).columns_at(-10.0) is none
}

// A grid of ten columns, whose gap from the last around to the first is this many steps.
fn with_gap(steps: F64) -> Grid { Grid(10, 1, at(0.0, 0.0), at(360.0 / (9.0 + steps), 1.0)) }

test "a grid is global only if its gap is at most 1.25 steps" {
  expect with_gap(each(0.5, 1.0, 1.1, 1.25)).columns_at(-4.0)
    is some(Span { before: 9, after: 0, .. })

  regional = with_gap(each(1.250001, 1.5, 2.0))
  (step, last) = (regional.step.longitude, regional.center(9, 0).longitude)
  expect regional.columns_at(last + 0.499 * step) == beside(9, 0.499)
  expect regional.columns_at(each(last + 0.501 * step, -0.501 * step)) is none
  expect regional.columns_at(-0.499 * step) == beside(0, 0.499)
}

test "a seam is weighed by its own width, and not by the step" {
  grid = with_gap(each(0.01, 0.25, 0.6, 1.009, 1.25))
  last = grid.center(9, 0).longitude
  eighths = each(1..8)
  expect grid.columns_at(last + (360.0 - last) * F64(eighths) / 8.0)
    == Span { before: 9, after: 0, ticks: eighths << 21 }
}

test "the last center of a very wide regional grid needs no other column" {
  // Here the center's longitude, divided by the step, is a tick or two past the last column.
  last = each(230_000_000, 460_000_000, 970_000_000)
  grid = Grid(last + 1, 1, at(0.0, 0.0), at(1e-8, 1.0))
  expect grid.columns_at(grid.center(last, 0).longitude) == on(last)
}

test "two columns are repeats if they're 360 degrees apart, to within a quarter of a step" {
  for (columns, apart) in [(6.0, 6), (5.75, 6), (6.25, 6), (1.0, 1), (1.25, 1)] {
    expect Grid(each(7, 20), 1, at(0.0, 0.0), at(360.0 / columns, 1.0)).repeat_distance() == apart
  }

  for columns in [5.749999, 6.250001, 7.0, 1e300] {
    expect Grid(7, 1, at(0.0, 0.0), at(360.0 / columns, 1.0)).repeat_distance() is none
  }
}

test "rows may run from north to south, and never wrap" {
  grid = Grid(1, 3, at(0.0, 60.0), at(10.0, -10.0))
  expect grid.rows_at(45.0) == halfway(1, 2)
  expect grid.rows_at(65.0) == beside(0, 0.5)
  expect grid.rows_at(35.0) == beside(2, 0.5)
  expect grid.rows_at(each(65.01, 34.99, -90.0)) is none
}

test "a regional grid that reaches a pole has it at every longitude" {
  grid = Grid(3, 3, at(10.0, 70.0), at(10.0, 10.0))
  expect grid.locate(at(each(-120.0, 0.0, 25.0), 90.0)) == Position { columns: on(0), rows: on(2) }
}

test "a global grid with an inexact step has no hole at a pole" {
  grid = Grid(1, 540, at(0.0, -89.833333), at(360.0, 0.333333))
  expect grid.rows_at(90.0) == beside(539, 0.5005385)
  expect grid.rows_at(-90.0) == beside(0, 0.5000015)
  expect Grid(1, 1, at(0.0, 89.2), at(360.0, 1.0)).rows_at(90.0) is none
}

test "a source covers a pole only if its edge is within a quarter of a cell of it" {
  // One row, whose cell ends `short` of a cell before the north pole or the south one.
  (north, step) = (each(1.0, -1.0), each(2.0, -2.0))
  for (short, is_covered) in [(0.0, true), (0.009, true), (0.25, true), (0.250001, false)] {
    grid = Grid(1, 1, at(0.0, north * (89.0 - 2.0 * short)), at(360.0, step))
    expect (grid.rows_at(north * 90.0) is not none) == is_covered
  }

  // The whole cap is covered, and not just the pole itself.
  expect Grid(1, 1, at(0.0, north * 88.982), at(360.0, step)).rows_at(north * 89.99)
    == beside(0, 0.504)

  // Where it doesn't lead to a pole, the rim is still just half a cell.
  expect Grid(1, 1, at(0.0, north * 88.9), at(360.0, step)).rows_at(north * 87.89) is none
  expect Grid(1, 1, at(0.0, north * 88.4), at(360.0, step)).rows_at(north * 89.41) is none
}

test "rounding doesn't decide for a source that's just a quarter of a cell short" {
  height = each(1..200)
  step = each(0.1, 0.3, 0.07, 0.001)
  expect Grid(1, height, at(0.0, 90.0 - (F64(height) - 0.25) * step), at(1.0, step)).reaches(90.0)
  expect Grid(height, 1, at(0.0, 0.0), at(360.0 / (F64(height) + 0.25), step)).has_seam()
}

test "the allowance gives the very limits that the claims spell out" {
  expect [0.0, 0.5, 1.0].map(with_allowance) == [0.250000001, 0.750000001, 1.250000001]
  expect widest_rim == (3 << 22) + 100
}

test "each center is found in its own cell, despite rounding" {
  grid = Grid(3600, 1799, at(-179.95, -89.9), at(0.1, 0.1))
  for column in 0..3600 {
    row = column % 1799
    expect grid.locate(grid.center(column, row)) == Position { columns: on(column), rows: on(row) }
  }
}

// Six rows of the largest step fit between the poles.
type Side = Int where 1 <= it <= 6
type Thousandths = Int where 1 <= it <= 30_000
type Overshoot = Int where -99 <= it <= 99  // in ten-thousandths of a cell

test "with no rotation, a grid that ends at a pole has all of its own centers" (
  width: Side,
  height: Side,
  west: i8,
  east_step: Thousandths,
  north_step: Thousandths,
  overshoot: Overshoot,
) {
  north = each(1.0, -1.0)
  step = at(F64(east_step) / 1000.0, north * F64(north_step) / 1000.0)
  polar_row = north * 90.0 + F64(overshoot) / 10_000.0 * step.latitude
  toward_pole =
    Grid(width, height, at(F64(west), polar_row - F64(height - 1) * step.latitude), step)
  from_pole = Grid(width, height, at(F64(west), polar_row), at(step.longitude, -step.latitude))
  unrotated = sphere.Rotation.to_geographic(at(180.0, 90.0))
  for grid in [toward_pole, from_pole] {
    for cell in 0..width * height {
      (column, row) = (cell % width, cell / width)
      expect grid.locate(unrotated.apply(grid.center(column, row))) is some(position)
        and (position.rows.before == row or position.rows.after == row)
    }
  }
}

test "a grid that isn't on the sphere is refused" {
  origin = at(0.0, 0.0)
  expect Grid(1, 1, at(each(361.0, F64.nan()), 0.0), at(1.0, 1.0)) fails :first_longitude
  expect Grid(1, 1, origin, at(each(0.0, -1.0, 361.0, F64.nan()), 1.0)) fails :longitude_step
  expect Grid(1, 1, origin, at(1.0, each(0.0, F64.infinity(), F64.nan()))) fails :latitude_step
  expect Grid(1, 92, origin, at(1.0, each(1.0, -1.0))) fails :past_pole
  expect Grid(1, 1, at(0.0, each(91.0, F64.nan())), at(1.0, 1.0)) fails :past_pole
  expect Grid(1, 1801, at(0.0, -90.0), at(1.0, F64(F32(0.1)))).height == 1801
}

test "a grid may reach each limit, and its rows may pass a pole by 1% of a cell" {
  sign = each(1.0, -1.0)
  expect Grid(1, 2, at(sign * 360.0, sign * -90.0), at(360.0, sign * 180.0)) succeeds
  expect Grid(1, 1, at(0.0, sign * 90.09), at(1.0, 10.0)) succeeds
  expect Grid(1, 1, at(0.0, sign * 90.11), at(1.0, 10.0)) fails :past_pole
  expect Grid(1, 10, at(0.0, sign * 0.09), at(1.0, sign * 10.0)) succeeds
  expect Grid(1, 10, at(0.0, sign * 0.11), at(1.0, sign * 10.0)) fails :past_pole
}

test "no grid or point makes a search panic" (
  width: Count,
  height: Count,
  first: Point,
  step: Point,
  point: Point,
) {
  grid = Grid(width, height, first, step) catch _ { return }
  _ = grid.locate(point)
}

test "a target cell reaches half a step from its center, and is cut off at a pole" {
  grid = Grid(100, 2, at(-10.0, 90.25), at(20.0, -30.0))
  expect grid.bounds(1, 1)
    == Bounds { longitudes: between(0.0, 20.0), latitudes: between(45.25, 75.25) }
  expect grid.bounds(37, 0)
    == Bounds { longitudes: between(0.0, 20.0), latitudes: between(75.25, 90.0) }
}

// Each column that has some of these longitudes, and where it begins and ends.
fn Grid.borders_in(self, low: F64, high: F64) -> List<(Int, F64, F64)> {
  var borders = List<(Int, F64, F64)>()
  for run in @columns_in(between(low, high)) {
    for column in run.columns.first..run.columns.end {
      longitudes = @longitudes_of(run, column)
      borders.push((column, longitudes.low, longitudes.high))
    }
  }

  borders
}

test "a seam is shared equally, a real gap is nobody's, and a repeat has no area" {
  expect Grid(3, 1, at(0.0, 0.0), at(150.0, 1.0)).borders_in(-40.0, 10.0)
    == [(2, -135.0, -30.0), (0, -30.0, 75.0)]
  expect Grid(3, 1, at(0.0, 0.0), at(100.0, 1.0)).borders_in(200.0, 400.0)
    == [(2, 150.0, 250.0), (0, 310.0, 410.0)]
  expect Grid(9, 1, at(0.0, 0.0), at(120.0, 1.0)).borders_in(310.0, 370.0)
    == [(3, 300.0, 360.0), (0, 360.0, 420.0)]
}

test "an edge row goes on to a pole that's within a quarter of a cell" {
  step = at(1.0, each(100.0, -100.0))
  expect Grid(1, 1, at(0.0, 38.5), step).band_of(0) == between(-11.5, 90.0)
  expect Grid(1, 1, at(0.0, -15.0), step).band_of(0) == between(-90.0, 35.0)
  expect Grid(1, 1, at(0.0, 14.5), step).band_of(0) == between(-35.5, 64.5)
}

// The cells whose areas have this point, each as its column and row.
fn Grid.owners(self, point: Point) -> List<(Int, Int)> {
  var owners = List<(Int, Int)>()
  rows = @rows_in(Interval.around(point.latitude, 1.0))
  for row in rows.first..rows.end {
    band = @band_of(row)
    if not (band.low < point.latitude < band.high) { continue }

    for (column, west, east) in @borders_in(point.longitude - 1.0, point.longitude + 1.0) {
      if west < point.longitude < east { owners.push((column, row)) }
    }
  }

  owners
}

fn Span.nearer(self) -> Int {
  if @ticks < 1 << 23 { @before } else { @after }
}

type Gap = Int where -300 <= it <= 300        // in hundredths of a cell
type Shortfall = Int where -500 <= it <= 300  // in thousandths of a cell

test "each place belongs to the nearest cell that locate finds, and to no other" (
  west: i8,
  gap: Gap,
  shortfall: Shortfall,
) {
  north = each(1.0, -1.0)
  step = at(360.0 / (6.0 + F64(gap) / 100.0), north * 20.0)
  polar_row = north * 90.0 - (0.5 + F64(shortfall) / 1000.0) * step.latitude
  toward_pole = Grid(7, 3, at(F64(west), polar_row - 2.0 * step.latitude), step)
  from_pole = Grid(7, 3, at(F64(west), polar_row), at(step.longitude, -step.latitude))
  for index in 0..200 {
    // Half of the points are within 0.6 degrees of the pole, and none is on a border.
    from_the_pole = F64(index + 1) * if index % 2 == 0 { 0.0031013 } else { 0.4100713 }
    point = at(F64(index) * 7.3137 - 700.00713, north * (90.0 - from_the_pole))
    for grid in [toward_pole, from_pole] {
      expect grid.owners(point) == match grid.locate(point) {
        some(position) => [(position.columns.nearer(), position.rows.nearer())]
        none => []
      }
    }
  }
}
