// Where a target cell lies in the source, and how much of each source cell it overlaps.
import ./grid { Grid, Index, Indexes, Run, no_indexes }
import ./outline { Outline }
import ./sphere { Bounds, Interval, Poles, pole_to_pole }

// Rounding can leave this many degrees between two borders that are meant to be the same.
const widest_touch = 2e-12

// Rounding would swamp the area of a cell that's fewer degrees across than this, so it's widened.
const narrowest_cell = 1e-9

// Testing whether a cell misses some rows costs about as much as visiting one of them, so the last
// few aren't worth trimming. The exact number changes no result, but may change the blocks read.
const rows_not_worth_trimming = 16

// If the pole isn't tilted, the cell is upright: its sides are the source's meridians and
// parallels.
type Shape = upright(Bounds) | tilted(Outline)

// An overlap that's thinner than `touch` degrees doesn't count.
pub type Footprint { pub readonly area: F64, touch: F64, shapes: List<Shape> }

pub fn Footprint.new(target_cell: Bounds, poles: Poles) -> Footprint {
  is_tilted = poles.latitude.abs() != 90.0
  latitudes = widened(target_cell.latitudes, narrowest_cell).within(pole_to_pole)

  // An upright cell's longitudes are as precise at a pole as they are anywhere.
  narrowing = if is_tilted { latitudes.nearest_zero().to_radians().cos() } else { 1.0 }
  cell = Bounds {
    longitudes: widened(target_cell.longitudes, narrowest_cell / narrowing),
    latitudes,
  }

  // However thin the cell is, no more than a trace of it is taken for a touch.
  touch = min(widest_touch, 1e-4 * min(latitudes.size(), cell.longitudes.size() * narrowing))
  if is_tilted {
    shapes = outline.outlines_of(cell, poles).map(part => Shape.tilted(part))
    return Footprint { area: cell.area(), touch, shapes }
  }

  upright = turned(cell, poles)
  Footprint { area: upright.area(), touch, shapes: [:upright(upright)] }
}

fn widened(interval: Interval, size: F64) -> Interval {
  if interval.size() >= size { return interval }
  Interval.around((interval.low + interval.high) / 2.0, size)
}

// Takes a cell into a source that has the same axis, and may be upside down.
fn turned(cell: Bounds, poles: Poles) -> Bounds {
  if poles.latitude > 0.0 {
    turn = (poles.longitude_after + 180.0 - poles.longitude_before).floor_mod(360.0)
    return Bounds { ..cell, longitudes: cell.longitudes.map(it => turn + it) }
  }

  turn = (poles.longitude_after + poles.longitude_before).floor_mod(360.0)
  Bounds {
    longitudes: cell.longitudes.map(it => turn - it),
    latitudes: cell.latitudes.map(it => -it),
  }
}

// The source's rows that the cell may overlap. It's an empty range if the cell is outside.
pub fn Footprint.rows_in(self, source: Grid) -> Indexes {
  var reach: Interval? = none
  for shape in @shapes {
    Bounds { longitudes, latitudes } = shape.bounds()
    if source.columns_in(longitudes).is_empty() { continue }
    reach = latitudes.joined(reach else latitudes)
  }

  // A row that's only touched needn't be read.
  Interval { low, high } = reach else return no_indexes
  rows = source.rows_in(Interval { low: low + @touch, high: high - @touch })
  if source.has_seam() { rows } else { @trimmed(rows, source) }
}

// A long cell may only be in a regional source's longitudes for a few of its rows. This bisects
// from both ends to leave out the rest.
fn Footprint.trimmed(self, rows: Indexes, source: Grid) -> Indexes {
  var first = rows.first, end = rows.end, stride = rows.size()
  while stride > rows_not_worth_trimming {
    stride = stride.ceil_div(2)
    if stride < end - first and @misses(source, first, first + stride - 1) { first += stride }
    if stride < end - first and @misses(source, end - stride, end - 1) { end -= stride }
  }

  Indexes { first, end }
}

fn Footprint.misses(self, source: Grid, first_row: Index, last_row: Index) -> Bool {
  band = source.band_of(first_row).joined(source.band_of(last_row))
  not @shapes.any(shape => {
    shape.within(band, @touch) is some(slice) and not slice.columns_in(source, @touch).is_empty()
  })
}

// `area` is 0 for a cell that turns out to be only nearby.
pub data Overlap { column: Index, area: F64 }

// Lists the overlaps in one of the source's rows, always in the same order. Since a row may be very
// long, it leaves out the first `skip`, and stops at `limit`. A column may be listed more than
// once.
pub fn Footprint.overlaps(self, source: Grid, row: Index, skip: Int, limit: Int) -> List<Overlap> {
  var overlaps = List<Overlap>(), passed = 0
  band = source.band_of(row)
  for shape in @shapes {
    slice = shape.within(band, @touch) else continue
    for run in slice.columns_in(source, @touch) {
      first = run.columns.first + max(skip - passed, 0)
      for column in first..min(run.columns.end, first + limit - overlaps.size) {
        area = slice.area_in(source.longitudes_of(run, column), @touch)
        overlaps.push(Overlap { column, area })
      }

      passed += run.columns.size()
    }
  }

  overlaps
}

fn Shape.bounds(self) -> Bounds {
  match self {
    :upright(bounds) => bounds
    :tilted(outline) => outline.bounds()
  }
}

fn Shape.columns_in(self, source: Grid, touch: F64) -> List<Run> {
  if self is :tilted(outline) and outline.may_have_gap() {
    // No column is this wide, so none is on both sides of a gap, where it would count twice.
    least_gap = 2.0 * source.step.longitude
    return outline.stretches(least_gap, touch).flat_map(stretch => source.columns_in(stretch))
  }

  source.columns_in(@bounds().longitudes)
}

fn Shape.within(self, band: Interval, touch: F64) -> Shape? {
  match self {
    :upright(bounds) => {
      latitudes = bounds.latitudes.within(band)
      if latitudes.size() > touch { :upright(Bounds { ..bounds, latitudes }) } else { none }
    }
    :tilted(outline) => :tilted(try outline.within(band))
  }
}

fn Shape.area_in(self, column: Interval, touch: F64) -> F64 {
  match self {
    :upright(bounds) => {
      longitudes = bounds.longitudes.within(column)
      if longitudes.size() > touch { Bounds { ..bounds, longitudes }.area() } else { 0.0 }
    }
    :tilted(outline) => outline.area_in(column, touch)
  }
}
