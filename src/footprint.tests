import ./fixtures { at, global_grid }
import ./sphere { Point, Rotation }

fn target_cell(center: Point, step: Point) -> Bounds { Grid(1, 1, center, step).bounds(0, 0) }

fn poles_at(pole: Point) -> Poles { Rotation.to_geographic(pole).poles }

// The area on each source cell that has any, by its column and row.
fn Footprint.areas(self, source: Grid) -> Map<(Int, Int), F64> {
  var areas = Map<(Int, Int), F64>()
  rows = @rows_in(source)
  for row in rows.first..rows.end {
    for Overlap { column, area } in @overlaps(source, row, 0, 1 << 40) {
      if area != 0.0 { areas.get_or_insert((column, row), 0.0) += area }
    }
  }

  areas
}

// These include poles that are on the equator, or not tilted, or all but so.
const pole_latitudes = [
  90.0, -90.0, 0.0, 1e-13, 39.25, -45.0, 60.0, 89.9, 89.9999999, -89.9999999999999,
]

test "between two global grids, every cell of each is shared out in full" (longitude: i8) {
  for latitude in pole_latitudes {
    poles = poles_at(at(F64(longitude) * 2.5, latitude))
    for (target, source) in [
      (global_grid(12, 6), global_grid(8, 4)),
      (global_grid(1, 1), global_grid(5, 3)),
      (global_grid(3, 4), global_grid(1, 1)),
    ] {
      var shared = Map<(Int, Int), F64>()
      for cell in 0..target.width * target.height {
        footprint = Footprint(target.bounds(cell % target.width, cell / target.width), poles)
        areas = footprint.areas(source)
        expect (areas.values().sum() / footprint.area).is_near(1.0, 1e-10)
        for key, area in areas { shared.get_or_insert(key, 0.0) += area }
      }

      expect shared.size == source.width * source.height
      for (column, row), area in shared {
        expect (area / source.bounds(column, row).area()).is_near(1.0, 1e-10)
      }
    }
  }
}

test "with no tilt, cells whose borders differ only by rounding don't overlap" {
  (source, target) = (global_grid(3600, 1800), global_grid(1200, 600))
  poles = poles_at(at(each(180.0, -162.3, 0.7), each(90.0, -90.0)))
  for column in 0..1200 {
    areas = Footprint(target.bounds(column, column / 2), poles).areas(source)
    expect areas.size == 9
  }
}

test "with no tilt, a thin overlap is exact" {
  cell = target_cell(at(0.5 + 1e-9, 0.5), at(1.0, 1.0))
  footprint = Footprint(cell, poles_at(at(180.0, 90.0)))
  expect footprint.areas(global_grid(360, 180)).get((181, 90)) is some(area)
    and (area / footprint.area).is_near(1e-9, 1e-13)
}

test "with a tilt, cells only touch across the meridian through both poles" (row: u8) {
  poles = poles_at(at(-162.0, each(39.25, 0.0, -70.0, 89.99)))
  (target, source) = (global_grid(360, 256), global_grid(360, 180))
  for column in [0, 179, 180, 359] {
    for (source_column, _), _ in Footprint(target.bounds(column, Int(row)), poles).areas(source) {
      is_east_in_source = (source_column - 18).floor_mod(360) < 180
      expect is_east_in_source == (column < 180)
    }
  }
}

test "however small a cell is, it's found whole in the cell where its center goes" {
  rotation = Rotation.to_geographic(at(-162.0, each(90.0, -90.0, 39.25)))
  center = at(each(12.34, 359.1), each(-56.7, 89.9, 90.0))
  size = each(1e-2, 1e-6, 1e-9, 1e-13, 1e-300)
  source = Grid(36, 18, at(-171.3, -85.0), at(10.0, 10.0))
  footprint = Footprint(target_cell(center, at(size, size)), rotation.poles)
  areas = footprint.areas(source)
  expect areas.size == 1
  expect (areas.values().sum() / footprint.area).is_near(1.0, 1e-4)

  moved = rotation.apply(at(center.longitude, min(center.latitude, 89.999)))
  bounds = source.bounds(areas.keys()[0].0, areas.keys()[0].1)
  expect bounds.latitudes.low < moved.latitude < bounds.latitudes.high
  expect (moved.longitude - bounds.longitudes.low).floor_mod(360.0) < 10.0
}

test "a cell that's outside the source needs no rows" {
  source = Grid(3, 3, at(0.0, 0.0), at(1.0, 1.0))
  poles = poles_at(at(180.0, each(90.0, 89.9)))
  center = each(at(10.0, 1.0), at(1.0, 10.0), at(1.0, -10.0))
  expect Footprint(target_cell(center, at(1.0, 1.0)), poles).rows_in(source) == no_indexes
}

test "a row's overlaps are the same when they're listed a few at a time" {
  source = global_grid(20, 3)
  footprint =
    Footprint(target_cell(at(10.0, 0.0), at(300.0, 100.0)), poles_at(at(30.0, each(90.0, 70.0))))
  limit = each(1, 3, 7)
  pieces = List.filled_by(40, piece => footprint.overlaps(source, 1, piece * limit, limit))
  expect pieces.all(piece => piece.size <= limit)
  expect pieces.flat_map(piece => piece) == footprint.overlaps(source, 1, 0, 1000)
}

type Digits = Int where 0 <= it <= 6
type Quarters = Int where 0 <= it <= 12
type Sectors = Int where 1 <= it <= 12
type Nudge = Int where 0 <= it <= 16

// The cap of a few rows around a pole, each of which is `size` degrees high.
fn cap(sectors: Sectors, rows: grid.Count, size: F64, north: F64) -> Grid {
  step = at(360.0 / F64(sectors), -north * size)
  Grid(sectors, rows, at(step.longitude / 2.0, north * (90.0 - size / 2.0)), step)
}

// The poles are a whole number of quarter cells apart, or nearly, so borders often pass through a
// pole or a corner, or graze each other.
test "around two poles that are close together, small cells are shared out in full" (
  digits: Digits,
  quarters: Quarters,
  nudge: Nudge,
  sectors: (Sectors, Sectors),
  longitude: i8,
) {
  size = F64(10.0).powi(-digits)
  allowed = 1e-10 / size  // That's 0.01% for the smallest cells.
  apart = size * (F64(quarters) / 4.0 + F64(10.0).powi(-nudge))
  for (north, tilt) in [(1.0, 1.0), (-1.0, 1.0), (1.0, -1.0), (-1.0, -1.0)] {
    poles = poles_at(at(F64(longitude) * 2.5, tilt * (90.0 - apart)))
    (target, source) = (cap(sectors.0, 9, size, north), cap(sectors.1, 4, size, north * tilt))
    whole_source = cap(sectors.1, 14, size, north * tilt)
    var shared = Map<(Int, Int), F64>()
    for cell in 0..target.width * target.height {
      footprint = Footprint(target.bounds(cell % target.width, cell / target.width), poles)
      expect (footprint.areas(whole_source).values().sum() / footprint.area).is_near(1.0, allowed)
      for key, area in footprint.areas(source) { shared.get_or_insert(key, 0.0) += area }
    }

    expect shared.size == source.width * source.height
    for (column, row), area in shared {
      expect (area / source.bounds(column, row).area()).is_near(1.0, allowed)
    }
  }
}

type Halves = Int where -2 <= it <= 2

test "a small cell has the same overlaps as a target that it has as a source" (
  digits: Digits,
  latitude: i8,
  offset: (Halves, Halves),
  nudge: Nudge,
) {
  size = F64(10.0).powi(-digits)
  allowed = 1e-10 / size  // That's 0.01% for the smallest cells.
  rotation = Rotation.to_geographic(at(-162.0, F64(latitude) * 0.625))
  shift = size * F64(10.0).powi(-nudge)

  // These are the other system's pole, another place on the shared meridian, and one that's off it.
  for place in [at(0.0, rotation.poles.latitude), at(0.0, 0.0), at(90.0, 0.0), at(-33.0, 44.0)] {
    center = at(
      place.longitude + size * F64(offset.0) / 2.0 + shift,
      place.latitude + size * F64(offset.1) / 2.0,
    )
    rotated = Grid(1, 1, center, at(size, size))
    moved = rotation.apply(place)
    geographic = if moved.latitude > 89.99999 {
      cap(8, 4, size, 1.0)
    } else {
      if moved.latitude.abs() > 80.0 { continue }
      step = at(size / moved.latitude.to_radians().cos(), size)
      Grid(8, 8, at(moved.longitude - 3.5 * step.longitude, moved.latitude - 3.5 * size), step)
    }

    footprint = Footprint(rotated.bounds(0, 0), rotation.poles)
    areas = footprint.areas(geographic)
    var errors = 0.0
    for cell in 0..geographic.width * geographic.height {
      (column, row) = (cell % geographic.width, cell / geographic.width)
      back = Footprint(geographic.bounds(column, row), rotation.inverse().poles).areas(rotated)
      errors += (back.values().sum() - (areas.get((column, row)) else 0.0)).abs()
    }

    expect errors <= allowed * footprint.area
    expect (areas.values().sum() / footprint.area).is_near(1.0, allowed)
  }
}

test "a long, thin cell that slants across tall, thin columns loses none of them" {
  rotation = Rotation.to_geographic(at(0.0, 39.25))
  center = at(60.0, 10.0)
  source = Grid(200_000, 1, at(rotation.apply(center).longitude - 0.1, 0.0), at(1e-6, 180.0))
  footprint = Footprint(target_cell(center, at(1e-6, 20.0)), rotation.poles)

  // The cell crosses every column.
  expect footprint.overlaps(source, 0, 0, 1000).count(overlap => overlap.area > 0.0) == 1000
}

test "source cells that narrow to a hair at their pole still count in full" {
  source = Grid(4, 4, at(10.0, 90.0 - 0.5e-6), at(1e-6, -1e-6))
  cell = target_cell(at(0.0, 0.0), at(360.0, 180.0))
  areas = Footprint(cell, poles_at(at(-162.0, each(90.0, 39.25)))).areas(source)
  expect areas.size == 16
  for (column, row), area in areas {
    expect (area / source.bounds(column, row).area()).is_near(1.0, 1e-6)
  }
}

// How many overlaps a cell has to work out, which is where the time goes.
fn Footprint.work(self, source: Grid) -> Int {
  rows = @rows_in(source)
  var work = 0
  for row in rows.first..rows.end { work += @overlaps(source, row, 0, 1 << 40).size }
  work
}

test "a strip from pole to pole takes no more work than its pieces" {
  source = global_grid(7200, 3600)
  rotation = Rotation.to_geographic(at(-162.0, 39.25))
  poles = each(rotation, rotation.inverse()).poles
  longitude = each(0.0, 18.0, 45.0, 100.0, 250.0)
  pieces = List.filled_by(18, piece => {
    Footprint(target_cell(at(longitude, F64(10 * piece - 85)), at(0.05, 10.0)), poles).work(source)
  })

  expect Footprint(target_cell(at(longitude, 0.0), at(0.05, 180.0)), poles).work(source)
    <= pieces.sum()
}

// Cells are as narrow as the source's, as wide as can be, or in between.
table Breadth | share: F64 {
  thin        | 0.002
  slim        | 0.03
  wide        | 0.4
  full        | 1.0
}

test "whatever its shape, a cell hardly looks at columns that it doesn't overlap" (
  pole: (i8, i8),
  center: (i8, i8),
  size: (Breadth, Breadth),
) {
  source = global_grid(360, 60)
  poles = poles_at(at(F64(pole.0) * 1.41, F64(pole.1) * 0.703))
  step = at(360.0 * size.0.share, 180.0 * size.1.share)
  footprint = Footprint(target_cell(at(F64(center.0) * 1.41, F64(center.1) * 0.703), step), poles)

  // At the source's own poles, a side has every longitude.
  for row in 1..59 {
    expect footprint.overlaps(source, row, 0, 1 << 40).count(overlap => overlap.area == 0.0) <= 12
  }

  // Nor does it miss any, or count one twice.
  expect (footprint.areas(source).values().sum() / footprint.area).is_near(1.0, 1e-9)
}

test "over a regional source, a strip needs hardly more rows than it overlaps, and misses none" (
  pole: (i8, i8),
  longitude: i8,
) {
  source = Grid(20, 600, at(0.0, each(-30.0, 29.9)), at(1.0, each(0.1, -0.1)))
  poles = poles_at(at(F64(pole.0) * 1.41, F64(pole.1) * 0.703))
  footprint = Footprint(target_cell(at(F64(longitude) * 1.41, 0.0), at(0.5, 180.0)), poles)
  overlapped = List.filled_by(600, row => row).filter(row => {
    footprint.overlaps(source, row, 0, 1 << 40).any(overlap => overlap.area > 0.0)
  })

  rows = footprint.rows_in(source)
  expect overlapped.all(row => rows.first <= row < rows.end)

  span = if overlapped.is_empty() { 0 } else { overlapped[overlapped.size - 1] - overlapped[0] + 1 }
  expect rows.size() <= span + 64
}
