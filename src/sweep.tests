import ./fixtures { Few, at }
import ./grid { Grid }
import ./model { PoleLatitude }
import ./raster { Header }
import ./sphere { Point, Rotation }

// The source is a globe of 12 by 6 cells.
fn batch_of(target: Grid, pole: Point) -> Batch {
  source = Header { grid: Grid(12, 6, at(15.0, -75.0), at(30.0, 30.0)), marker: -999.0 }
  size = target.width * target.height
  Batch { target, to_source: Rotation.to_geographic(pole), source, start: 0, size }
}

// Each source cell is 100 times its row plus its column. Returns the means, and the row of each
// step.
fn run(batch: Batch, step_size: StepSize = StepSize {}) -> (List<F32?>, List<Int>) {
  var sweep = Sweep(batch, step_size), rows = List<Int>()
  while sweep.needed_row() is some(row) {
    rows.push(row)
    sweep.step(raster.encode_cells(List<F32?>.filled_by(12, it => F32(100 * row + it)), -999.0))
  }

  (sweep.results(:mean(1.0)), rows)
}

test "one cell may span the whole source" {
  whole = Grid(1, 1, at(0.0, 0.0), at(360.0, 180.0))
  (means, rows) = run(batch_of(whole, at(-162.0, each(90.0, 39.25, -90.0))))
  expect means == [255.5]
  expect rows == [0, 1, 2, 3, 4, 5]
}

test "a batch may begin partway through the target, and only asks for the rows that it needs" {
  same_grid = batch_of(Grid(12, 6, at(15.0, -75.0), at(30.0, 30.0)), at(180.0, 90.0))
  expect run(Batch { ..same_grid, start: 35, size: 2 }) == ([211.0, 300.0], [2, 3])
}

test "rows are needed in order, and a step's size changes no result" (
  cells: Few,
  overlaps_each: Few,
  pole: PoleLatitude,
) {
  batch = batch_of(Grid(4, 3, at(0.0, 50.0), at(100.0, -50.0)), at(20.0, F64(pole)))
  (means, rows) = run(batch, StepSize { cells, overlaps: cells * overlaps_each })
  expect rows.is_sorted()
  expect means == run(batch).0
  expect means.all(mean => mean is not none)
}
