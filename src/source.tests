import system { FakeDisk }
import ./fixtures { at, raster_of }
import ./grid { Grid }

with Fs, Disk, FileInfo, FileControl = FakeDisk.new()

const row_size = 12

// A raster of 3 by 7 cells, each of which is ten times its row plus its column. 41 is the marker.
fn open_numbered() -> io.File {
  cells = List.filled_by(3 * 7, cell => F32(10 * (cell / 3) + cell % 3))
  Fs.files["numbered"] = raster_of(Grid(3, 7, at(1.0, 1.0), at(1.0, 1.0)), cells, 41.0)
  io.open("numbered")
}

type Column = Int where 0 <= it < 3
type Row = Int where 0 <= it < 7
type Budget = Int where 24 <= it <= 200

test "any reads give the file's cells, within any budget" (reads: [(Column, Row)], budget: Budget) {
  file = open_numbered()
  var source = Source(file, budget)
  for (column, row) in reads {
    expected: F32? = if (column, row) == (1, 4) { none } else { F32(10 * row + column) }
    expect source.cell_or_repeat(column, row) == expected
    expect source.cache.entries.sum(entry => entry.value.size) <= budget
  }
}

test "any rows are the file's, within any budget" (rows: [Row], budget: Budget) {
  file = open_numbered()
  var source = Source(file, budget)
  for row in rows {
    fetched = source.fetch_row(row)
    expect source.bytes_of(fetched) == Fs.files["numbered"][52 + row * row_size..][..row_size]
    expect source.cache.entries.sum(entry => entry.value.size) <= budget
  }
}

test "blocks are read on demand, and the least recently used one is evicted" {
  file = open_numbered()
  var source = Source(file, 2 * row_size)
  expect source.blocks_read == 0

  for (row, blocks_read) in [(0, 1), (0, 1), (1, 2), (0, 2), (2, 3), (0, 3), (1, 4)] {
    _ = source.cell_or_repeat(0, row)
    expect source.blocks_read == blocks_read
  }
}

test "the cache keeps as many blocks as fit in the budget, and no more" {
  // Rows of 256K are a block each.
  step = at(0.001, 1.0)
  Fs.files["wide"] = raster_of(Grid(1 << 16, 4, step, step), List.filled(4 << 16, F32(0.0)), 41.0)
  file = io.open("wide")

  for (budget, blocks_read) in [(1 << 20, 4), ((1 << 20) - 1, 8)] {
    var source = Source(file, budget)
    for visit in 0..8 { _ = source.cell_or_repeat(0, visit % 4) }
    expect source.blocks_read == blocks_read
  }
}

test "neighbors may come from two blocks, and from both sides of the seam" {
  file = open_numbered()
  var source = Source(file, 2 * row_size)
  columns = grid.Span { before: 2, after: 0, ticks: 5 }
  rows = grid.Span { before: 1, after: 2, ticks: 7 }
  expect source.neighbors(Position { columns, rows })
    == Neighbors { cells: [12.0, 10.0, 22.0, 20.0], across: 5, down: 7 }
}

test "a file that's cut short after it was opened is an error" {
  file = open_numbered()
  var source = Source(file, 2 * row_size)
  io.open_to_write("numbered").resize(60)
  expect source.cell_or_repeat(0, 6) fails io.Error { reason: :changed, .. }
}
