// Averages a batch of target cells in one pass over the source's rows.
//
// A sweep names the row that it needs, and is then given just that row. It never sees the cache, so
// the budget can't change the order of its sums, and a target cell may span any number of rows.
import parallel
import ./batch { Batch }
import ./footprint { Overlap }
import ./grid { Index, Indexes }
import ./tally { Measure, Tally }

part sweep_terms

// A step has only so much work, so that a signal is noticed soon however large the cells are.
pub data StepSize { cells: Int = 1 << 12, overlaps: Int = 1 << 18 } where 1 <= cells <= overlaps

// Up to `limit` of a cell's overlaps in one row, after the first `skip`.
data Window { row: Index, skip: Int, limit: Int }

fn overlaps_of(batch: Batch, offset: Int, window: Window) -> List<Overlap> {
  batch.footprint(offset).overlaps(batch.source.grid, window.row, window.skip, window.limit)
}

// `rows` are the source's rows that the cell still needs, and it has had `overlaps_done` of the
// overlaps in the first. Its `area` is kept since finding it again, for each measure, is slow.
data Progress { area: F64, rows: Indexes, overlaps_done: Int = 0, tally: Tally }

// A cell that isn't finished has its offset in one of the last three lists.
pub type Sweep {
  pub readonly batch: Batch,
  step_size: StepSize,
  cells: List<Progress>,
  row: Index = 0,
  this_row: List<Int> = [],
  next_row: List<Int> = [],
  waiting: List<Int>,  // Those that begin soonest are last.
}
  claim @cells.size == @batch.size

pub fn Sweep.new(batch: Batch, step_size: StepSize = StepSize {}) -> Sweep {
  claim identical(result.batch, batch)
  claim every contents: List<u8> { result.stays_in_range(contents) }

  cells = parallel.filled_by(batch.size, offset => {
    footprint = batch.footprint(offset)
    Progress { area: footprint.area, rows: footprint.rows_in(batch.source.grid), tally: Tally() }
  })

  var waiting = List<Int>()
  for offset, cell in cells {
    if cell.rows.size() > 0 { waiting.push(offset) }
  }

  waiting.sort_by_int(offset => -cells[offset].rows.first)
  var sweep = Sweep { batch, step_size, cells, waiting }
  sweep.begin_row()
  sweep
}

// Returns none once every cell is finished.
pub fn Sweep.needed_row(self) -> Index? {
  if @this_row.is_empty() { none } else { @row }
}

// `bytes` are those of the row that's needed.
pub fn Sweep.step(edit self, bytes: [u8]) {
  claim identical(@batch, old @batch)
  claim every contents: List<u8> {
    if (old self).needed_row() is some(needed) and @batch.source.has_row(contents, needed, bytes) {
      if (old self).stays_in_range(contents) { @stays_in_range(contents) }
    }
  }

  row = @needed_row() else panic("the sweep isn't finished")
  offsets = @this_row.split_off(max(@this_row.size - @step_size.cells, 0))
  limit = @step_size.overlaps / offsets.size
  advanced =
    parallel.map(offsets, offset => @cells[offset].advanced(@batch, offset, row, bytes, limit))
  for index, cell in advanced {
    @cells[offsets[index]] = cell
    if cell.overlaps_done > 0 {
      @this_row.push(offsets[index])
    } else if cell.rows.size() > 0 {
      @next_row.push(offsets[index])
    }
  }

  if @this_row.is_empty() { @begin_row() }
}

// Rows that no cell needs are passed over.
fn Sweep.begin_row(edit self) {
  claim identical(@batch, old @batch) and identical(@cells, old @cells)

  @row = @cells[@next_row.last() else @waiting.last() else return].rows.first
  swap(edit @this_row, edit @next_row)
  while @waiting.last() is some(offset) and @cells[offset].rows.first == @row {
    @this_row.push(offset)
    _ = @waiting.pop()
  }
}

// Adds up to `limit` more of the overlaps in the first row that the cell needs.
fn Progress.advanced(
  self,
  batch: Batch,
  offset: Int,
  row: Index,
  bytes: [u8],
  limit: Int,
) -> Progress {
  claim every contents: List<u8> {
    if batch.source.has_row(contents, row, bytes) and allows(batch, contents, offset, @tally) {
      allows(batch, contents, offset, result.tally)
    }
  }

  overlaps = overlaps_of(batch, offset, Window { row, skip: @overlaps_done, limit })
  var tally = @tally
  for overlap in overlaps {
    tally.add(batch.source.cell_or_repeat(bytes, overlap.column), overlap.area)
  }

  if overlaps.size < limit {
    Progress { area: @area, rows: Indexes { ..@rows, first: row + 1 }, tally }
  } else {
    Progress { ..self, overlaps_done: @overlaps_done + limit, tally }
  }
}

// Each is none if it's missing.
pub fn Sweep.results(self, measure: Measure) -> List<F32?> {
  require @needed_row() is none

  claim result.size == @batch.size
  claim every contents: List<u8> {
    if @stays_in_range(contents) {
      every offset, cell in result { is_in_range(@batch, contents, offset, measure, cell) }
    }
  }

  parallel.filled_by(@cells.size, offset => {
    @cells[offset].tally.result(measure, @cells[offset].area)
  })
}
