// The terms in which the claims say what a sweep gives for a source file.
part of sweep

data ValueRange { low: F32, high: F32 }

// Whether every valid cell of the file that a target cell overlaps is in this range.
spec fn overlaps_only(batch: Batch, contents: [u8], offset: Int, range: ValueRange) -> Bool {
  every window: Window {
    if overlaps_of(batch, offset, window) returns overlaps {
      every overlap in overlaps {
        if overlap.area > 0.0
            and batch.source.cell_or_repeat_in(contents, overlap.column, window.row)
              is some(value) {
          range.low <= value <= range.high
        }
      }
    }
  }
}

// Whether a tally is within any range that holds the valid cells that its target cell overlaps.
spec fn allows(batch: Batch, contents: [u8], offset: Int, tally: Tally) -> Bool {
  every range: ValueRange {
    if range.low <= range.high and overlaps_only(batch, contents, offset, range) {
      tally.is_within(range.low, range.high)
    }
  }
}

pub spec fn Sweep.stays_in_range(self, contents: [u8]) -> Bool {
  every offset, cell in @cells { allows(@batch, contents, offset, cell.tally) }
}

// A cover is from 0 to 1. A mean is missing, or else within the range of the valid cells that it
// overlaps.
spec fn is_in_range(
  batch: Batch,
  contents: [u8],
  offset: Int,
  measure: Measure,
  cell: F32?,
) -> Bool {
  value = cell else return measure != :cover
  if measure == :cover { return 0.0 <= value <= 1.0 }
  every range: ValueRange {
    if range.low <= range.high and overlaps_only(batch, contents, offset, range) {
      range.low <= value <= range.high
    }
  }
}

// `swept` calls the real sweep through these two. A sweep isn't proved never to panic, so a spec
// function can't take one straight from its code. But if an ordinary function's result is optional,
// a proof reads a call that doesn't return as none (`stet doc PROVE-MORE.cache`).
fn begun(batch: Batch) -> Sweep? { Sweep(batch) }

fn stepped(sweep: Sweep, bytes: [u8]) -> Sweep? {
  var next = copy sweep
  next.step(bytes)
  next
}

// A sweep after so many steps, each on a row that's taken straight from the file. It's none if the
// sweep was finished sooner. No cache comes into it.
pub spec fn swept(batch: Batch, contents: [u8], steps: Int) -> Sweep? {
  if steps <= 0 { return begun(batch) }
  before = try swept(batch, contents, steps - 1)
  stepped(before, try batch.source.row_in(contents, try before.needed_row()))
}

// To prove `any steps`, the prover has to find the right value. It doesn't among all the Ints in
// `sweep_all`, but it does when the count has a type of its own, which that function then names.
pub spec data Steps { count: Int }

// Whether these are the batch's results for a source file.
pub spec fn gives(batch: Batch, contents: [u8], measure: Measure, cells: [F32?]) -> Bool {
  (any steps: Steps { gives_after(batch, contents, steps, measure, cells) })
    and every offset, cell in cells { is_in_range(batch, contents, offset, measure, cell) }
}

pub spec fn gives_after(
  batch: Batch,
  contents: [u8],
  steps: Steps,
  measure: Measure,
  cells: [F32?],
) -> Bool {
  steps.count >= 0
    and swept(batch, contents, steps.count) is some(last)
    and last.needed_row() is none
    and identical(cells, last.results(measure))
}

// A file gives just one set of results, so the budget can't change a bit of them.
pub proof fn results_are_unique(
  batch: Batch,
  contents: List<u8>,
  measure: Measure,
  some_run: List<F32?>,
  other_run: List<F32?>,
) {
  require gives(batch, contents, measure, some_run), gives(batch, contents, measure, other_run)

  claim identical(some_run, other_run)

  prove every first: Steps {
    every second: Steps {
      if gives_after(batch, contents, first, measure, some_run)
          and gives_after(batch, contents, second, measure, other_run) {
        first.count == second.count
      }
    }
  } by {
    ends_once(batch, contents, first.count, second.count)
    ends_once(batch, contents, second.count, first.count)
  }
}

proof fn ends_once(batch: Batch, contents: [u8], steps: Int, more: Int) {
  claim if 0 <= steps < more
      and swept(batch, contents, steps) is some(last)
      and last.needed_row() is none {
    swept(batch, contents, more) is none
  }

  if 0 <= steps < more { ends_once(batch, contents, steps, more - 1) }
}
