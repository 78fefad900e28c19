// The terms in which the claims say what a sweep gives for a source file.
part of sweep

data ValueRange { low: F32, high: F32 }

// Whether every valid cell of the file that a target cell overlaps is in this range.
spec fn Batch.overlaps_only(self, contents: [u8], offset: Int, range: ValueRange) -> Bool {
  every window: Window {
    if @overlaps(offset, window) returns overlaps {
      every overlap in overlaps {
        if overlap.area > 0.0
            and @source.cell_in(contents, overlap.column, window.row) is some(value) {
          range.low <= value <= range.high
        }
      }
    }
  }
}

// Whether a tally is within any range that holds the valid cells that its target cell overlaps.
spec fn Batch.allows(self, contents: [u8], offset: Int, tally: Tally) -> Bool {
  every range: ValueRange {
    if range.low <= range.high and @overlaps_only(contents, offset, range) {
      tally.is_within(range.low, range.high)
    }
  }
}

pub spec fn Sweep.stays_in_range(self, contents: [u8]) -> Bool {
  every offset, cell in @cells { @batch.allows(contents, offset, cell.tally) }
}

// A cover is from 0 to 1. A mean is missing, or else within the range of the valid cells that it
// overlaps.
spec fn Batch.is_in_range(self, contents: [u8], offset: Int, measure: Measure, cell: F32?) -> Bool {
  value = cell else return measure != :cover
  if measure == :cover { return 0.0 <= value <= 1.0 }
  every range: ValueRange {
    if range.low <= range.high and @overlaps_only(contents, offset, range) {
      range.low <= value <= range.high
    }
  }
}

// Whether these are the batch's results for a source file.
pub spec fn Batch.gives(self, contents: [u8], measure: Measure, cells: [F32?]) -> Bool {
  every offset, cell in cells { @is_in_range(contents, offset, measure, cell) }
}
