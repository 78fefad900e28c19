// A batch is the part of the target that's in memory at one time, whether it's sampled or averaged.
import parallel
import ./footprint { Footprint }
import ./grid { Grid, Position }
import ./raster { Header }
import ./sphere { Rotation }

// `size` of the target's cells, from the one numbered `start` onward. They're numbered row by row,
// and a cell's offset is its place in the batch.
pub data Batch { target: Grid, to_source: Rotation, source: Header, start: Int, size: Size }

// Where each cell's center is in the source. It's none for one that's outside.
pub fn Batch.positions(self) -> List<Position?> {
  claim result.size == @size
  claim every offset, position in result { position == @position_of(offset) }

  parallel.filled_by(@size, offset => {
    cell = @start + offset
    center = @target.center(cell % @target.width, cell / @target.width)
    @source.grid.locate(@to_source.apply(center))
  })
}

pub spec fn Batch.position_of(self, offset: Int) -> Position? {
  (column, row) = ((@start + offset) % @target.width, (@start + offset) / @target.width)
  @source.grid.locate(@to_source.apply(@target.center(column, row)))
}

// Where a cell's area is in the source.
pub fn Batch.footprint(self, offset: Int) -> Footprint {
  cell = @start + offset
  Footprint(@target.bounds(cell % @target.width, cell / @target.width), @to_source.poles)
}
