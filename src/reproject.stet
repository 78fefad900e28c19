// Fills the target grid, by rotating each cell's center into the source and sampling it there.
import io
import ./grid { Grid }
import ./raster { Header }
import ./sampling { Fallback, Method }
import ./source { Source }
import ./sphere { Rotation }

// `to_source` takes the target's coordinates to the source's.
pub data Job { target: Grid, to_source: Rotation, method: Method, fallback: Fallback }

// Passes the target raster to `add`, piece by piece, and returns how many cells are missing.
pub fn Job.run(self, edit source: Source, add: fn([u8]) fails io.Error) -> Int {
  marker = source.header.marker
  add(Header { grid: @target, marker }.encode())

  var missing = 0
  for row in 0..@target.height {
    for column in 0..@target.width {
      var cell: F32? = none
      if source.header.grid.locate(@to_source.apply(@target.center(column, row)))
          is some(position) {
        cell = sampling.sample(source.neighbors(position), @method, @fallback)
      }

      if cell is none { missing += 1 }
      add(raster.encode_cell(cell, marker).le_bytes())
    }
  }

  missing
}
