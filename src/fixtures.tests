// Short ways to write the points, grids and rasters that the tests use.
import ./grid { Count, Grid }
import ./raster { Header }
import ./sphere { Interval, Point }

pub type Few = Int where 1 <= it <= 9

pub const marker: F32 = -999.0

pub fn at(longitude: F64, latitude: F64) -> Point { Point { longitude, latitude } }

pub fn between(low: F64, high: F64) -> Interval { Interval { low, high } }

// Equal cells that cover the sphere once, starting from the dateline and the south pole.
pub fn global_grid(width: Count, height: Count) -> Grid {
  step = at(360.0 / F64(width), 180.0 / F64(height))
  Grid(width, height, at(step.longitude / 2.0 - 180.0, step.latitude / 2.0 - 90.0), step)
}

// The bytes of a raster file, whose marker is `missing`.
pub fn raster_of(layout: Grid, cells: [F32], missing: F32 = marker) -> List<u8> {
  var bytes = Header { grid: layout, marker: missing }.encode()
  for cell in cells { bytes.put_le32(cell.bits()) }
  bytes
}
