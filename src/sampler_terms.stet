// The terms in which the claims say what a sampler gives for a source file, and what follows from
// them.
part of sampler

spec fn has_visit(visits: [Visit], cell: Int) -> Bool {
  any visit in visits { visit.cell == cell }
}

// What the source file gives at a position. Neither the cache nor the batches come into it.
pub spec fn Sampler.value_at(self, contents: [u8], header: Header, position: Position?) -> F32? {
  sampling.sample(neighbors_in(contents, header, try position), @interpolation, @fallback)
}

pub spec fn Sampler.bits_at(self, contents: [u8], header: Header, position: Position?) -> u32 {
  raster.encode_cell(@value_at(contents, header, position), header.marker)
}

// In terms of the two files alone: beside a missing cell, what's written is the marker, or else the
// very bits of one of the four cells, which isn't missing.
pub proof fn missing_is_never_blended(
  sampler: Sampler,
  contents: List<u8>,
  header: Header,
  at: Position,
) {
  spec written = sampler.bits_at(contents, header, at)
  spec columns = [at.columns.before, at.columns.after]
  spec rows = [at.rows.before, at.rows.after]
  claim if any row in rows {
    any column in columns { header.cell_or_repeat_in(contents, column, row) is none }
  } {
    written == header.marker.bits() or any row in rows {
      any column in columns {
        header.cell_or_repeat_in(contents, column, row) is some(value) and written == value.bits()
      }
    }
  }
}

// A result reads back as missing exactly when it is missing, and then it's the marker.
pub proof fn marker_means_missing(
  sampler: Sampler,
  contents: List<u8>,
  header: Header,
  at: Position?,
) {
  spec written = sampler.bits_at(contents, header, at)
  spec is_missing = sampler.value_at(contents, header, at) is none
  claim (written == header.marker.bits()) == is_missing
  claim (raster.decode_cell(written, header.marker) is none) == is_missing
}

// A global source that reaches both poles, and has no missing cell, has a value at every point.
pub proof fn whole_sphere_has_no_holes(
  sampler: Sampler,
  contents: List<u8>,
  header: Header,
  point: Point,
) {
  require header.grid.is_whole_sphere()
  require point.longitude.abs() <= 360.0, point.latitude.abs() <= 90.0
  require every column in 0..header.grid.width {
    every row in 0..header.grid.height {
      header.cell_or_repeat_in(contents, column, row) is not none
    }
  }

  claim if header.grid.locate(point) returns at {
    sampler.value_at(contents, header, at) is not none
  }
}
