// The terms in which a job's claims say what it writes.
part of reproject

// Whether these bytes are the piece numbered `index` of the raster that a recipe gives. The header
// is first, and then each batch in turn, with what the file gives for its cells.
spec fn Job.is_piece(
  self,
  recipe: Recipe,
  source: Source,
  batch_size: Int,
  index: Int,
  bytes: [u8],
) -> Bool {
  header = source.header
  if index == 0 {
    bytes.size == 52
      and Header { grid: @target, marker: recipe.marker(header.marker) }.begins(bytes)
  } else {
    start = (index - 1) * batch_size
    size = min(batch_size, @target.width * @target.height - start)
    bytes.size == 4 * size and every contents: List<u8> {
      if source.mirrors(contents) and source.has_read(contents) {
        batch = Batch { target: @target, to_source: @to_source, source: header, start, size }
        recipe.gives(batch, contents, bytes)
      }
    }
  }
}

// Whether these bytes are a batch's cells, as a recipe works them out from a source file.
spec fn Recipe.gives(self, batch: Batch, contents: [u8], bytes: [u8]) -> Bool {
  match self {
    :at_center(sampler) => every offset in 0..bytes.size / 4 {
      bytes.le32(4 * offset) == sampler.bits_at(contents, batch.source, batch.position_of(offset))
    }
    :over_area(measure) => any cells: List<F32?> {
      sweep.gives(batch, contents, measure, cells)
        and are_written(cells, @marker(batch.source.marker), bytes)
        and (measure != :cover or are_shares(bytes))
    }
  }
}

spec fn are_written(cells: [F32?], marker: F32, bytes: [u8]) -> Bool {
  bytes.size == 4 * cells.size
    and every offset, cell in cells { bytes.le32(4 * offset) == raster.encode_cell(cell, marker) }
}

spec fn are_shares(bytes: [u8]) -> Bool {
  every offset in 0..bytes.size / 4 {
    bytes.le32(4 * offset) is some(bits) and 0.0 <= F32.from_bits(bits) <= 1.0
  }
}
