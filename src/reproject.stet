// Fills the target grid, by rotating each cell into the source. There it's sampled at its center,
// or averaged over its area.
import io
import ./batch { Batch }
import ./grid { Grid, Position }
import ./interruption
import ./raster { Header }
import ./sampling { Fallback }
import ./source { Source, neighbors_in }
import ./sphere { Rotation }
import ./sweep { Sweep }
import ./tally { Measure }

// `to_source` takes the target's coordinates to the source's. With `also_cover`, the job gives a
// second raster, which holds the covers.
pub data Job { target: Grid, to_source: Rotation, recipe: Recipe, also_cover: Bool = false }
  where not also_cover or recipe is :over_area(_)

// How each cell of a raster is worked out.
pub type Recipe = at_center(Sampler) | over_area(Measure)

// The marker of the raster that a recipe gives. No cover may equal it, or it would have to be
// moved.
fn Recipe.marker(self, source_marker: F32) -> F32 {
  claim self is :over_area(:cover) or identical(result, source_marker)
  claim identical(result, source_marker) or (0.0 <= source_marker <= 1.0 and result == 2.0)
  claim if self is :over_area(:cover) { not (0.0 <= result <= 1.0) }

  if self is :over_area(:cover) and 0.0 <= source_marker <= 1.0 { 2.0 } else { source_marker }
}

pub data Sampler { interpolation: sampling.Interpolation, fallback: Fallback }

// One target row curves across many source rows, often more than the cache holds, so visiting the
// cells in their own order would read those blocks again for every row. Instead, each batch of
// cells is visited in the order of the source's rows, which reads a block at most once per batch.
const cells_per_batch = 1 << 20

// Passes the target raster to `add`, piece by piece, and returns how many of its cells are missing.
// Any raster of covers goes to `add_cover`.
pub fn Job.run(
  self,
  edit source: Source,
  add: fn([u8]) fails io.Error,
  add_cover: fn([u8]) fails io.Error,
  batch_size: Int = cells_per_batch,
) -> Int {
  require 1 <= batch_size <= cells_per_batch

  // The target is the same with or without the covers, and those are what their own recipe gives.
  spec pieces = 1 + (@target.width * @target.height).ceil_div(batch_size)
  claim if succeeds { write.calls.size == pieces }
  claim before write(bytes, _) {
    @is_piece(@recipe, old source, batch_size, write.calls.size, bytes)
  }

  claim if succeeds and @also_cover { write_cover.calls.size == pieces }
  claim before write_cover(bytes, _) {
    @also_cover
      and @is_piece(:over_area(:cover), old source, batch_size, write_cover.calls.size, bytes)
  }

  // Only `load` reads the source, so a run checks for a signal between any two reads.
  claim never uses files except [Source.load, add, add_cover]

  marker = @recipe.marker(source.header.marker)
  covers_marker = Recipe.over_area(:cover).marker(source.header.marker)
  write(Header { grid: @target, marker }.encode(), add)
  if @also_cover {
    write_cover(Header { grid: @target, marker: covers_marker }.encode(), add_cover)
  }

  total = @target.width * @target.height
  var missing = 0
  for number in 0..total.ceil_div(batch_size) {
    invariant write.calls.size == 1 + number and source.has_same_file_as(old source)
    invariant write_cover.calls.size == if @also_cover { 1 + number } else { 0 }
    invariant every contents: List<u8> {
      if (old source).mirrors(contents) and (old source).has_read(contents) {
        source.mirrors(contents)
      }
    }

    start = number * batch_size
    size = min(batch_size, total - start)
    batch = Batch { target: @target, to_source: @to_source, source: source.header, start, size }
    cells = match @recipe {
      // Every other batch runs backward, so that it begins among the blocks that are still cached.
      :at_center(sampler) =>
        sampler.sample_all(edit source, batch.positions(), backward: number % 2 == 1)
      :over_area(measure) => {
        pass = sweep_all(edit source, batch)
        if @also_cover {
          write_cover(raster.encode_cells(pass.results(:cover), covers_marker), add_cover)
        }

        pass.results(measure)
      }
    }

    missing += cells.count(cell => cell is none)
    write(raster.encode_cells(cells, marker), add)
    interruption.check()
  }

  missing
}

// A claim can't name a callback's calls, so all output goes through these two.
fn write(bytes: [u8], add: fn([u8]) fails io.Error) { add(bytes) }
fn write_cover(bytes: [u8], add: fn([u8]) fails io.Error) { add(bytes) }

// Returns the finished sweep, which has both the means and the covers.
fn sweep_all(edit source: Source, batch: Batch) -> Sweep {
  proved require identical(batch.source, source.header)

  claim source.has_same_file_as(old source)
  claim if succeeds {
    identical(result.batch, batch) and result.needed_row() is none
  }

  claim every contents: List<u8> {
    if succeeds and (old source).mirrors(contents) and source.has_read(contents) {
      source.mirrors(contents) and every measure: Measure {
        sweep.gives(batch, contents, measure, result.results(measure))
      }
    }
  }

  var pass = Sweep(batch)
  spec var steps = 0
  while pass.needed_row() is some(row) {
    invariant source.has_same_file_as(old source) and identical(pass.batch, batch) and steps >= 0
    invariant every contents: List<u8> {
      if (old source).mirrors(contents) and source.has_read(contents) {
        source.mirrors(contents)
          and pass.stays_in_range(contents)
          and identical(sweep.swept(batch, contents, steps), some(pass))
      }
    }

    fetched = source.fetch_row(row)
    pass.step(source.bytes_of(fetched))
    spec steps += 1
    interruption.check()
  }

  prove every contents: List<u8> {
    if (old source).mirrors(contents) and source.has_read(contents) {
      every measure: Measure {
        sweep.gives_after(
          batch,
          contents,
          sweep.Steps { count: steps },
          measure,
          pass.results(measure),
        )
      }
    }
  }

  pass
}

// A cell that's outside the source has no position, and is missing.
fn Sampler.sample_all(
  self,
  edit source: Source,
  positions: [Position?],
  backward: Bool,
) -> List<F32?> {
  claim source.has_same_file_as(old source)
  claim if succeeds { result.size == positions.size }
  claim every contents: List<u8> {
    if succeeds and (old source).mirrors(contents) and source.has_read(contents) {
      source.mirrors(contents) and every cell, position in positions {
        identical(result[cell], @value_at(contents, source.header, position))
      }
    }
  }

  visits = visiting_order(positions, backward)
  var cells = List<F32?>.filled(positions.size, none)
  for done, visit in visits {
    invariant every cell, position in positions { position is not none or cells[cell] is none }
    invariant every contents: List<u8> {
      if (old source).mirrors(contents) and source.has_read(contents) {
        source.mirrors(contents) and every earlier in visits[..done] {
          identical(
            cells[earlier.cell],
            @value_at(contents, source.header, positions[earlier.cell]),
          )
        }
      }
    }

    position = positions[visit.cell] else panic("only cells inside the source are visited")
    cells[visit.cell] = sampling.sample(source.neighbors(position), @interpolation, @fallback)
  }

  cells
}

data Visit { cell: Int, source_row: Int }

fn visiting_order(positions: [Position?], backward: Bool) -> List<Visit> {
  claim every visit in result { 0 <= visit.cell < positions.size }
  claim every cell, position in positions { position is none or has_visit(result, cell) }

  var visits = List<Visit>()
  for cell, position in positions {
    if position is some(inside) { visits.push(Visit { cell, source_row: inside.rows.before }) }
  }

  visits.sort_by_int(visit => if backward { -visit.source_row } else { visit.source_row })
  visits
}

spec fn has_visit(visits: [Visit], cell: Int) -> Bool {
  any visit in visits { visit.cell == cell }
}

// Whether these bytes are the piece numbered `index` of the raster that a recipe gives. The header
// is first, and then each batch in turn, with what the file gives for its cells.
spec fn Job.is_piece(
  self,
  recipe: Recipe,
  source: Source,
  batch_size: Int,
  index: Int,
  bytes: [u8],
) -> Bool {
  header = source.header
  marker = recipe.marker(header.marker)
  if index == 0 {
    bytes.size == 52 and Header { grid: @target, marker }.begins(bytes)
  } else {
    start = (index - 1) * batch_size
    size = min(batch_size, @target.width * @target.height - start)
    bytes.size == 4 * size and every contents: List<u8> {
      if source.mirrors(contents) and source.has_read(contents) {
        batch = Batch { target: @target, to_source: @to_source, source: header, start, size }
        match recipe {
          :at_center(sampler) => every offset in 0..bytes.size / 4 {
            bytes.le32(4 * offset) == sampler.bits_at(contents, header, batch.position_of(offset))
          }
          :over_area(measure) => any cells: List<F32?> {
            sweep.gives(batch, contents, measure, cells)
              and are_written(cells, marker, bytes)
              and (measure != :cover or are_shares(bytes))
          }
        }
      }
    }
  }
}

spec fn are_written(cells: [F32?], marker: F32, bytes: [u8]) -> Bool {
  bytes.size == 4 * cells.size
    and every offset, cell in cells { bytes.le32(4 * offset) == raster.encode_cell(cell, marker) }
}

spec fn are_shares(bytes: [u8]) -> Bool {
  every offset in 0..bytes.size / 4 {
    bytes.le32(4 * offset) is some(bits) and 0.0 <= F32.from_bits(bits) <= 1.0
  }
}

// What the source file gives at a position. Neither the cache nor the batches come into it.
spec fn Sampler.value_at(self, contents: [u8], header: Header, position: Position?) -> F32? {
  sampling.sample(neighbors_in(contents, header, try position), @interpolation, @fallback)
}

spec fn Sampler.bits_at(self, contents: [u8], header: Header, position: Position?) -> u32 {
  raster.encode_cell(@value_at(contents, header, position), header.marker)
}

// In terms of the two files alone: beside a missing cell, what's written is the marker, or else the
// very bits of one of the four cells, which isn't missing.
pub proof fn missing_is_never_blended(
  sampler: Sampler,
  contents: List<u8>,
  header: Header,
  at: Position,
) {
  spec written = sampler.bits_at(contents, header, at)
  spec columns = [at.columns.before, at.columns.after]
  spec rows = [at.rows.before, at.rows.after]
  claim if any row in rows {
    any column in columns { header.cell_or_repeat_in(contents, column, row) is none }
  } {
    written == header.marker.bits() or any row in rows {
      any column in columns {
        header.cell_or_repeat_in(contents, column, row) is some(value) and written == value.bits()
      }
    }
  }
}

// A result reads back as missing exactly when it is missing, and then it's the marker.
pub proof fn marker_means_missing(
  sampler: Sampler,
  contents: List<u8>,
  header: Header,
  at: Position?,
) {
  spec written = sampler.bits_at(contents, header, at)
  spec is_missing = sampler.value_at(contents, header, at) is none
  claim (written == header.marker.bits()) == is_missing
  claim (raster.decode_cell(written, header.marker) is none) == is_missing
}

// A global source that reaches both poles, and has no missing cell, has a value at every point.
pub proof fn whole_sphere_has_no_holes(
  sampler: Sampler,
  contents: List<u8>,
  header: Header,
  point: sphere.Point,
) {
  require header.grid.is_whole_sphere()
  require point.longitude.abs() <= 360.0, point.latitude.abs() <= 90.0
  require every column in 0..header.grid.width {
    every row in 0..header.grid.height {
      header.cell_or_repeat_in(contents, column, row) is not none
    }
  }

  claim if header.grid.locate(point) returns at {
    sampler.value_at(contents, header, at) is not none
  }
}
