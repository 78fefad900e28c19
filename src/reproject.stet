// Fills the target grid, by rotating each cell into the source. There it's sampled at its center,
// or averaged over its area.
import io
import ./averaging
import ./batch { Batch }
import ./grid { Grid }
import ./interruption
import ./raster { Header }
import ./sampler { Sampler }
import ./source { Source }
import ./sphere { Rotation }
import ./sweep
import ./tally { Measure }

part reproject_terms

// `to_source` takes the target's coordinates to the source's. With `also_cover`, the job gives a
// second raster, which holds the covers.
pub data Job { target: Grid, to_source: Rotation, recipe: Recipe, also_cover: Bool = false }
  where not also_cover or recipe is :over_area(_)

// How each cell of a raster is worked out.
pub type Recipe = at_center(Sampler) | over_area(Measure)

const covers_recipe: Recipe = :over_area(:cover)

// The marker of the raster that a recipe gives. No cover may equal it, or it would have to be
// moved.
fn Recipe.marker(self, source_marker: F32) -> F32 {
  claim self is :over_area(:cover) or identical(result, source_marker)
  claim identical(result, source_marker) or (0.0 <= source_marker <= 1.0 and result == 2.0)
  claim if self is :over_area(:cover) { not (0.0 <= result <= 1.0) }

  if self is :over_area(:cover) and 0.0 <= source_marker <= 1.0 { 2.0 } else { source_marker }
}

fn Recipe.encode_header(self, target: Grid, source: Header) -> List<u8> {
  Header { grid: target, marker: @marker(source.marker) }.encode()
}

fn Recipe.encode_cells(self, cells: [F32?], source: Header) -> List<u8> {
  raster.encode_cells(cells, @marker(source.marker))
}

// A batch has to fit in memory, and each one reads again the rows that it crosses.
const cells_per_batch = 1 << 20

// Passes the target raster to `add`, piece by piece, and returns how many of its cells are missing.
// Any raster of covers goes to `add_cover`.
pub fn Job.run(
  self,
  edit source: Source,
  add: fn([u8]) fails io.Error,
  add_cover: fn([u8]) fails io.Error,
  batch_size: Int = cells_per_batch,
) -> Int {
  require 1 <= batch_size <= cells_per_batch

  // The target is the same with or without the covers, and those are what their own recipe gives.
  spec pieces = 1 + (@target.width * @target.height).ceil_div(batch_size)
  claim if succeeds { write.calls.size == pieces }
  claim before write(bytes, _) {
    @is_piece(@recipe, old source, batch_size, write.calls.size, bytes)
  }

  claim if succeeds and @also_cover { write_cover.calls.size == pieces }
  claim before write_cover(bytes, _) {
    @also_cover
      and @is_piece(:over_area(:cover), old source, batch_size, write_cover.calls.size, bytes)
  }

  // Only `load` reads the source, so a run checks for a signal between any two reads.
  claim never uses files except [Source.load, add, add_cover]

  @write_headers(source.header, add, add_cover)

  total = @target.width * @target.height
  var missing = 0
  for number in 0..total.ceil_div(batch_size) {
    invariant write.calls.size == 1 + number and source.has_same_file_as(old source)
    invariant write_cover.calls.size == if @also_cover { 1 + number } else { 0 }
    invariant every contents: List<u8> {
      if (old source).mirrors(contents) and (old source).has_read(contents) {
        source.mirrors(contents)
      }
    }

    start = number * batch_size
    size = min(batch_size, total - start)
    batch = Batch { target: @target, to_source: @to_source, source: source.header, start, size }

    // Every other batch runs backward, so that it begins among the blocks that are still cached.
    piece = @work_out(edit source, batch, backward: number % 2 == 1)
    missing += piece.missing
    piece.write_to(add, add_cover)
    interruption.check()
  }

  missing
}

fn Job.write_headers(
  self,
  source: Header,
  add: fn([u8]) fails io.Error,
  add_cover: fn([u8]) fails io.Error,
) {
  write(@recipe.encode_header(@target, source), add)
  if @also_cover {
    write_cover(covers_recipe.encode_header(@target, source), add_cover)
  }
}

// The bytes that a batch adds to each raster, and how many of the target's cells there are missing.
data Piece { target: List<u8>, covers: List<u8>? = none, missing: Int }

// Only sampling can run `backward`, since a sweep's sums need the rows in one order.
fn Job.work_out(self, edit source: Source, batch: Batch, backward: Bool) -> Piece {
  proved require identical(batch.source, source.header)

  claim source.has_same_file_as(old source)
  claim if succeeds {
    result.target.size == 4 * batch.size
      and (result.covers is not none) == @also_cover
      and if result.covers is some(covers) { covers.size == 4 * batch.size }
  }

  claim every contents: List<u8> {
    if succeeds and (old source).mirrors(contents) and source.has_read(contents) {
      source.mirrors(contents)
        and @recipe.gives(batch, contents, result.target)
        and if result.covers is some(covers) { covers_recipe.gives(batch, contents, covers) }
    }
  }

  match @recipe {
    :at_center(sampler) =>
      @piece_of(sampler.sample_all(edit source, batch.positions(), backward), batch.source)
    :over_area(measure) => {
      pass = averaging.sweep_all(edit source, batch)
      var piece = @piece_of(pass.results(measure), batch.source)
      if @also_cover {
        piece.covers = covers_recipe.encode_cells(pass.results(:cover), batch.source)
      }

      piece
    }
  }
}

fn Job.piece_of(self, cells: [F32?], source: Header) -> Piece {
  Piece { target: @recipe.encode_cells(cells, source), missing: cells.count(cell => cell is none) }
}

fn Piece.write_to(self, add: fn([u8]) fails io.Error, add_cover: fn([u8]) fails io.Error) {
  if @covers is some(covers) { write_cover(covers, add_cover) }
  write(@target, add)
}

// A claim can't name a callback's calls, so all output goes through these two.
fn write(bytes: [u8], add: fn([u8]) fails io.Error) { add(bytes) }
fn write_cover(bytes: [u8], add: fn([u8]) fails io.Error) { add(bytes) }
