// The source raster, whose rows are read on demand and cached in blocks.
import io
import lru { Lru }
import ./blocks { Blocks }
import ./grid { Index, Indexes, Position }
import ./interruption
import ./raster { Header }
import ./sampling { Neighbors }

pub type Source {
  file: read io.File,
  pub readonly header: Header,
  blocks: Blocks,
  cache: Lru<Index, List<u8>>,
  budget: ProofOnly<Size>,
  pub readonly blocks_read: Int = 0,
}
  claim @blocks.height == @header.grid.height
  claim lru.is_well_formed(@cache)

  // The cache never holds more than the budget: it has only so many blocks, each of a limited size.
  claim lru.is_within_limits(@cache)
  claim @cache.max_entries * @blocks.rows_per_block * @header.row_size() <= @budget
  claim every entry in @cache.entries {
    entry.value.size <= @blocks.rows_per_block * @header.row_size()
  }

pub proof fn cache_fits_budget(source: Source) {
  claim source.cache.entries.sum(entry => entry.value.size) <= source.budget
}

// Whether the header and every cached block are what a file with these contents holds.
pub spec fn Source.mirrors(self, contents: [u8]) -> Bool {
  @header.begins(contents) and every entry in @cache.entries {
    is_block_of(contents, @header, @blocks.rows_of(entry.key), entry.value)
  }
}

spec fn is_block_of(contents: [u8], header: Header, rows: Indexes, bytes: [u8]) -> Bool {
  start = 52 + 4 * rows.first * header.grid.width
  start + bytes.size <= contents.size and bytes == contents[start..start + bytes.size]
}

pub spec fn Source.has_same_file_as(self, other: Source) -> Bool {
  @file.name == other.file.name and identical(@header, other.header)
}

// Whether every read so far has found these contents in the file.
pub spec fn Source.has_read(self, contents: [u8]) -> Bool { io.holds(@file.name, contents) }

// `budget` is the most bytes of blocks to keep.
pub fn Source.new(file: io.File, budget: Size) -> Source {
  claim if succeeds { result.budget == budget and result.file.name == file.name }
  claim every contents: List<u8> {
    if succeeds and io.holds(file.name, contents) { result.mirrors(contents) }
  }

  claim never uses files except [files.read]

  size = file.size()
  start = file.read_exact(0, min(size, raster.header_size)) else fail file.error(:changed)
  header = Header.decode(start, size)
  blocks = Blocks.for_budget(header.grid.height, header.row_size(), budget)
  block_size = blocks.rows_per_block * header.row_size()
  cache = Lru<Index, List<u8>>(max_entries: budget / block_size, max_weight: budget)
  Source { file, header, blocks, cache, budget: proof_only(budget) }
}

pub fn Source.neighbors(edit self, position: Position) -> Neighbors {
  claim @has_same_file_as(old self)
  claim every contents: List<u8> {
    if succeeds and (old self).mirrors(contents) and @has_read(contents) {
      @mirrors(contents) and identical(result, neighbors_in(contents, @header, position))
    }
  }

  claim never uses files except [files.read]

  Position { columns, rows } = position

  // Marks the later row's block as recently used, so that loading the earlier one can't evict it.
  _ = @cache.find_index(@blocks.index_of(rows.after))

  cells = [
    @cell_or_repeat(columns.before, rows.before),
    @cell_or_repeat(columns.after, rows.before),
    @cell_or_repeat(columns.before, rows.after),
    @cell_or_repeat(columns.after, rows.after),
  ]

  Neighbors { cells, across: columns.offset(), down: rows.offset() }
}

// Returns none if the cell is missing, and so are any repeats.
fn Source.cell_or_repeat(edit self, column: Index, row: Index) -> F32? {
  require column < @header.grid.width, row < @header.grid.height

  claim @has_same_file_as(old self)
  claim every contents: List<u8> {
    if succeeds and (old self).mirrors(contents) and @has_read(contents) {
      @mirrors(contents) and identical(result, @header.cell_or_repeat_in(contents, column, row))
    }
  }

  fetched = @fetch_row(row)
  @header.cell_or_repeat(@bytes_of(fetched), column)
}

// Where a row is in the cache, until the next fetch.
pub type FetchedRow { slot: Int, start: Int }

// Brings a row into the cache, if it isn't there yet. This and `bytes_of` are inline, since
// sampling calls them four times for each cell.
pub inline fn Source.fetch_row(edit self, row: Index) -> FetchedRow {
  require row < @header.grid.height

  claim @has_same_file_as(old self)
  claim every contents: List<u8> {
    if succeeds and (old self).mirrors(contents) and @has_read(contents) {
      @mirrors(contents)
        and if @bytes_of(result) returns bytes { @header.has_row(contents, row, bytes) }
    }
  }

  block = @blocks.index_of(row)
  slot = @cache.find_index(block) else @load(block)
  FetchedRow { slot, start: (row - @blocks.rows_of(block).first) * @header.row_size() }
}

// This is a call of its own, since a function that changes the cache can't return a part of it.
pub inline fn Source.bytes_of(self, row: FetchedRow) -> [u8] {
  @cache.value(row.slot)[row.start..row.start + @header.row_size()]
}

// Reads a block into the cache, and returns its slot there.
fn Source.load(edit self, block: Index) -> Int {
  proved require @blocks.rows_of(block).first < @blocks.height

  claim @has_same_file_as(old self) and @blocks == old @blocks
  claim if succeeds {
    0 <= result < @cache.entries.size and @cache.entries[result].key == block
  }

  claim every contents: List<u8> {
    if succeeds and (old self).mirrors(contents) and @has_read(contents) { @mirrors(contents) }
  }

  // One batch of cells may read the whole source, which takes too long to wait for after Ctrl-C.
  claim before io.File.read_exact(_, _, _) { interruption.check returned _ }
  claim io.File.read_exact.calls.size <= 1
  claim never uses files except [io.File.read_exact]

  interruption.check()
  rows = @blocks.rows_of(block)
  size = rows.size() * @header.row_size()
  bytes = @file.read_exact(@header.row_offset(rows.first), size) else fail @file.error(:changed)
  @blocks_read += 1
  _ = @cache.put(block, bytes, weight: size)
  @cache.peek_index(block) else panic("every block fits in the budget")
}

// The cells that a file holds at the corners of a position, row by row.
pub spec fn neighbors_in(contents: [u8], header: Header, position: Position) -> Neighbors {
  Position { columns, rows } = position
  cells = [
    header.cell_or_repeat_in(contents, columns.before, rows.before),
    header.cell_or_repeat_in(contents, columns.after, rows.before),
    header.cell_or_repeat_in(contents, columns.before, rows.after),
    header.cell_or_repeat_in(contents, columns.after, rows.after),
  ]

  Neighbors { cells, across: columns.ticks - columns.beyond, down: rows.ticks - rows.beyond }
}
