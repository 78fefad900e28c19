// The source raster, whose rows are read on demand and cached in blocks.
import io
import lru { Lru }
import ./blocks { Blocks }
import ./grid { Index, Position }
import ./raster { Header }
import ./sampling { Neighbors }

pub type Source {
  file: read io.File,
  pub readonly header: Header,
  blocks: Blocks,
  cache: Lru<Index, List<u8>>,
  budget: ProofOnly<Size>,
  pub readonly blocks_read: Int = 0,
}
  claim @blocks.height == @header.grid.height

  // The cache never holds more than the budget: it has only so many blocks, each of a limited size.
  claim lru.is_within_limits(@cache)
  claim @cache.max_entries * @blocks.rows_per_block * @header.row_size() <= @budget
  claim every entry in @cache.entries {
    entry.value.size <= @blocks.rows_per_block * @header.row_size()
  }

pub proof fn cache_fits_budget(source: Source) {
  claim source.cache.entries.sum(entry => entry.value.size) <= source.budget
}

// `budget` is the most bytes of blocks to keep.
pub fn Source.new(file: io.File, budget: Size) -> Source {
  claim if succeeds { result.budget == budget }

  size = file.size()
  start = file.read_exact(0, min(size, raster.header_size)) else fail file.error(:changed)
  header = Header.decode(start, size)
  blocks = Blocks.for_budget(header.grid.height, header.row_size(), budget)
  block_size = blocks.rows_per_block * header.row_size()
  cache = Lru<Index, List<u8>>(max_entries: budget / block_size, max_weight: budget)
  Source { file, header, blocks, cache, budget: proof_only(budget) }
}

pub fn Source.neighbors(edit self, position: Position) -> Neighbors {
  Position { columns, rows } = position

  // Marks the later row's block as recently used, so that loading the earlier one can't evict it.
  _ = @cache.find_index(@blocks.index_of(rows.after))

  cells = [
    @cell(columns.before, rows.before),
    @cell(columns.after, rows.before),
    @cell(columns.before, rows.after),
    @cell(columns.after, rows.after),
  ]

  Neighbors { cells, across: columns.ticks, down: rows.ticks }
}

// Returns none for a missing cell.
fn Source.cell(edit self, column: Index, row: Index) -> F32? {
  require column < @header.grid.width, row < @header.grid.height

  block = @blocks.index_of(row)
  slot = @cache.find_index(block) else @load(block)
  offset = (row - @blocks.rows_of(block).first) * @header.row_size() + column * raster.cell_size
  bits = @cache.value(slot).le32(offset) else panic("a block holds all of its rows")
  raster.decode_cell(bits, @header.marker)
}

// Reads a block into the cache, and returns its slot there.
fn Source.load(edit self, block: Index) -> Int {
  rows = @blocks.rows_of(block)
  size = (rows.end - rows.first) * @header.row_size()
  bytes = @file.read_exact(@header.row_offset(rows.first), size) else fail @file.error(:changed)
  @blocks_read += 1
  _ = @cache.put(block, bytes, weight: size)
  @cache.peek_index(block) else panic("every block fits in the budget")
}
