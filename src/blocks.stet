// Divides a raster's rows into the blocks that are read and cached as a whole.
import ./grid { Count, Index, Indexes }

// Large enough that a read's fixed cost doesn't matter.
const preferred_block_size = 256 * 1024

// Every block has `rows_per_block` rows, but for the last, which may have fewer.
pub data Blocks { height: Count, rows_per_block: Count }

pub data BudgetTooSmall { needed: Int }

// A cell may need rows from two blocks. If both didn't fit, each would evict the other for every
// such cell.
pub fn Blocks.for_budget(height: Count, row_size: Int, budget: Size) -> Blocks {
  require 1 <= row_size <= 1 << 32

  claim fails == (budget < 2 * row_size)
  claim if succeeds {
    result.height == height and 2 * result.rows_per_block * row_size <= budget
  }

  if budget < 2 * row_size { fail BudgetTooSmall { needed: 2 * row_size } }
  Blocks { height, rows_per_block: max(min(preferred_block_size, budget / 2) / row_size, 1) }
}

pub fn Blocks.index_of(self, row: Index) -> Index {
  require row < @height

  claim @rows_of(result).first <= row < @rows_of(result).end

  // No other block has that row.
  claim every block: Index {
    if @rows_of(block).first <= row < @rows_of(block).end { block == result }
  }

  row / @rows_per_block
}

pub fn Blocks.rows_of(self, block: Index) -> Indexes {
  claim 0 <= result.first and result.end <= @height
  claim result.end - result.first <= @rows_per_block
  claim never panics

  first = block * @rows_per_block
  Indexes { first, end: min(first + @rows_per_block, @height) }
}

test "the last block has the rows that are left" {
  blocks = Blocks { height: 10, rows_per_block: 4 }
  expect [0, 3, 4, 9].map(row => blocks.index_of(row)) == [0, 0, 1, 2]
  expect blocks.rows_of(2) == Indexes { first: 8, end: 10 }
}

test "blocks shrink to suit the budget, down to one row" {
  expect Blocks.for_budget(1000, 1024, 64 << 20).rows_per_block == 256
  expect Blocks.for_budget(1000, 1024, 8192).rows_per_block == 4
  expect Blocks.for_budget(1000, 1 << 20, 64 << 20).rows_per_block == 1
  expect Blocks.for_budget(1000, 1024, 2047) fails BudgetTooSmall { needed: 2048 }
}
