// Samples the source at the centers of a batch's cells.
//
// One target row curves across many source rows, often more than the cache holds, so visiting the
// cells in their own order would read those blocks again for every row. Instead, they're visited in
// the order of the source's rows, which reads a block at most once per batch.
import ./grid { Position }
import ./raster { Header }
import ./sampling { Fallback, Interpolation }
import ./source { Source, neighbors_in }
import ./sphere { Point }

part sampler_terms

pub data Sampler { interpolation: Interpolation, fallback: Fallback }

// A cell that's outside the source has no position, and is missing.
pub fn Sampler.sample_all(
  self,
  edit source: Source,
  positions: [Position?],
  backward: Bool,
) -> List<F32?> {
  claim source.has_same_file_as(old source)
  claim if succeeds { result.size == positions.size }
  claim every contents: List<u8> {
    if succeeds and (old source).mirrors(contents) and source.has_read(contents) {
      source.mirrors(contents) and every cell, position in positions {
        identical(result[cell], @value_at(contents, source.header, position))
      }
    }
  }

  visits = visiting_order(positions, backward)
  var cells = List<F32?>.filled(positions.size, none)
  for done, visit in visits {
    invariant every cell, position in positions { position is not none or cells[cell] is none }
    invariant every contents: List<u8> {
      if (old source).mirrors(contents) and source.has_read(contents) {
        source.mirrors(contents) and every earlier in visits[..done] {
          identical(
            cells[earlier.cell],
            @value_at(contents, source.header, positions[earlier.cell]),
          )
        }
      }
    }

    position = positions[visit.cell] else panic("only cells inside the source are visited")
    cells[visit.cell] = sampling.sample(source.neighbors(position), @interpolation, @fallback)
  }

  cells
}

data Visit { cell: Int, source_row: Int }

fn visiting_order(positions: [Position?], backward: Bool) -> List<Visit> {
  claim every visit in result { 0 <= visit.cell < positions.size }
  claim every cell, position in positions { position is none or has_visit(result, cell) }

  var visits = List<Visit>()
  for cell, position in positions {
    if position is some(inside) { visits.push(Visit { cell, source_row: inside.rows.before }) }
  }

  visits.sort_by_int(visit => if backward { -visit.source_row } else { visit.source_row })
  visits
}
