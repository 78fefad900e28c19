import codec

fn example() -> Header {
  first = Point { longitude: -2.0, latitude: 1.0 }
  Header { grid: Grid(3, 2, first, Point { longitude: 0.5, latitude: -0.25 }), marker: -999.0 }
}

const example_size = 52 + 3 * 2 * 4

fn example_with(at: Int, patch: [u8]) -> List<u8> {
  var bytes = example().encode()
  for index, byte in patch { bytes[at + index] = byte }
  bytes
}

test "the header has the documented layout, and reads back" {
  bytes = example().encode()
  expect bytes.size == header_size
  expect codec.hex(bytes)
    == "4f424c4951554531"
      + "03000000"
      + "02000000"
      + "00000000000000c0"
      + "000000000000f03f"
      + "000000000000e03f"
      + "000000000000d0bf"
      + "00c079c4"
  expect Header.decode(bytes, example_size) == example()
}

test "a damaged header is refused" {
  expect Header.decode(example_with(7, "2"), example_size) fails :not_a_raster
  expect Header.decode([], 0) fails :not_a_raster
  expect Header.decode(example().encode()[..each(8..52)], 51) fails :short_header
  expect Header.decode(example_with(each(8, 12), [0]), example_size) fails :bad_count
  expect Header.decode(example_with(8, [255; 8]), example_size) fails :bad_count
  expect Header.decode(example_with(32, [255; 8]), example_size) fails :bad_grid(:longitude_step)
}

test "a file that's too short or too long is refused" {
  expect Header.decode(example().encode(), each(52, 75, 77)) fails :wrong_size(76, _)
}

test "the largest header's size doesn't overflow" {
  tiny = Point { longitude: 1e-8, latitude: 1e-8 }
  header = Header { grid: Grid(1_000_000_000, 1_000_000_000, tiny, tiny), marker: 0.0 }
  expect Header.decode(header.encode(), 52) fails :wrong_size(4_000_000_000_000_000_052, 52)
}

test "no damage to a header causes a panic" (position: u8, patch: [u8; 4]) {
  _ = Header.decode(example_with(Int(position) % 49, patch), example_size) catch _ { return }
}

test "the marker, a NaN and an infinity are all missing" {
  missing = each(F32(-999.0), F32.nan(), F32.infinity(), -F32.infinity())
  expect decode_cell(missing.bits(), -999.0) is none
  expect decode_cell(F32(-999.0).bits(), F32.nan()) == -999.0
}

test "a missing cell takes its earlier repeat's value, or else its later one's" {
  step = Point { longitude: 360.0, latitude: 1.0 }
  header = Header { ..example(), grid: Grid(7, 1, example().grid.first, step) }
  row = encode_cells([none, 1.0, 2.0, none, 3.0, none, none], header.marker)

  // The last cell is two turns from the 3.
  expect List.filled_by(7, column => header.cell_or_repeat(row, column))
    == [1.0, 1.0, 2.0, 2.0, 3.0, 3.0, none]
}

test "a cell reads back as it was written" (cell: F32?, marker: F32) {
  if cell is some(value) and (value == marker or not value.is_finite()) { return }
  expect decode_cell(encode_cell(cell, marker), marker) == cell
}

test "a blend that equals the marker stays valid" {
  marker = each(F32(0.0), F32(-1.0), F32(-999.0))
  expect decode_cell(encode_cell(marker, marker), marker) is some(value)
    and value.is_near(marker, 1e-4)
}

test "a value that equals the marker moves up by one float, or down if that would be infinite" {
  expect encode_cell(1.0, 1.0) == F32(1.0).bits() + 1
  expect encode_cell(-1.0, -1.0) == F32(-1.0).bits() - 1
  expect encode_cell(F32.max_value(), F32.max_value()) == F32.max_value().bits() - 1
}
