// The raster file's layout, which README.md sets out: a header, and then the cells row by row.
import cursor
import ./grid { Count, Grid, Index }
import ./sphere { Point }

const signature = "OBLIQUE1"
pub const header_size = 52
pub const cell_size = 4

// `marker` is the value that stands for a missing cell.
pub data Header { grid: Grid, marker: F32 }

pub type Invalid =
  | not_a_raster
  | short_header
  | bad_count
  | bad_grid(grid.Problem)
  | wrong_size(expected: Int, found: Int)

pub Invalid is Shown {
  fn text(self) -> LogLine {
    match self {
      :not_a_raster => "it isn't a raster, since it doesn't begin with OBLIQUE1"
      :short_header => "it ends inside its header"
      :bad_count => "its width and height must be from 1 to 1,000,000,000"
      :bad_grid(problem) => problem.message
      :wrong_size(expected, found) => "its header calls for {expected} bytes, but it has {found}"
    }
  }
}

// Whether a file begins with this header, by the layout in README.md.
pub spec fn Header.begins(self, contents: [u8]) -> Bool {
  contents.size >= 52
    and contents[..8] == "OBLIQUE1".bytes
    and contents.le32(8) == u32(@grid.width)
    and contents.le32(12) == u32(@grid.height)
    and has_point(contents, 16, @grid.first)
    and has_point(contents, 32, @grid.step)
    and contents.le32(48) is some(bits)
    and identical(F32.from_bits(bits), @marker)
}

spec fn has_point(contents: [u8], at: Int, point: Point) -> Bool {
  (contents.le64(at), contents.le64(at + 8)) is (some(longitude), some(latitude))
    and identical(F64.from_bits(longitude), point.longitude)
    and identical(F64.from_bits(latitude), point.latitude)
}

// What a file with this header holds at a column and a row, or none if that's missing or outside.
spec fn Header.own_cell_in(self, contents: [u8], column: Int, row: Index) -> F32? {
  if not (0 <= column < @grid.width) { return none }
  decode_cell(try contents.le32(52 + 4 * (row * @grid.width + column)), @marker)
}

// The value that counts there: the cell's own, or else its earlier repeat's, or else its later
// one's.
pub spec fn Header.cell_or_repeat_in(self, contents: [u8], column: Index, row: Index) -> F32? {
  if @own_cell_in(contents, column, row) is some(own) { return own }

  apart = try @grid.repeat_distance()
  @own_cell_in(contents, column - apart, row) else @own_cell_in(contents, column + apart, row)
}

// The bytes that a file with this header holds for a row.
pub spec fn Header.row_in(self, contents: [u8], row: Index) -> [u8]? {
  start = 52 + 4 * row * @grid.width
  end = start + 4 * @grid.width
  if end <= contents.size { contents[start..end] } else { none }
}

pub spec fn Header.has_row(self, contents: [u8], row: Index, bytes: [u8]) -> Bool {
  @row_in(contents, row) is some(held) and bytes == held
}

pub fn Header.row_size(self) -> Int { @grid.width * cell_size }

pub fn Header.row_offset(self, row: Int) -> Int { header_size + row * @row_size() }

// Reads a cell from the bytes of its row. Returns none if it's missing, and so are any repeats.
pub fn Header.cell_or_repeat(self, bytes: [u8], column: Index) -> F32? {
  require column < @grid.width

  claim every contents: List<u8> {
    every row: Index {
      if @has_row(contents, row, bytes) {
        identical(result, @cell_or_repeat_in(contents, column, row))
      }
    }
  }

  if @own_cell(bytes, column) is some(own) { return own }

  apart = try @grid.repeat_distance()
  if column >= apart and @own_cell(bytes, column - apart) is some(earlier) { return earlier }
  if column + apart < @grid.width { @own_cell(bytes, column + apart) } else { none }
}

// Returns none if the cell itself is missing, whatever its repeats hold.
fn Header.own_cell(self, bytes: [u8], column: Index) -> F32? {
  claim every contents: List<u8> {
    every row: Index {
      if @has_row(contents, row, bytes) { identical(result, @own_cell_in(contents, column, row)) }
    }
  }

  decode_cell(bytes.le32(column * cell_size) else panic("a row has every column"), @marker)
}

pub fn Header.encode(self) -> List<u8> {
  claim result.size == 52 and @begins(result)

  var bytes = copy signature.bytes
  bytes.put_le32(u32(@grid.width))
  bytes.put_le32(u32(@grid.height))
  for point in [@grid.first, @grid.step] {
    bytes.put_le64(point.longitude.bits())
    bytes.put_le64(point.latitude.bits())
  }

  bytes.put_le32(@marker.bits())
  bytes
}

// Reads the header from the start of a file, and checks it against the size of the whole file.
pub fn Header.decode(start: [u8], file_size: Int) -> Header {
  claim if succeeds {
    result.begins(start) and file_size == 52 + 4 * result.grid.width * result.grid.height
  }

  var fields = cursor.new(start.strip_prefix(signature) else fail Invalid.not_a_raster)
  header = read_fields(edit fields) catch cursor.Error(_) { fail Invalid.short_header }
  expected = header.row_offset(header.grid.height)
  if file_size != expected { fail Invalid.wrong_size(expected, file_size) }
  header
}

fn read_fields(edit fields: cursor.Cursor) -> Header {
  width = Count.of(Int(fields.le32())) else fail Invalid.bad_count
  height = Count.of(Int(fields.le32())) else fail Invalid.bad_count
  first = read_point(edit fields)
  step = read_point(edit fields)
  Header {
    grid: Grid(width, height, first, step) catch problem { fail Invalid.bad_grid(problem) },
    marker: F32.from_bits(fields.le32()),
  }
}

fn read_point(edit fields: cursor.Cursor) -> Point {
  Point { longitude: F64.from_bits(fields.le64()), latitude: F64.from_bits(fields.le64()) }
}

// Returns none for a missing cell. A NaN or an infinity counts as one, since it would spoil a
// blend.
pub fn decode_cell(bits: u32, marker: F32) -> F32? {
  claim (result is none) == (F32.from_bits(bits) == marker or not F32.from_bits(bits).is_finite())
  claim if result is some(value) { identical(value, F32.from_bits(bits)) }

  value = F32.from_bits(bits)
  if value.is_finite() and value != marker { value } else { none }
}

pub fn encode_cell(cell: F32?, marker: F32) -> u32 {
  // The marker is written exactly when the cell is missing, and any other value is written as it
  // is.
  claim if cell is none { result == marker.bits() }
  claim if cell is some(value) and value.is_finite() {
    result != marker.bits()
      and F32.from_bits(result) != marker
      and F32.from_bits(result).is_finite()
  }

  claim if cell is some(value) and value != marker { result == value.bits() }

  value = cell else return marker.bits()
  if value != marker { return value.bits() }

  // A blend of -1 and 1 can land on a marker of 0, and mustn't be read back as missing. Nor may it
  // move up to infinity, which is missing too.
  value.nextafter(if value == F32.max_value() { 0.0 } else { F32.infinity() }).bits()
}

pub fn encode_cells(cells: [F32?], marker: F32) -> List<u8> {
  claim result.size == 4 * cells.size
  claim every index, cell in cells { result.le32(4 * index) == encode_cell(cell, marker) }

  var bytes = List<u8>()
  for cell in cells { bytes.put_le32(encode_cell(cell, marker)) }
  bytes
}
