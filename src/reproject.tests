// Compares whole runs with a slow model. The model rotates by spherical trigonometry, and looks at
// every source cell for every target cell.
import system { FakeDisk }
import ./sphere { Point }

with Fs, Disk, FileInfo, FileControl = FakeDisk.new()

const marker: F32 = -999.0

table Region      | west: F64 | south: F64 | east_step: F64 | north_step: F64 | is_global: Bool {
  globe           | -157.5    | -75.0      | 45.0           | 30.0            | true
  globe_from_zero | 0.0       | 90.0       | 45.0           | -36.0           | true
  pacific         | 110.0     | -50.0      | 20.0           | 20.0            | false
}

const width = 8
const height = 6

type PoleLongitude = Int where -180 <= it <= 180
type PoleLatitude = Int where -90 <= it <= 90
type Budget = Int where 64 <= it <= 400
type BatchSize = Int where 1 <= it <= 200

type Case {
  region: Region,
  cells: [u8; 48],
  pole_longitude: PoleLongitude,
  pole_latitude: PoleLatitude,
  method: Method,
  fallback: Fallback,
}

// About a quarter of the cells are missing, and the others all differ.
fn Case.value(self, column: Int, row: Int) -> F64? {
  index = row * width + column
  if @cells[index] % 4 == 1 { none } else { F64(@cells[index]) + F64(index) / 64.0 }
}

// The textbook formulas that take geographic coordinates to rotated ones.
fn Case.rotated(self, longitude: F64, latitude: F64) -> (F64, F64) {
  east = (longitude - F64(@pole_longitude)).to_radians()
  north = latitude.to_radians()
  pole = F64(@pole_latitude).to_radians()
  y = -east.sin() * north.cos()
  x = pole.cos() * north.sin() - pole.sin() * north.cos() * east.cos()
  z = pole.sin() * north.sin() + pole.cos() * north.cos() * east.cos()
  (y.atan2(x).to_degrees(), z.asin().to_degrees())
}

type Candidate { value: F64?, weight: F64, distance: F64 }

// Returns every source cell as seen from this point, or none if the point is outside them all.
fn Case.candidates(self, longitude: F64, latitude: F64) -> List<Candidate>? {
  region = @region
  var x = ((longitude - region.west) / region.east_step + 0.5).floor_mod(360.0 / region.east_step)
  var y = (latitude - region.south) / region.north_step + 0.5
  if x > F64(width) or y < 0.0 or y > F64(height) { return none }

  x = if region.is_global { x - 0.5 } else { (x - 0.5).clamp(0.0, F64(width - 1)) }
  y = (y - 0.5).clamp(0.0, F64(height - 1))
  List.filled_by(width * height, index => {
    (column, row) = (index % width, index / width)
    apart = (x - F64(column)).abs()
    across = if region.is_global { min(apart, F64(width) - apart) } else { apart }
    down = (y - F64(row)).abs()
    weight = max(1.0 - across, 0.0) * max(1.0 - down, 0.0)
    Candidate { value: @value(column, row), weight, distance: across.hypot(down) }
  })
}

fn Case.expected(self, longitude: F64, latitude: F64) -> F64? {
  (rotated_longitude, rotated_latitude) = @rotated(longitude, latitude)
  by_distance = (try @candidates(rotated_longitude, rotated_latitude)).sorted_by(it => it.distance)
  if @method == :nearest and by_distance[0].value is some(value) { return value }

  needed = by_distance.filter(cell => cell.weight > 0.0)
  if @method == :bilinear and needed.all(cell => cell.value is not none) {
    return needed.sum(cell => cell.weight * (cell.value else panic("all are valid")))
  }

  if @fallback == :missing { return none }
  (try by_distance.first_where(cell => cell.value is not none and cell.distance < 1.0)).value
}

// The odd fractions keep centers off the borders between cells, where rounding would decide.
fn target() -> Grid {
  first = Point { longitude: -179.31713, latitude: -84.12377 }
  Grid(15, 9, first, Point { longitude: 24.01931, latitude: 21.00713 })
}

data Outcome { cells: List<F32>, missing: Int, blocks_read: Int }

fn Case.run(self, budget: Budget, batch_size: BatchSize) -> Outcome {
  first = Point { longitude: @region.west, latitude: @region.south }
  step = Point { longitude: @region.east_step, latitude: @region.north_step }
  var bytes = Header { grid: Grid(width, height, first, step), marker }.encode()
  for row in 0..height {
    for column in 0..width {
      bytes.put_le32(F32(@value(column, row) else F64(marker)).bits())
    }
  }

  Fs.files["source"] = bytes
  file = io.open("source")
  pole = Point { longitude: F64(@pole_longitude), latitude: F64(@pole_latitude) }
  to_source = Rotation.to_geographic(pole).inverse()
  job = Job { target: target(), to_source, method: @method, fallback: @fallback }
  var input = Source(file, budget), output = List<u8>()
  missing = job.run(edit input, piece => output.extend(piece), batch_size)
  cells = output[52..].chunks(4).map(cell => F32.from_bits(cell.le32(0) else panic("cut off")))
  Outcome { cells, missing, blocks_read: input.blocks_read }
}

test "every cell matches the model" (case: Case, budget: Budget, batch_size: BatchSize) {
  Outcome { cells, missing, .. } = case.run(budget, batch_size)
  expect cells.size == 15 * 9
  expect missing == cells.count(cell => cell == marker)

  for index, cell in cells {
    longitude = -179.31713 + F64(index % 15) * 24.01931
    latitude = -84.12377 + F64(index / 15) * 21.00713
    expect F64(cell).is_near(case.expected(longitude, latitude) else F64(marker), 1e-4)
  }
}

test "budget and batch size never change the result" (case: Case, budget: Budget, size: BatchSize) {
  expect case.run(budget, size).cells == case.run(400, 200).cells
}

test "a batch doesn't read a block over and over, even with room for only two rows" (case: Case) {
  expect case.run(64, 200).blocks_read <= height
}

test "the next batch begins among the blocks that are still cached" {
  case = Case {
    region: :globe,
    cells: [0; 48],
    pole_longitude: 0,
    pole_latitude: 0,
    method: :bilinear,
    fallback: :nearest,
  }

  // Both batches need all six rows, and the second finds two of them in the cache.
  expect case.run(64, 68).blocks_read == 6 + 4
}
