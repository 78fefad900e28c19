// A slow model of a whole run, which shares no code with the tool. It rotates by spherical
// trigonometry. It samples by looking at every source cell, and averages by numerical integration.
import ./options { Coordinates }
import ./sampling { Fallback, Interpolation }

pub table Region  | west: F64 | south: F64 | east_step: F64 | north_step: F64 | is_global: Bool {
  globe           | -157.5    | -75.0      | 45.0           | 30.0            | true
  globe_from_zero | 0.0       | 90.0       | 45.0           | -36.0           | true
  narrow_seam     | -20.0     | -75.0      | 49.0           | 30.0            | true
  overlapping     | 300.0     | 75.0       | 55.0           | -30.0           | true
  repeats_early   | -180.0    | -75.0      | 49.7           | 30.0            | true
  repeats_late    | 0.0       | -75.0      | 53.3           | 30.0            | true
  repeats_twice   | -90.0     | -75.0      | 121.0          | 30.0            | true
  rounded         | -150.0    | -70.0      | 44.0           | 28.5            | true
  short_of_poles  | 10.0      | 68.0       | 43.7           | -27.3           | true
  arctic          | 110.0     | -23.0      | 20.0           | 20.0            | false
  almost_global   | -150.0    | -75.0      | 43.5           | 30.0            | false
  pacific         | 110.0     | -50.0      | 20.0           | 20.0            | false
}

const width = 8
pub const height = 6

// The odd fractions keep centers off the borders between cells, where rounding would decide.
pub const target_first = (-179.31713, -84.12377)
pub const target_step = (24.01931, 21.00713)

pub type PoleLongitude = Int where -180 <= it <= 180
pub type PoleLatitude = Int where -90 <= it <= 90
pub type Marker = negative | huge | not_a_number

pub data Case {
  region: Region,
  cells: [u8; 48],
  marker: Marker,
  to: Coordinates,
  pole_longitude: PoleLongitude,
  pole_latitude: PoleLatitude,
  method: Interpolation,
  fallback: Fallback,
}

// The options that give the case's direction and pole.
pub fn Case.rotation_options(self) -> Text {
  "--to {@to.name} --pole {@pole_longitude},{@pole_latitude}"
}

pub fn Case.marker_value(self) -> F32 {
  match @marker {
    :negative => -999.0
    :huge => 1e20
    :not_a_number => F32.nan()
  }
}

// About a quarter of the cells are missing, and the others all differ.
fn Case.stored(self, index: Int) -> F64? {
  if @cells[index] % 4 == 1 { none } else { F64(@cells[index]) + F64(index) / 64.0 }
}

// A missing cell has the value of the first valid one in its row that's 360 degrees away.
fn Case.value(self, index: Int) -> F64? {
  if @stored(index) is some(own) { return own }

  (step, first) = (@region.east_step, index - index % width)
  for other in first..first + width {
    is_repeat = (F64((other - index).abs()) * step - 360.0).abs() <= step / 4.0
    if is_repeat and @stored(other) is some(repeated) { return repeated }
  }

  none
}

fn Case.header(self, size: (Int, Int), first: (F64, F64), step: (F64, F64)) -> List<u8> {
  var bytes = copy "OBLIQUE1".bytes
  for count in [size.0, size.1] { bytes.put_le32(u32(count)) }
  for degrees in [first.0, first.1, step.0, step.1] { bytes.put_le64(degrees.bits()) }
  bytes.put_le32(@marker_value().bits())
  bytes
}

pub fn Case.source_file(self) -> List<u8> {
  first = (@region.west, @region.south)
  var bytes = @header((width, height), first, (@region.east_step, @region.north_step))
  missing = [@marker_value(), F32.nan(), F32.infinity(), -F32.infinity()]
  for index in 0..width * height {
    cell = if @stored(index) is some(value) { F32(value) } else { missing[index % 4] }
    bytes.put_le32(cell.bits())
  }

  bytes
}

// The textbook formulas, which are the same both ways apart from the pole's longitude.
fn Case.in_source(self, longitude: F64, latitude: F64) -> (F64, F64) {
  (before, after) = if @to == :geographic { (@pole_longitude, 0) } else { (0, @pole_longitude) }
  east = (longitude - F64(before)).to_radians()
  north = latitude.to_radians()
  pole = F64(@pole_latitude).to_radians()
  y = -east.sin() * north.cos()
  x = pole.cos() * north.sin() - pole.sin() * north.cos() * east.cos()
  z = pole.sin() * north.sin() + pole.cos() * north.cos() * east.cos()
  (y.atan2(x).to_degrees() + F64(after), z.asin().to_degrees())
}

// Returns how many columns east of the first this longitude is, which is negative in the western
// rim. A seam counts as one column.
fn Region.column_at(self, longitude: F64) -> F64? {
  turn = 360.0 / @east_step
  last = F64(width - 1)
  x = ((longitude - @west) / @east_step).floor_mod(turn)
  if x <= last { return x }
  if @is_global { return last + (x - last) / (turn - last) }
  if x <= last + 0.5 { x } else if x >= turn - 0.5 { x - turn } else { none }
}

fn Region.columns_apart(self, from: F64, to: F64) -> F64 {
  apart = (from - to).abs()
  if @is_global { min(apart, F64(width) - apart) } else { apart }
}

// Where a row begins. The source goes on to a pole that's within a quarter of a cell of its edge.
fn Region.border(self, row: Int) -> F64 {
  latitude = @south + (F64(row) - 0.5) * @north_step
  is_polar = (row == 0 or row == height) and 90.0 - latitude.abs() <= @north_step.abs() / 4.0
  if is_polar { 90.0 * latitude.sign() } else { latitude }
}

fn Region.row_at(self, latitude: F64) -> F64? {
  (from, to) = (@border(0), @border(height))
  if latitude < min(from, to) or latitude > max(from, to) { return none }
  (latitude - @south) / @north_step
}

type Candidate { value: F64?, weight: F64, distance: F64 }

// Returns every source cell as seen from this point, or none if the point is outside them all.
fn Case.candidates(self, longitude: F64, latitude: F64) -> List<Candidate>? {
  region = @region
  x = try region.column_at(longitude)
  y = try region.row_at(latitude)

  // In the rim, the edge cells have all the weight. A distance is always from the point itself.
  inner_x = if region.is_global { x } else { x.clamp(0.0, F64(width - 1)) }
  inner_y = y.clamp(0.0, F64(height - 1))
  List.filled_by(width * height, index => {
    (column, row) = (F64(index % width), F64(index / width))
    across = max(1.0 - region.columns_apart(inner_x, column), 0.0)
    down = max(1.0 - (inner_y - row).abs(), 0.0)
    distance = region.columns_apart(x, column).hypot(y - row)
    Candidate { value: @value(index), weight: across * down, distance }
  })
}

fn Case.expected(self, longitude: F64, latitude: F64) -> F64? {
  (source_longitude, source_latitude) = @in_source(longitude, latitude)
  by_distance = (try @candidates(source_longitude, source_latitude)).sorted_by(it => it.distance)
  if @method == :nearest and by_distance[0].value is some(value) { return value }

  needed = by_distance.filter(cell => cell.weight > 0.0)
  if @method == :bilinear and needed.all(cell => cell.value is not none) {
    return needed.sum(cell => cell.weight * (cell.value else panic("all are valid")))
  }

  if @fallback == :missing { return none }
  (try by_distance.first_where(cell => cell.value is not none and cell.distance < 1.0)).value
}

// Checks a whole target file of 15 by 9 cells, and returns how many of them are missing.
pub fn Case.expect_target(self, file: [u8]) -> Int {
  expect file.size == 52 + 4 * 15 * 9
  expect file[..52] == @header((15, 9), target_first, target_step)

  var missing = 0
  for index in 0..15 * 9 {
    bits = file.le32(52 + 4 * index) else panic("the file has every cell")
    longitude = target_first.0 + F64(index % 15) * target_step.0
    latitude = target_first.1 + F64(index / 15) * target_step.1
    if @expected(longitude, latitude) is some(value) {
      expect F64(F32.from_bits(bits)).is_near(value, 1e-4)
    } else {
      expect bits == @marker_value().bits()
      missing += 1
    }
  }

  missing
}

// The index of the nearest source cell to a target's point, or none if that's outside the source.
fn Case.owner(self, longitude: F64, latitude: F64) -> Int? {
  (source_longitude, source_latitude) = @in_source(longitude, latitude)
  column = try (try @region.column_at(source_longitude)).round().to_int()
  row = (try @region.row_at(source_latitude)).round().to_int_clamped(0, height - 1)
  row * width + column % width
}

// An area on valid cells, and the sum of value times area there.
pub data Sums { area: F64 = 0.0, total: F64 = 0.0 }

fn Sums.plus(self, other: Sums, weight: F64 = 1.0) -> Sums {
  Sums { area: @area + weight * other.area, total: @total + weight * other.total }
}

// Integrates along one of the target's meridians, and finds the source's borders by bisection.
fn Case.along(self, longitude: F64, south: F64, north: F64) -> Sums {
  owner = @owner(longitude, south)
  is_uniform = north - south < 1.0 and owner == @owner(longitude, north)
  if not is_uniform and north - south > 1e-5 {
    middle = (south + north) / 2.0
    return @along(longitude, south, middle).plus(@along(longitude, middle, north))
  }

  value = @value(owner else return Sums {}) else return Sums {}
  area = north.to_radians().sin() - south.to_radians().sin()
  Sums { area, total: area * value }
}

data Meridian { longitude: F64, sums: Sums }

// Integrates from one meridian to another, and halves the strip until the trapezoid rule fits.
fn Case.across(self, west: Meridian, east: Meridian, south: F64, north: F64) -> Sums {
  longitude = (west.longitude + east.longitude) / 2.0
  middle = Meridian { longitude, sums: @along(longitude, south, north) }
  degrees = east.longitude - west.longitude
  bend = west.sums.plus(east.sums).plus(middle.sums, -2.0)

  // A strip that ends at a pole has little area, and so can only bear a small error.
  allowed = min(2e-5, 1e-4 * (north.to_radians().sin() - south.to_radians().sin()))
  if degrees > 2.0 or degrees * (bend.area.abs() + bend.total.abs() / 256.0) > allowed {
    return @across(west, middle, south, north).plus(@across(middle, east, south, north))
  }

  Sums {}.plus(west.sums.plus(east.sums).plus(middle.sums, 4.0), degrees.to_radians() / 6.0)
}

// The sums over a target cell, each divided by the cell's area. So the first is its cover.
pub fn Case.averaged(self, center: (F64, F64), step: (F64, F64)) -> Sums {
  (south, north) = (max(center.1 - step.1 / 2.0, -90.0), min(center.1 + step.1 / 2.0, 90.0))
  [west, east] = [center.0 - step.0 / 2.0, center.0 + step.0 / 2.0].map(longitude => {
    Meridian { longitude, sums: @along(longitude, south, north) }
  }) else panic("a cell has two sides")

  area = step.0.to_radians() * (north.to_radians().sin() - south.to_radians().sin())
  Sums {}.plus(@across(west, east, south, north), 1.0 / area)
}

// The sums over the whole source, from the widths and heights of its cells.
pub fn Case.whole_source(self) -> Sums {
  step = @region.east_step
  gap = 360.0 - F64(width - 1) * step
  var sums = Sums {}
  for index in 0..width * height {
    value = @value(index) else continue
    column = index % width
    degrees = if gap < 0.0 {
      // Only the first 360 degrees count.
      min((F64(column) + 0.5) * step, 360.0) - ((F64(column) - 0.5) * step).clamp(0.0, 360.0)
    } else if 0 < column < width - 1 or not @region.is_global {
      step
    } else {
      (step + gap) / 2.0
    }

    sines = [0, 1].map(side => @region.border(index / width + side).to_radians().sin())
    sums = sums.plus(
      Sums { area: 1.0, total: value },
      degrees.to_radians() * (sines[1] - sines[0]).abs(),
    )
  }

  sums
}
