// Points and areas on the sphere, and the pole rotation that carries them between coordinate
// systems.
import vectors { Vec3, vec3 }
import extra/space { Mat3 }

// Both are in degrees.
pub data Point { longitude: F64, latitude: F64 }

// Rounding can leave a point that's rotated onto a pole up to this many degrees from it.
const pole_radius = 1e-9

pub fn Point.is_on_a_pole(self) -> Bool { @latitude.abs() >= 90.0 - pole_radius }

fn Point.unit_vector(self) -> Vec3<F64> {
  east = space.direction_from_degrees(@longitude)
  north = space.direction_from_degrees(@latitude)
  vec3(north.x * east.x, north.x * east.y, north.y)
}

fn point_toward(vector: Vec3<F64>) -> Point {
  // The arcsine of z would lose half of its digits near a pole, and a round trip would then miss
  // its limit of 1e-9 degrees.
  latitude = vector.z.atan2(vector.xy().length())
  Point { longitude: vector.y.atan2(vector.x).to_degrees(), latitude: latitude.to_degrees() }
}

// A range of angles, such as longitudes. It's empty if `high` is below `low`.
pub data Interval { low: F64, high: F64 }

pub fn Interval.around(center: F64, size: F64) -> Interval {
  Interval { low: center - size / 2.0, high: center + size / 2.0 }
}

pub fn Interval.size(self) -> F64 { @high - @low }

pub fn Interval.within(self, other: Interval) -> Interval {
  Interval { low: max(@low, other.low), high: min(@high, other.high) }
}

pub fn Interval.joined(self, other: Interval) -> Interval {
  Interval { low: min(@low, other.low), high: max(@high, other.high) }
}

// `f` may reverse the order of the ends.
pub fn Interval.map(self, f: fn(F64) -> F64) -> Interval {
  (from, to) = (f(@low), f(@high))
  Interval { low: min(from, to), high: max(from, to) }
}

pub fn Interval.nearest_zero(self) -> F64 { F64(0.0).clamp(@low, @high) }

pub const pole_to_pole = Interval { low: -90.0, high: 90.0 }

// The places between two meridians and two parallels, in degrees.
pub data Bounds { longitudes: Interval, latitudes: Interval }

// On a sphere whose radius is 1.
pub fn Bounds.area(self) -> F64 {
  @longitudes.size().to_radians() * rise(@latitudes.low.to_radians(), @latitudes.high.to_radians())
}

// How much the sine grows from one latitude to another, which are in radians. Subtracting the sines
// would lose a thin band's digits.
pub fn rise(from: F64, to: F64) -> F64 {
  2.0 * ((from + to) / 2.0).cos() * ((to - from) / 2.0).sin()
}

// Where each of two systems has the other's north pole. The latitude is the same in both.
pub data Poles { latitude: F64, longitude_before: F64, longitude_after: F64 }

fn Poles.swapped(self) -> Poles {
  Poles { ..self, longitude_before: @longitude_after, longitude_after: @longitude_before }
}

pub type Rotation { matrix: Mat3<F64>, pub readonly poles: Poles } where is_orthonormal(matrix)

fn is_orthonormal(matrix: Mat3<F64>) -> Bool {
  is_unit(matrix.x)
    and is_unit(matrix.y)
    and is_unit(matrix.z)
    and matrix.x.dot(matrix.y).abs() <= 1e-14
    and matrix.x.dot(matrix.z).abs() <= 1e-14
    and matrix.y.dot(matrix.z).abs() <= 1e-14
}

// The proof about rounding needs a range for each component, as well as the length.
fn is_unit(vector: Vec3<F64>) -> Bool {
  is_within(vector, 1.001) and (vector.dot(vector) - 1.0).abs() <= 1e-14
}

fn is_within(vector: Vec3<F64>, limit: F64) -> Bool {
  vector.x.abs() <= limit and vector.y.abs() <= limit and vector.z.abs() <= limit
}

// Returns the rotation from rotated coordinates to geographic ones. `pole` is where the rotated
// north pole is. As in the CF conventions, the true north pole has a rotated longitude of 0.
pub fn Rotation.to_geographic(pole: Point) -> Rotation {
  tilt = turn_about(vec3(0.0, 1.0, 0.0), pole.latitude - 90.0)
  spin = turn_about(vec3(0.0, 0.0, 1.0), pole.longitude + 180.0)
  poles = Poles { latitude: pole.latitude, longitude_before: 0.0, longitude_after: pole.longitude }
  Rotation { matrix: spin.times(tilt), poles }
}

// A matrix is exact at every quarter turn, which a quaternion isn't.
fn turn_about(axis: Vec3<F64>, degrees: F64) -> Mat3<F64> {
  Mat3.from_axis_cos_sin(axis, space.direction_from_degrees(degrees))
    else panic("a coordinate axis has a direction")
}

pub fn Rotation.inverse(self) -> Rotation {
  Rotation { matrix: @matrix.transpose(), poles: @poles.swapped() }
}

// The result's longitude is from -180 to 180.
pub fn Rotation.apply(self, point: Point) -> Point {
  point_toward(@matrix.apply(point.unit_vector()))
}

// Rounding in the two matrix products moves a direction by at most 1e-12 along each axis. That's
// under 1e-10 degrees, which leaves most of a round trip's limit of 1e-9 for converting to and from
// angles.
pub proof fn inverse_undoes_rotation(rotation: Rotation, vector: Vec3<F64>) {
  require is_within(vector, 1.001)

  claim is_within(rotation.inverse().matrix.apply(rotation.matrix.apply(vector)) - vector, 1e-12)
}
