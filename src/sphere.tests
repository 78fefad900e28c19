import ./fixtures { at }

// Thousandths of a degree.
type Longitude = Int where -360_000 <= it <= 360_000
type Latitude = Int where -90_000 <= it <= 90_000
type Place { longitude: Longitude, latitude: Latitude }

fn Place.point(self) -> Point { at(F64(@longitude) / 1000.0, F64(@latitude) / 1000.0) }

// The haversine formula, which shares no code with the rotation.
fn degrees_apart(a: Point, b: Point) -> F64 {
  north = ((a.latitude - b.latitude).to_radians() / 2.0).sin()
  east = ((a.longitude - b.longitude).to_radians() / 2.0).sin()
  narrowing = a.latitude.to_radians().cos() * b.latitude.to_radians().cos()
  2.0 * (north * north + narrowing * east * east).sqrt().asin().to_degrees()
}

fn expect_round_trip(rotation: Rotation, point: Point) {
  expect degrees_apart(rotation.inverse().apply(rotation.apply(point)), point) <= 1e-9
  expect degrees_apart(rotation.apply(rotation.inverse().apply(point)), point) <= 1e-9
}

test "the corners of the EURO-CORDEX domain are where its definition puts them" {
  rotation = Rotation.to_geographic(at(-162.0, 39.25))
  expect degrees_apart(rotation.apply(at(0.0, 0.0)), at(18.0, 50.75)) <= 1e-9
  expect degrees_apart(rotation.apply(at(-28.375, -23.375)), at(-10.06, 21.99)) <= 0.01
  expect degrees_apart(rotation.apply(at(18.155, 21.835)), at(64.96, 66.69)) <= 0.01
}

test "each pole is where the CF conventions put it" (pole: Place) {
  rotation = Rotation.to_geographic(pole.point())
  true_pole = rotation.inverse().apply(at(0.0, 90.0))
  expect degrees_apart(rotation.apply(at(0.0, 90.0)), pole.point()) <= 1e-9
  expect degrees_apart(true_pole, at(0.0, pole.point().latitude)) <= 1e-9
}

test "a pole at 180,90 moves nothing" (place: Place) {
  moved = Rotation.to_geographic(at(180.0, 90.0)).apply(place.point())
  expect degrees_apart(moved, place.point()) <= 1e-9
}

test "a rotation and its inverse return any point" (pole: Place, place: Place) {
  expect_round_trip(Rotation.to_geographic(pole.point()), place.point())
}

test "a rotation and its inverse return every center of a global grid" {
  rotation = Rotation.to_geographic(at(each(-162.0, 0.0, 83.0), each(-90.0, 0.0, 39.25, 90.0)))
  for latitude in -90..=90 by 3 {
    for longitude in -180..=180 by 3 {
      expect_round_trip(rotation, at(F64(longitude), F64(latitude)))
    }
  }
}

test "a rotation and its inverse return points at and beside the poles" (pole: Place) {
  rotation = Rotation.to_geographic(pole.point())
  for gap in [0.0, 1e-12, 1e-9, 1e-7, 1e-5, 1e-3] {
    for near_pole in [at(77.0, 90.0 - gap), at(-140.0, gap - 90.0)] {
      expect_round_trip(rotation, near_pole)
      expect_round_trip(rotation, rotation.apply(near_pole))
    }
  }
}

test "a center that's past a pole, or many turns east, comes back too" (pole: Place) {
  rotation = Rotation.to_geographic(pole.point())
  for longitude in [0.123456789, 725.3, 359_999_999_917.25] {
    for latitude in [-91.8, -90.000001, 33.3, 90.000001, 91.8] {
      // The same place, in the ranges that the haversine formula needs.
      east = longitude.floor_mod(360.0)
      is_past = latitude.abs() > 90.0
      place = if is_past {
        at(east + 180.0, F64(180.0).copysign(latitude) - latitude)
      } else {
        at(east, latitude)
      }

      back = rotation.inverse().apply(rotation.apply(at(longitude, latitude)))
      expect degrees_apart(back, place) <= 1e-9
    }
  }
}

test "a pole and a point may have any digits" (pole: Point, point: Point) {
  if [pole, point].all(it => it.longitude.abs() <= 360.0 and it.latitude.abs() <= 90.0) {
    expect_round_trip(Rotation.to_geographic(pole), point)
  }
}
