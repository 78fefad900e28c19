import ./fixtures { at }
import ./sphere { Rotation, pole_to_pole }

fn bounds_around(longitude: F64, latitude: F64, width: F64, height: F64) -> Bounds {
  Bounds {
    longitudes: Interval.around(longitude, width),
    latitudes: Interval.around(latitude, height).within(pole_to_pole),
  }
}

// The area that a target cell shares with a source cell, on any turn.
fn overlap(target: Bounds, poles: Poles, source: Bounds) -> F64 {
  outlines_of(target, poles).filter_map(outline => outline.within(source.latitudes)).sum(part => {
    [-360.0, 0.0, 360.0].sum(turn => part.area_in(source.longitudes.map(it => it + turn), 2e-12))
  })
}

type Degrees = Int where -90 <= it <= 90

test "a target cell and a source cell share the same area, whichever is which" (
  pole: (Degrees, Degrees),
  center: (Degrees, Degrees),
) {
  rotation = Rotation.to_geographic(at(F64(2 * pole.0), F64(pole.1)))
  point = at(F64(2 * center.0), F64(center.1))
  moved = rotation.apply(point)
  for (width, height) in [(0.5, 0.5), (30.0, 20.0), (360.0, 2.0), (4.0, 180.0), (250.0, 100.0)] {
    rotated = bounds_around(point.longitude, point.latitude, width, height)
    geographic = bounds_around(moved.longitude, moved.latitude, 50.0, 30.0)
    area = overlap(rotated, rotation.poles, geographic)

    // Two wedges at the same pole may point different ways.
    expect area > 0.0 or (center.1.abs() == 90 and pole.1.abs() == 90)
    expect area.is_near(overlap(geographic, rotation.inverse().poles, rotated), 1e-13)
    expect overlap(rotated, rotation.poles, bounds_around(0.0, 0.0, 360.0, 180.0))
      .is_near(rotated.area(), 1e-13)
  }
}

test "with the pole on the equator, an octant is another octant, and only touches the rest" {
  poles = Rotation.to_geographic(at(0.0, 0.0)).poles
  octant = bounds_around(45.0, 45.0, 90.0, 90.0)
  (longitude, latitude) = (each(-135.0, -45.0, 45.0, 135.0), each(-45.0, 45.0))
  area = overlap(octant, poles, bounds_around(longitude, latitude, 90.0, 90.0))
  if (longitude, latitude) == (-45.0, 45.0) {
    expect area.is_near(pi / 2.0, 1e-15)
  } else {
    expect area == 0.0
  }
}

test "a tiny cell on the source's pole is shared among the columns by their angles" {
  poles = Poles { latitude: 39.25, longitude_before: -162.0, longitude_after: 0.0 }
  size = each(1e-3, 1e-6)
  square = bounds_around(-162.0, 39.25, size / F64(39.25).to_radians().cos(), size)
  eighth = bounds_around(22.5 + 45.0 * F64(each(0..8)), 45.0, 45.0, 90.0)
  expect (overlap(square, poles, eighth) / square.area()).is_near(0.125, 1e-5)
}
