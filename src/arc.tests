import vectors { vec3 }
import ./fixtures { between }

// A circle that runs counterclockwise around a center on the meridian at pi / 2.
fn circle_around(latitude: F64, radius: F64) -> Circle {
  north = vec3(0.0, -latitude.sin(), latitude.cos())
  Circle {
    center: vec3(0.0, latitude.cos(), latitude.sin()).scale(radius.cos()),
    cosine: vec3(-1.0, 0.0, 0.0).scale(radius.sin()),
    sine: north.scale(radius.sin()),
    bend: (radius / 2.0).tan().powi(2),
  }
}

fn arcs_of(circle: Circle) -> List<Arc> {
  var arcs = List<Arc>()
  circle.add_arcs(0.3, 0.3 + pi, edit arcs)
  circle.add_arcs(0.3 - pi, 0.3, edit arcs)
  arcs
}

fn area_inside(arcs: [Arc], column: Interval, band: Interval) -> F64 {
  var slab = Slab {}
  for part in arcs.filter_map(arc => arc.within(band)) { slab.add(part, column) }
  slab.area
}

fn cap_area(radius: F64) -> F64 { 4.0 * pi * (radius / 2.0).sin().powi(2) }

test "a circle's arcs add up to its cap, even if it's tiny or reaches a pole" {
  radius = each(1e-8, 1e-3, 0.7)
  latitude = each(0.0, 0.4, pi / 2.0 - radius, radius - pi / 2.0)
  arcs = arcs_of(circle_around(latitude, radius))
  width = min(4.0 * radius / latitude.cos(), pi)
  column = Interval.around(pi / 2.0, width)
  expect area_inside(arcs, column, between(-pi, pi)).is_near(cap_area(radius), 1e-14 * radius)

  western = between(column.low, pi / 2.0)
  expect area_inside(arcs, western, between(-pi, pi))
    .is_near(cap_area(radius) / 2.0, 1e-14 * radius)
}

test "a cell that's inside a circle has its whole area, and one that's outside has none" {
  arcs = arcs_of(circle_around(0.4, 0.7))
  band = between(0.3, 0.5)
  expect area_inside(arcs, between(1.5, 1.6), band).is_near(0.1 * rise(0.3, 0.5), 1e-15)
  expect area_inside(arcs, between(each(0.0, 3.0), 3.1), between(1.2, 1.3)) == 0.0
  expect area_inside(arcs, each(between(0.0, 0.1), between(3.0, 3.1)), band).is_near(0.0, 1e-15)
}

test "the cells of a grid share a cap out between them" {
  arcs = arcs_of(circle_around(each(-0.6, 0.0, pi / 2.0 - 0.7), 0.7))
  var total = 0.0
  for cell in 0..100 {
    column = Interval.around((F64(cell % 10) + 0.5) * pi / 10.0, pi / 10.0)
    band = Interval.around((F64(cell / 10) - 4.5) * pi / 10.0, pi / 10.0)
    area = area_inside(arcs, column, band)
    expect -1e-15 <= area <= column.size() * rise(band.low, band.high) + 1e-15
    total += area
  }

  expect total.is_near(cap_area(0.7), 1e-14)
}

test "an arc is cut where it's farthest north, south, east and west" {
  arcs = arcs_of(circle_around(0.4, 0.7))
  farthest = (F64(0.7).sin() / F64(0.4).cos()).asin()
  expect arcs.any(arc => arc.latitudes().high.is_near(1.1, 1e-14))
  expect arcs.any(arc => arc.latitudes().low.is_near(-0.3, 1e-14))
  expect arcs.any(arc => arc.longitudes.high.is_near(pi / 2.0 + farthest, 1e-14))
  expect arcs.any(arc => arc.longitudes.low.is_near(pi / 2.0 - farthest, 1e-14))
}
