// The outline of a target cell in a source whose pole is tilted.
//
// The great circle through both north poles is a meridian in both systems. A cell is cut along it,
// so that each part lies in one half of the sphere, as arcs must. The western half is mirrored.
import math { pi }
import vectors { vec3 }
import ./arc { Arc, Circle, Slab }
import ./sphere { Bounds, Interval, Poles }

// An arc's longitude of 0 is the source's `meridian`, and `east` is -1 in the mirrored half.
// `extent` is around the arcs, and like them it's in radians.
pub type Outline { meridian: F64, east: F64, arcs: List<Arc>, extent: Extent }

data Extent { longitudes: Interval, latitudes: Interval }

// Returns the cell's parts, of which there are up to three.
pub fn outlines_of(cell: Bounds, poles: Poles) -> List<Outline> {
  west = (cell.longitudes.low - poles.longitude_before).floor_mod(360.0)
  longitudes = Interval { low: west, high: west + cell.longitudes.size() }
  var outlines = List<Outline>()
  for half in 0..4 {
    start = 180.0 * F64(half)
    inside = longitudes.within(Interval { low: start, high: start + 180.0 })
    if inside.size() <= 0.0 { continue }

    // What's east of the shared meridian in one system is west of it in the other.
    (east, from_meridian) = if half % 2 == 0 {
      (-1.0, inside.map(it => it - start))
    } else {
      (1.0, inside.map(it => start + 180.0 - it))
    }

    arcs = arcs_around(Bounds { ..cell, longitudes: from_meridian }, poles.latitude.to_radians())
    outlines.push(Outline.of(poles.longitude_after, east, arcs) else panic("a cell has sides"))
  }

  outlines
}

// The sides run clockwise, so that they run counterclockwise once they're mirrored by these axes.
fn arcs_around(cell: Bounds, pole_latitude: F64) -> List<Arc> {
  (sine, cosine) = (pole_latitude.sin(), pole_latitude.cos())
  (x, y, z) = (vec3(-sine, 0.0, cosine), vec3(0.0, 1.0, 0.0), vec3(cosine, 0.0, sine))
  Interval { low: west, high: east } = cell.longitudes.map(it => it.to_radians())
  Interval { low: south, high: north } = cell.latitudes.map(it => it.to_radians())

  var arcs = List<Arc>()
  for (longitude, from, to) in [(west, south, north), (east, north, south)] {
    outward = x.scale(longitude.cos()) + y.scale(longitude.sin())
    meridian = Circle { center: vec3(0.0, 0.0, 0.0), cosine: outward, sine: z, bend: 0.0 }
    meridian.add_arcs(from, to, edit arcs)
  }

  for (latitude, from, to) in [(north, west, east), (south, east, west)] {
    (height, radius) = (latitude.sin(), latitude.cos())
    bend = -height.sign() * (radius / (1.0 + height.abs())).powi(2)
    parallel = Circle {
      center: z.scale(height),
      cosine: x.scale(radius),
      sine: y.scale(radius),
      bend,
    }

    parallel.add_arcs(from, to, edit arcs)
  }

  arcs
}

fn Outline.of(meridian: F64, east: F64, take arcs: List<Arc>) -> Outline? {
  first = try arcs.first()
  var extent = Extent { longitudes: first.longitudes, latitudes: first.latitudes() }
  for arc in arcs[1..] {
    extent.longitudes = extent.longitudes.joined(arc.longitudes)
    extent.latitudes = extent.latitudes.joined(arc.latitudes())
  }

  Outline { meridian, east, arcs, extent }
}

// In the source's coordinates.
pub fn Outline.bounds(self) -> Bounds {
  Bounds {
    longitudes: @in_source(@extent.longitudes),
    latitudes: @extent.latitudes.map(it => it.to_degrees()),
  }
}

fn Outline.in_source(self, longitudes: Interval) -> Interval {
  longitudes.map(it => @meridian + @east * it.to_degrees())
}

// Whether the outline may be in separate stretches of longitude, as it is where a long cell crosses
// a band twice. Each stretch has an arc on its west and another on its east, so two take four.
pub fn Outline.may_have_gap(self) -> Bool { @arcs.size >= 4 }

// The source's longitudes that the outline spans, from west to east, without any empty gap that's
// wider than `least_gap`.
pub fn Outline.stretches(self, least_gap: F64, touch: F64) -> List<Interval> {
  var sides = @arcs.map(arc => @in_source(arc.longitudes)), stretches = List<Interval>()
  sides.sort_by(side => side.low)
  for side in sides {
    if edit stretches.last() is some(last) {
      gap = Interval { low: last.high, high: side.low }
      if gap.size() <= least_gap or @area_in(gap, touch) > 0.0 {
        last = last.joined(side)
        continue
      }
    }

    stretches.push(side)
  }

  stretches
}

// The outline, cut down to a band of the source's latitudes. The level sides that this gives it add
// no area, and are left out.
pub fn Outline.within(self, latitudes: Interval) -> Outline? {
  band = latitudes.map(it => it.to_radians())
  Outline.of(@meridian, @east, @arcs.filter_map(arc => arc.within(band)))
}

// The area that's between two of the source's longitudes, or 0 if that's thinner than `touch`.
pub fn Outline.area_in(self, longitudes: Interval, touch: F64) -> F64 {
  // Measuring from a border that's far from a small cell would magnify its rounding.
  column = longitudes.map(it => (@east * (it - @meridian)).to_radians()).within(@extent.longitudes)
  if column.size() <= touch.to_radians() { return 0.0 }

  var slab = Slab {}
  for arc in @arcs { slab.add(arc, column) }
  width = column.size() * @extent.latitudes.nearest_zero().cos()
  if slab.area > touch.to_radians() * (width + slab.height) { slab.area } else { 0.0 }
}
