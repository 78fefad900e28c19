// Arcs of a target cell's sides, as the source sees them, and the exact area beside each.
//
// They lie in the half of the sphere where y >= 0, so longitudes run from 0 to pi and never wrap.
// The source's poles are on that half's edge, so no outline goes around one. Angles are in radians.
import math { pi }
import vectors { Vec3 }
import ./sphere { Interval, rise }

// The most that rounding moves a point.
const noise = 2e-15

// The points `center + cosine * cos(t) + sine * sin(t)`. If it's a small circle, `bend` is the
// squared tangent of half its radius, and is positive if it turns left as t grows. Otherwise
// it's 0.
pub data Circle { center: Vec3<F64>, cosine: Vec3<F64>, sine: Vec3<F64>, bend: F64 }

data Place { t: F64, longitude: F64, latitude: F64 }

// Every longitude that the place may have. Near a pole, rounding makes that very uncertain.
fn Place.longitudes(self) -> Interval { Interval.around(@longitude, 2.0 * noise / @latitude.cos()) }

fn Circle.vector(self, t: F64) -> Vec3<F64> {
  @center + @cosine.scale(t.cos()) + @sine.scale(t.sin())
}

fn longitude_of(vector: Vec3<F64>) -> F64 { vector.y.abs().atan2(vector.x) }

fn Circle.place(self, t: F64) -> Place {
  vector = @vector(t)
  Place { t, longitude: longitude_of(vector), latitude: vector.z.atan2(vector.xy().length()) }
}

// At most a quarter of a circle, along which neither longitude nor latitude turns back. `start` has
// the smaller t, and `sign` is -1 if the outline runs the other way.
pub type Arc {
  circle: Circle,
  start: Place,
  end: Place,
  sign: F64,
  rise: F64,
  pub readonly longitudes: Interval,
}

fn Arc.new(circle: Circle, start: Place, end: Place, sign: F64) -> Arc {
  longitudes = start.longitudes().joined(end.longitudes()).within(Interval { low: 0.0, high: pi })
  Arc { circle, start, end, sign, rise: rise(start.latitude, end.latitude), longitudes }
}

// Adds the arcs that lead from t = `from` to t = `to`, which are at most half a turn apart.
pub fn Circle.add_arcs(self, from: F64, to: F64, edit arcs: List<Arc>) {
  span = Interval { low: min(from, to), high: max(from, to) }
  var cuts: List<F64> = [span.high]
  if span.size() > pi / 2.0 { cuts.push((from + to) / 2.0) }

  // These are where the latitude turns back, and where the longitude does.
  add_roots(@sine.z, -@cosine.z, 0.0, span, edit cuts)
  (center, cosine, sine) = (@center.xy(), @cosine.xy(), @sine.xy())
  add_roots(center.cross(sine), cosine.cross(center), cosine.cross(sine), span, edit cuts)
  cuts.sort_by(t => t)

  var start = @place(span.low)
  for t in cuts {
    end = @place(t)
    arcs.push(Arc(self, start, end, if from < to { 1.0 } else { -1.0 }))
    start = end
  }
}

// Adds each t inside the span at which `a * cos(t) + b * sin(t) + c` is 0.
fn add_roots(a: F64, b: F64, c: F64, span: Interval, edit roots: List<F64>) {
  amplitude = (a * a + b * b).sqrt()
  if amplitude <= c.abs() { return }

  (peak, offset) = (b.atan2(a), (-c / amplitude).acos())
  for root in [peak - offset, peak + offset] {
    t = root + 2.0 * pi * ((span.low - root) / (2.0 * pi)).ceil()
    if span.low < t < span.high { roots.push(t) }
  }
}

pub fn Arc.latitudes(self) -> Interval {
  Interval { low: min(@start.latitude, @end.latitude), high: max(@start.latitude, @end.latitude) }
}

// The part of the arc that's in a band of latitudes.
pub fn Arc.within(self, band: Interval) -> Arc? {
  if @latitudes().high <= band.low or @latitudes().low >= band.high { return none }

  Arc(@circle, @moved_into(band, @start), @moved_into(band, @end), @sign)
}

fn Arc.moved_into(self, band: Interval, end: Place) -> Place {
  latitude = end.latitude.clamp(band.low, band.high)
  if latitude == end.latitude { return end }

  t = @reaches(latitude)
  Place { t, longitude: longitude_of(@circle.vector(t)), latitude }
}

// Finds the t of a latitude that the arc crosses. Near a pole z hardly changes, so this measures
// from the end that's nearer to the pole, by a quadratic in the tangent of half the angle from it.
fn Arc.reaches(self, latitude: F64) -> F64 {
  is_from_start = (@start.latitude > @end.latitude) == (latitude > 0.0)
  from = if is_from_start { @start } else { @end }
  (cosine, sine) = (from.t.cos(), from.t.sin())
  height = @circle.cosine.z * cosine + @circle.sine.z * sine
  slope = @circle.sine.z * cosine - @circle.cosine.z * sine
  climb = rise(from.latitude, latitude)
  discriminant = max(slope * slope - climb * (2.0 * height + climb), 0.0)
  angle = 2.0 * climb.abs().atan2(slope.abs() + discriminant.sqrt())

  // Along an arc that's all but level, any t is as good as another, but it has to be on the arc.
  (if is_from_start { from.t + angle } else { from.t - angle }).clamp(@start.t, @end.t)
}

// What arcs add up to in one column. `height` is how far they run north or south inside it.
pub data Slab { area: F64 = 0.0, height: F64 = 0.0 }

// Adds the area in a column that's to the west of the arc. That's positive where the outline runs
// north and negative where it runs south, so by Green's theorem, its arcs add up to what's inside.
pub fn Slab.add(edit self, arc: Arc, column: Interval) {
  if arc.longitudes.high <= column.low { return }
  if arc.longitudes.low >= column.high {
    @area += arc.sign * column.size() * arc.rise
    return
  }

  var from = arc.start
  for t in arc.crossings(column) {
    to = arc.circle.place(t)
    @add_piece(arc, from, to, column)
    from = to
  }

  @add_piece(arc, from, arc.end, column)
}

// Each t at which the arc crosses one of the column's borders, in order.
fn Arc.crossings(self, column: Interval) -> List<F64> {
  span = Interval { low: @start.t, high: @end.t }
  Circle { center, cosine, sine, .. } = @circle
  var cuts = List<F64>()
  for border in [column.low, column.high] {
    if not (@longitudes.low < border < @longitudes.high) { continue }

    toward = vectors.vec2(border.cos(), border.sin())
    (a, b, c) = (toward.cross(cosine.xy()), toward.cross(sine.xy()), toward.cross(center.xy()))
    add_roots(a, b, c, span, edit cuts)
  }

  cuts.sort_by(t => t)
  cuts
}

// The piece crosses neither border, so its middle tells which side of them it's on.
fn Slab.add_piece(edit self, arc: Arc, from: Place, to: Place, column: Interval) {
  middle = longitude_of(arc.circle.vector((from.t + to.t) / 2.0))
  if middle >= column.high {
    @area += arc.sign * column.size() * rise(from.latitude, to.latitude)
  } else if middle > column.low {
    @area += arc.sign * arc.circle.area_east_of(column.low, from, to)
    @height += (to.latitude - from.latitude).abs()
  }
}

// The area between a meridian and a piece of the circle, which is negative if the piece runs south.
fn Circle.area_east_of(self, meridian: F64, from: Place, to: Place) -> F64 {
  // It's the triangle from the nearer pole to both ends, plus the sector from the meridian to one
  // end, less the sector to the other, plus the circle's bulge past the triangle's side.
  pole = if from.latitude + to.latitude > 0.0 { 1.0 } else { -1.0 }
  near = ((pi / 2.0 - pole * from.latitude) / 2.0).tan()
  far = ((pi / 2.0 - pole * to.latitude) / 2.0).tan()
  between = triangle(near * far, to.longitude - from.longitude)
    + sector(near * near, from.longitude - meridian)
    - sector(far * far, to.longitude - meridian)
  bulge = sector(@bend.abs(), to.t - from.t) - triangle(@bend.abs(), to.t - from.t)
  pole * between + @bend.sign() * bulge
}

// The area of a triangle, from one angle and the product of the tangents of half the sides there.
fn triangle(tangents: F64, angle: F64) -> F64 {
  2.0 * (tangents * angle.sin()).atan2(1.0 + tangents * angle.cos())
}

// The area of a sector of a cap, from its angle and the squared tangent of half the cap's radius.
fn sector(tangents: F64, angle: F64) -> F64 { 2.0 * tangents / (1.0 + tangents) * angle }
