// Works out which part of an edge one face covers.
//
// The lines of sight through an edge make up a plane. That plane cuts a face in a line, and the
// face covers the edge where its cut is nearer to the viewer. Each end of a cut is worked out from
// one corner or one side alone, so two faces that share it get the very same number, and leave no
// crack.

import vectors { Vec2, Vec3, vec2 }
import ../geometry/bounds { Bounds }
import ../geometry/regions { Chord }
import ../scene { scene_diameter, slight_angle }
import ./stretches { Place, Shadow, Span, fraction_at, place_at }

// `run` is the edge as it lies on the page, and `length` is its length there.
pub type Sight {
  start: Vec3<F64>,
  end: Vec3<F64>,
  run: Vec2<F64>,
  length: F64,
  rounding: F64,
  tolerance: F64,

  // The edge touches whatever is this near to it.
  margin: F64,

  // It's a cut outline or a hatch line, and not an edge.
  pub readonly is_on_cut: Bool = false,
}

// The edge has to be longer on the page than `rounding`. That and `tolerance` are the scene's.
// `drift` is how far the edge is from the planes of its own faces.
pub fn Sight.new(
  start: Vec3<F64>,
  end: Vec3<F64>,
  rounding: F64,
  tolerance: F64,
  drift: F64 = 0.0,
) -> Sight {
  // The tolerance is doubled because a corner may have been moved onto the plane of sight.
  margin = 2.0 * tolerance + drift
  run = end.xy() - start.xy()
  Sight { start, end, run, length: run.length(), rounding, tolerance, margin }
}

pub fn Sight.on_cut(start: Vec3<F64>, end: Vec3<F64>, rounding: F64, tolerance: F64) -> Sight {
  Sight { ..Sight(start, end, rounding, tolerance), is_on_cut: true }
}

// The tolerance, as a distance along the edge. An edge that's no longer than that gets half of its
// length, so that it's hidden if most of it is covered.
pub fn Sight.slack(self) -> Place {
  place_at(if @length > @tolerance { @tolerance / @length } else { 0.5 })
}

// Returns false only if nothing in the box can cover any of the edge.
pub fn Sight.may_pass_behind(self, bounds: Bounds) -> Bool {
  margin = @margin_on_page()
  (low, high) = (@start.min(@end), @start.max(@end))
  if bounds.high.z <= low.z { return false }
  if bounds.high.x < low.x - margin or bounds.low.x > high.x + margin { return false }
  if bounds.high.y < low.y - margin or bounds.low.y > high.y + margin { return false }

  // A slanting edge misses most of what's in its own box, so the line itself is tested too.
  half = (bounds.high - bounds.low) / 2.0
  reach = @run.x.abs() * half.y + @run.y.abs() * half.x + margin * @length
  @run.cross(bounds.center().xy() - @start.xy()).abs() <= reach
}

pub fn Sight.on_page(self, place: Place) -> Vec2<F64> { @start.xy() + @run * fraction_at(place) }

// Nothing that's farther than this from a place on the page can cover it.
pub fn Sight.margin_on_page(self) -> F64 { 2.0 * @rounding }

// A point of the plane of sight. On the page, `fraction` is 0 at the edge's start and 1 at its end.
data Spot { fraction: F64, z: F64 }

// Returns the part of the edge that a triangle covers. Its outline covers too, but a triangle that
// only touches the edge, or has it as a side, doesn't. `normal` is the triangle's unit normal.
pub fn Sight.shadow(self, corners: [Vec3<F64>; 3], normal: Vec3<F64>) -> Shadow? {
  (first, last) = try @cut(corners)
  var from = max(first.fraction, 0.0), to = min(last.fraction, 1.0)
  if from >= to { return none }

  (depth_at_from, depth_at_to) = (@depth_behind(first, last, from), @depth_behind(first, last, to))
  if not @is_clear(from, depth_at_from, corners, normal)
      and not @is_clear(to, depth_at_to, corners, normal) {
    return none
  }

  // Meshes shouldn't intersect, but where they do, the edge is hidden from where it goes in.
  if @is_clear(from, -depth_at_from, corners, normal)
      or @is_clear(to, -depth_at_to, corners, normal) {
    entry = min(from + (to - from) * (depth_at_from / (depth_at_from - depth_at_to)), to)
    if depth_at_from < 0.0 { from = entry } else { to = entry }
  }

  // A gap that only rounding leaves at an end would send the search through every layer behind.
  if (to - from) * @length > @tolerance {
    if from * @length <= @rounding { from = 0.0 }
    if (1.0 - to) * @length <= @rounding { to = 1.0 }
  }

  (start, end) = (place_at(from), place_at(to))
  if start < end { Shadow { from: start, to: end } } else { none }
}

// Says whether the edge is too far behind a triangle to touch it, at a fraction where it's `depth`
// behind. Being off its plane is enough, and is quicker to test.
fn Sight.is_clear(
  self,
  fraction: F64,
  depth: F64,
  corners: [Vec3<F64>; 3],
  normal: Vec3<F64>,
) -> Bool {
  depth * normal.z.abs() > @margin
    or (depth > @margin and distance_to(corners, normal, @point_at(fraction)) > @margin)
}

// Returns the part of a span that a flat face covers, given that it's inside that face on the page.
pub fn Sight.part_behind(self, span: Span, distance_behind: fn(Vec3<F64>) -> F64) -> Shadow? {
  (from, to) = (fraction_at(span.from), fraction_at(span.to))
  (first, last) = (distance_behind(@point_at(from)), distance_behind(@point_at(to)))

  // The edge's drift isn't allowed for, since that only takes it behind its own surface.
  margin = 2.0 * @tolerance
  if not (first > margin or last > margin) { return none }
  if min(first, last) >= -margin { return span }

  entry = from + (to - from) * (first / (first - last))
  if first < 0.0 { Span.between(entry, to) } else { Span.between(from, entry) }
}

pub fn Sight.touches(self, place: Place, corners: [Vec3<F64>; 3], normal: Vec3<F64>) -> Bool {
  distance_to(corners, normal, @point_at(fraction_at(place))) <= @margin
}

pub fn Sight.touches_plane(self, place: Place, corner: Vec3<F64>, normal: Vec3<F64>) -> Bool {
  (@point_at(fraction_at(place)) - corner).dot(normal).abs() <= @margin
}

// Returns a box around all that the edge can touch at one place.
pub fn Sight.surroundings(self, place: Place) -> Bounds {
  point = @point_at(fraction_at(place))
  Bounds.near(point, point, @margin, @margin)
}

// Returns the part of the edge that has the line from `a` to `b` within `reach` of it on the page,
// straight across to its left or right.
pub fn Sight.part_beside(self, a: Vec3<F64>, b: Vec3<F64>, reach: F64) -> Span? {
  (limit, offset_a, offset_b) = (reach * @length, @offset(a), @offset(b))
  if min(offset_a, offset_b) > limit or max(offset_a, offset_b) < -limit { return none }

  first = @place_beside(a.mix(b, share_beyond(limit, offset_a, offset_b)))
  last = @place_beside(b.mix(a, share_beyond(limit, offset_b, offset_a)))
  if first == last { none } else { Span { from: min(first, last), to: max(first, last) } }
}

// A line's offset runs from `start` to `end`. Returns the share of it before that's within `limit`.
fn share_beyond(limit: F64, start: F64, end: F64) -> F64 {
  if start.abs() <= limit { 0.0 } else { (start - limit.copysign(start)) / (start - end) }
}

fn Sight.place_beside(self, point: Vec3<F64>) -> Place {
  place_at(@spot(point).fraction.clamp(0.0, 1.0))
}

// Returns the ends of the line in which the plane of sight cuts a triangle, in the edge's order.
fn Sight.cut(self, corners: [Vec3<F64>; 3]) -> (Spot, Spot)? {
  offsets = [@offset(corners[0]), @offset(corners[1]), @offset(corners[2])]

  // A triangle that's seen edge on along this very line has no area to cover it with.
  if offsets.all(offset => offset == 0.0) { return none }

  var ends: (Spot, Spot)? = none
  for at in 0..3 {
    if offsets[at] == 0.0 { ends = including(ends, @spot(corners[at])) }

    // A side is always followed from right to left, so that both of its faces round alike.
    for other in 0..3 {
      if offsets[at] < 0.0 and offsets[other] > 0.0 {
        share = offsets[at] / (offsets[at] - offsets[other])
        ends = including(ends, @spot(corners[at].mix(corners[other], share)))
      }
    }
  }

  if @may_have_side_along(corners, offsets) { @with_sides_along(ends, corners) } else { ends }
}

// A side that's within one rounding of both ends of an edge splays by up to two more for each
// length of that edge. A distance's largest coordinate may be short of it by a factor of √2, which
// makes 2√2, and this is that rounded up.
const most_splay = 3.0

// Rounding can take both ends of a side off the edge's line, by more the farther away they are.
fn Sight.may_have_side_along(self, corners: [Vec3<F64>; 3], offsets: [F64; 3]) -> Bool {
  if offsets.count(offset => offset.abs() <= most_splay * @rounding * scene_diameter) < 2 {
    return false
  }

  var near = 0
  for at, offset in offsets {
    distance = (corners[at] - @start).xy().max_abs_component()
    near += Int(offset.abs() <= most_splay * @rounding * (@length + distance))
  }

  near >= 2 and near > offsets.count(offset => offset == 0.0)
}

// Widens a triangle's cut to take in each side that runs along the edge.
fn Sight.with_sides_along(self, cut: (Spot, Spot)?, corners: [Vec3<F64>; 3]) -> (Spot, Spot)? {
  var ends = cut, is_edge_on = true
  for at in 0..3 {
    (a, b) = (corners[at], corners[(at + 1) % 3])
    if @part_along(a, b) is some((first, last)) {
      ends = including(including(ends, @spot(first)), @spot(last))
    } else if @is_level_with(a, b) and (@offset(a) != 0.0 or @offset(b) != 0.0) {
      is_edge_on = false
    }
  }

  if is_edge_on { none } else { ends }
}

// Returns the part of the line from `a` to `b` that's level with the edge, if it runs along the
// edge on the page. Its own ends can't tell that, since rounding turns a short edge enough to miss
// them.
fn Sight.part_along(self, a: Vec3<F64>, b: Vec3<F64>) -> (Vec3<F64>, Vec3<F64>)? {
  side = (b - a).xy()
  is_parallel = @run.cross(side).abs() < slight_angle * @run.dot(side).abs()
  if not is_parallel or not @is_level_with(a, b) { return none }

  (from, to) = (@spot(a).fraction, @spot(b).fraction)
  first = a.mix(b, (from.clamp(0.0, 1.0) - from) / (to - from))
  last = b.mix(a, (to.clamp(0.0, 1.0) - to) / (from - to))
  if @offset(first) == 0.0 and @offset(last) == 0.0 { (first, last) } else { none }
}

// Says whether some of the line from `a` to `b` is between the edge's ends, or to one side of that.
fn Sight.is_level_with(self, a: Vec3<F64>, b: Vec3<F64>) -> Bool {
  (from, to) = (@spot(a).fraction, @spot(b).fraction)
  min(from, to) < 1.0 and max(from, to) > 0.0
}

fn including(ends: (Spot, Spot)?, spot: Spot) -> (Spot, Spot) {
  (first, last) = ends else return (spot, spot)
  if spot.fraction < first.fraction { return (spot, last) }
  if spot.fraction > last.fraction { (first, spot) } else { (first, last) }
}

// How far a point is to the left of the edge on the page, times the edge's length. It's 0 within
// rounding, so that lines that coincide are treated alike in every view. The caller's tolerance is
// too wide for this, since it would let a curved surface hide its own outline.
fn Sight.offset(self, point: Vec3<F64>) -> F64 {
  offset = @run.cross(point.xy() - @start.xy())
  if offset.abs() <= @rounding * @length { 0.0 } else { offset }
}

// Returns the line from `a` to `b` as the edge sees it. That's in three pieces if only the middle
// one is seen to run along the edge.
pub fn Sight.chords_of(self, a: Vec3<F64>, b: Vec3<F64>) -> List<Chord> {
  (start, end) = (@locate(a), @locate(b))
  if (start.y != 0.0 or end.y != 0.0) and @part_along(a, b) is some((first, last)) {
    return [(start, @locate(first)), (@locate(first), @locate(last)), (@locate(last), end)]
  }

  [(start, end)]
}

// Returns a point's fraction along the edge on the page as x, and its offset as y.
pub fn Sight.locate(self, point: Vec3<F64>) -> Vec2<F64> {
  vec2(@spot(point).fraction, @offset(point))
}

fn Sight.spot(self, point: Vec3<F64>) -> Spot {
  Spot { fraction: @run.dot(point.xy() - @start.xy()) / @run.dot(@run), z: point.z }
}

// How far the edge is behind the cut from `first` to `last`, at a fraction of its length.
fn Sight.depth_behind(self, first: Spot, last: Spot, fraction: F64) -> F64 {
  share = (fraction - first.fraction) / (last.fraction - first.fraction)
  (first.z + (last.z - first.z) * share) - (@start.z + (@end.z - @start.z) * fraction)
}

fn Sight.point_at(self, fraction: F64) -> Vec3<F64> { @start.mix(@end, fraction) }

// How far a point is from the nearest point of a triangle.
pub fn distance_to(corners: [Vec3<F64>; 3], normal: Vec3<F64>, point: Vec3<F64>) -> F64 {
  var nearest = F64.infinity(), is_inside = true
  for at in 0..3 {
    (side, offset) = (corners[(at + 1) % 3] - corners[at], point - corners[at])
    nearest = min(nearest, distance_to_line(corners[at], corners[(at + 1) % 3], point))
    is_inside = is_inside and side.cross(offset).dot(normal) > 0.0
  }

  if is_inside { (point - corners[0]).dot(normal).abs() } else { nearest }
}

// The same for the line between two points.
pub fn distance_to_line(start: Vec3<F64>, end: Vec3<F64>, point: Vec3<F64>) -> F64 {
  (side, offset) = (end - start, point - start)
  (offset - side * (offset.dot(side) / side.dot(side)).clamp(0.0, 1.0)).length()
}
