// The meshes as the viewer sees them: joined at their vertices, scaled to a size of about 1, and
// turned so that x and y are on the page and z grows toward the viewer.

import vectors { Vec3 }
import ./cutting/cut { Cut, Remnant }
import ./geometry/planes { Plane }
import ./geometry/weld { Welder }
import ./hiding/stretches { Span, fraction_at, whole }
import ./mesh { Mesh, checked_bounds }
import ./view { View }

// What's allowed for rounding, as a share of the scene's size. That's some thousands of times what
// one operation can lose.
const least_rounding = 1e-12

// A model that's far from the origin arrives with coarser rounding, by this share of its distance.
const input_rounding = 16.0 * F64.epsilon()

// Any two points of the scaled scene are closer than this, so a larger tolerance means no more.
pub const scene_diameter = 2.0

// About half a degree. Nothing that's tilted by more than this counts as seen edge on or end on.
pub const slight_angle = 0.01

// `mesh` and `vertex` say which of the caller's vertices this came from.
pub data Point { position: Vec3<F64>, mesh: Int, vertex: Int }

// 1 for a face that's wound counterclockwise on the page, -1 for clockwise, and 0 for one that's
// seen edge on, which means that it's no wider there than the tolerance.
pub type Facing = Int where -1 <= it <= 1

// A triangle with three different corners. They're indexes of the scene's points, in the order that
// the caller gave them, and `triangle` is its number in its mesh. Its plane's normal is 0 if
// there's no area, and its wobble is about what it could turn through if a corner moved by the
// tolerance.
pub data Face {
  corners: [Int; 3],
  triangle: Int,
  plane: Plane,
  facing: Facing,

  // Its normal in the model's own axes, before its corners were joined. It's 0 if it had no area
  // at all, and can't be trusted alone if it was a sliver.
  given_normal: Vec3<F64>,
  was_sliver: Bool,
}

// A sliver is no wider than the tolerance, so its normal can't be trusted.
pub fn Face.is_sliver(self) -> Bool { @plane.wobble >= 1.0 }

// A thin face is under a hundred tolerances wide, so its normal may be off by over half a degree.
pub fn Face.is_thin(self) -> Bool { @plane.wobble > slight_angle }

// A thin face can be narrower on the page than the tolerance while it's still well tilted.
pub fn Face.is_edge_on(self) -> Bool { @facing == 0 and @plane.normal.z.abs() <= slight_angle }

// One of the face's sides runs between these points, which are given with the lower first.
pub spec fn Face.has_side(self, ends: (Int, Int)) -> Bool {
  [a, b, c] = @corners
  ends == (min(a, b), max(a, b)) or ends == (min(b, c), max(b, c)) or ends == (min(c, a), max(c, a))
}

pub type Scene {
  pub readonly points: List<Point> = [],
  pub readonly faces: List<Face> = [],

  // The model was moved to have `center` at the origin, and divided by 2 to this power.
  pub readonly center: Vec3<F64>,
  pub readonly exponent: Int,

  // How far the rounding of F64s alone may have moved a point.
  pub readonly rounding: F64,

  // Things that are closer than this count as touching. It's at least `rounding`.
  pub readonly tolerance: F64,

  // What a section leaves of the points and faces.
  pub readonly cut: Cut? = none,

  // For each mesh, the point that each of its vertices became.
  joins: ProofOnly<List<List<Int?>>> = proof_only([]),
}
  claim every face in @faces { are_corners(@points, face.corners) }

// Says whether the caller allowed for more than the rounding of F64s.
pub fn Scene.has_tolerance(self) -> Bool { @tolerance > @rounding }

pub spec fn Scene.has_slivers(self) -> Bool {
  any face in @faces { face.is_sliver() }
}

pub spec fn in_one_mesh(points: [Point], a: Int, b: Int) -> Bool {
  0 <= a < points.size and 0 <= b < points.size and points[a].mesh == points[b].mesh
}

pub spec fn are_corners(points: [Point], corners: [Int; 3]) -> Bool {
  in_one_mesh(points, corners[0], corners[1]) and in_one_mesh(points, corners[0], corners[2])
}

// Several vertices can name one point, but a vertex names no more than one.
pub spec fn Scene.point_named(self, mesh: Int, vertex: Int) -> Int? {
  look_up(@joins, mesh, vertex)
}

// Each point is named by its own vertex, and each corner by its triangle's.
pub spec fn Scene.is_from(self, meshes: [Mesh]) -> Bool {
  are_named(@points, @faces, @joins, meshes)
}

spec fn look_up(joins: [List<Int?>], mesh: Int, vertex: Int) -> Int? {
  if 0 <= mesh < joins.size and 0 <= vertex < joins[mesh].size { joins[mesh][vertex] } else { none }
}

spec fn is_named(face: Face, points: [Point], joins: [List<Int?>], meshes: [Mesh]) -> Bool {
  point = points.get(face.corners[0]) else return false
  mesh = meshes.get(point.mesh) else return false
  vertices = mesh.triangles.get(face.triangle) else return false
  every at in 0..3 { look_up(joins, point.mesh, vertices[at]) == face.corners[at] }
}

spec fn are_named(points: [Point], faces: [Face], joins: [List<Int?>], meshes: [Mesh]) -> Bool {
  (every number, point in points { look_up(joins, point.mesh, point.vertex) == number })
    and every face in faces { is_named(face, points, joins, meshes) }
}

// `tolerance` is in the model's units. It's raised to cover rounding if it's less than that.
pub fn Scene.new(meshes: [Mesh], view: View, tolerance: F64) -> Scene {
  claim if succeeds { result.is_from(meshes) and result.cut is none }

  bounds = checked_bounds(meshes)
  center = bounds.center()

  // Scaling by a power of two is exact, and keeps products from overflowing or vanishing.
  (_, exponent) = (bounds.high - bounds.low).max_abs_component().frexp()
  distance = center.max_abs_component().ldexp(-exponent)
  rounding = (distance * input_rounding).clamp(least_rounding, scene_diameter)
  var scene = Scene {
    center,
    exponent,
    rounding,
    tolerance: tolerance.ldexp(-exponent).clamp(rounding, scene_diameter),
  }

  for number in 0..meshes.size {
    scene.add_mesh(meshes, number, view, vertex => (vertex - center).map(x => x.ldexp(-exponent)))
  }

  scene
}

fn Scene.add_mesh(
  edit self,
  meshes: [Mesh],
  number: Int,
  view: View,
  scaled: fn(Vec3<F64>) -> Vec3<F64>,
) {
  proved require @joins.size == number and @is_from(meshes)
  claim @joins.size == number + 1 and @is_from(meshes)

  mesh = meshes[number]
  first_point = @points.size

  // Vertices are often just a tolerance apart, and rounding mustn't join only some of their copies.
  reach = if @has_tolerance() { @tolerance + @rounding } else { @tolerance }
  var welder = Welder(reach), point_of = List<Int?>.filled(mesh.vertices.size, none)
  for triangle, vertices in mesh.triangles {
    invariant are_named(@points, @faces, @joins + [point_of], meshes)
    invariant @points.size == first_point + welder.count()

    var corners = [0; 3]
    for at, vertex in vertices {
      invariant are_named(@points, @faces, @joins + [point_of], meshes)
      invariant every i in 0..at {
        look_up(@joins + [point_of], number, vertices[i]) == corners[i]
      }

      invariant every i in first_point..@points.size { @points[i].mesh == number }
      invariant every found in point_of {
        if found is some(point) { first_point <= point < @points.size }
      }

      corners[at] = point_of[vertex] else {
        position = scaled(mesh.vertices[vertex])
        point = first_point + welder.number(position)
        if point == @points.size {
          @points.push(Point { position: view.turn(position), mesh: number, vertex })
        }

        point_of[vertex] = point
        point
      }
    }

    [a, b, c] = vertices
    given = [scaled(mesh.vertices[a]), scaled(mesh.vertices[b]), scaled(mesh.vertices[c])]
    @add_triangle(corners, triangle, given)
  }

  @joins = proof_only(@joins + [point_of])
}

// `given` is where the corners were before they were joined to others.
fn Scene.add_triangle(edit self, corners: [Int; 3], triangle: Int, given: [Vec3<F64>; 3]) {
  proved require are_corners(@points, corners)

  [i, j, k] = corners
  if i == j or j == k or k == i { return }

  [a, b, c] = @positions(corners)
  across = (b - a).cross(c - a)
  twice_area = across.length()
  normal = if twice_area > 0.0 { across / twice_area } else { Vec3<F64>.zero() }

  // Joining can widen a sliver, and even turn it over, but that makes its normal no surer.
  given_width = least_width(given)
  wobble = @tolerance / min(least_width([a, b, c]), given_width)
  sides = [b - a, c - b, a - c]
  is_narrow = across.z.abs() <= @tolerance * longest(sides, side => side.xy().length())
  facing = if is_narrow { 0 } else if across.z > 0.0 { 1 } else { -1 }
  given_across = (given[1] - given[0]).cross(given[2] - given[0])
  given_normal = if given_width > @rounding {
    given_across / given_across.length()
  } else {
    Vec3<F64>.zero()
  }

  @faces.push(Face {
    corners,
    triangle,
    plane: Plane { normal, wobble },
    facing,
    given_normal,
    was_sliver: not given_width > @tolerance,
  })
}

// Returns a face's plane as it's seen along a line, so with only its tilt about that line. That's
// all that a bend along the line depends on, and a needle's tilt about its short side is well
// known.
pub fn Scene.plane_along(self, face: Face, line: Vec3<F64>) -> Plane {
  Plane { normal, wobble } = face.plane
  across = normal - line * (normal.dot(line) / line.dot(line))
  if not face.is_thin() { return Plane { normal: across, wobble } }

  // The rounding in working out the normal can tilt it any way.
  [a, b, c] = @positions(face.corners)
  sides = [b - a, c - b, a - c]
  extent = longest(sides, side => side.dot(line).abs())
  most_extent = (longest(sides, side => side.length_squared()) * line.length_squared()).sqrt()
  share = max(extent / most_extent, @rounding / @tolerance)
  Plane { normal: across, wobble: wobble * share }
}

// That's twice a triangle's area over its longest side.
fn least_width(corners: [Vec3<F64>; 3]) -> F64 {
  [a, b, c] = corners
  most = longest([b - a, c - b, a - c], side => side.length_squared())
  ((b - a).cross(c - a).length_squared() / most).sqrt()
}

fn longest(sides: [Vec3<F64>; 3], length: fn(Vec3<F64>) -> F64) -> F64 {
  max(length(sides[0]), max(length(sides[1]), length(sides[2])))
}

pub fn Scene.positions(self, corners: [Int; 3]) -> [Vec3<F64>; 3] {
  [@points[corners[0]].position, @points[corners[1]].position, @points[corners[2]].position]
}

pub fn Scene.mesh_of(self, face: Face) -> Int { @points[face.corners[0]].mesh }

pub fn Scene.set_cut(edit self, take cut: Cut) { @cut = cut }

// Returns the part of the line between two points that's kept, which has to have some length.
pub fn Scene.kept_span(self, from: Int, to: Int) -> Span {
  claim if @cut is none or from == to { result.from == 0 and result.to == whole }
  claim if @cut is some(cut) { cut.blade.kept_span(from, to) == result }

  cut = @cut else return Span { from: 0, to: whole }
  cut.blade.kept_span(from, to) else panic("an edge that's removed isn't drawn")
}

// Returns the positions of that part's ends.
pub fn Scene.kept_ends(self, from: Int, to: Int) -> (Vec3<F64>, Vec3<F64>) {
  (start, end, kept) = (@points[from].position, @points[to].position, @kept_span(from, to))
  if kept.from > 0 { return (start.mix(end, fraction_at(kept.from)), end) }
  if kept.to < whole { (start, start.mix(end, fraction_at(kept.to))) } else { (start, end) }
}

// Each face as it was given has its own number here, and the remnants of trimmed faces come after
// all of those.
pub fn Scene.remnant_count(self) -> Int {
  claim result >= @faces.size and (@cut is not none or result == @faces.size)

  @faces.size + (@cut?.remnants.size else 0)
}

pub fn Scene.remnant(self, number: Int) -> Remnant {
  claim if @faces.get(number) is some(face) {
    result.face == number and identical(result.corners, @positions(face.corners))
  }

  if number >= @faces.size and @cut is some(cut) { return cut.remnants[number - @faces.size] }
  Remnant { face: number, corners: @positions(@faces[number].corners) }
}

// Says whether a number is that of a face that's removed or trimmed, and so hides nothing as it is.
pub fn Scene.is_cut_away(self, number: Int) -> Bool {
  claim if @cut is none { not result }

  @cut is some(cut) and cut.fates.get(number) is some(fate) and fate != :intact
}
