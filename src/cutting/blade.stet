// The plane of a section, and where it passes through a scene's edges and faces.

import vectors { Vec2, Vec3, vec3 }
import ../hiding/stretches { Place, Span, fraction_at, place_at, whole }
import ../scene { Scene, slight_angle }
import ../section { Section }
import ../view { View }

pub type Blade {
  // A unit vector in the scene's axes, toward the side that's removed.
  pub readonly normal: Vec3<F64>,

  // How far the plane is from the scene's center, along the normal.
  offset: F64,

  // How far each of the scene's points is on the removed side. It's 0 within the tolerance, and
  // minus infinity for all of a mesh that's left whole.
  pub readonly heights: List<F64>,
}

// A corner of what a section leaves, as a place on the line between two of the scene's points.
pub data Corner { from: Int, to: Int, place: Place }

pub fn Corner.at(point: Int) -> Corner { Corner { from: point, to: point, place: 0 } }

// Faces that share a corner get the very same position for it, and so leave no crack.
pub fn Corner.position(self, scene: Scene) -> Vec3<F64> {
  scene.points[@from].position.mix(scene.points[@to].position, fraction_at(@place))
}

// The section has to have passed its check.
pub fn Blade.new(section: Section, scene: Scene, view: View) -> Blade {
  // Scaling by a power of two doesn't tilt the plane, which would matter if its point were far off.
  (_, exponent) = section.normal.max_abs_component().frexp()
  direction = section.normal.map(x => x.ldexp(-exponent))
  normal = view.turn(direction / direction.length())

  // Taking eighths keeps the sums finite. A plane that's far enough away may end up at infinity.
  eighth = ((section.point / 8.0).dot(direction) - (scene.center / 8.0).dot(direction))
    / direction.length()
  offset = eighth.ldexp(3 - scene.exponent)
  left_whole = Set.of(section.left_whole)
  heights = scene.points.map(point => {
    if left_whole.has(point.mesh) { return -F64.infinity() }
    height = point.position.dot(normal) - offset
    if height.abs() <= scene.tolerance { 0.0 } else { height }
  })

  Blade { normal, offset, heights }
}

// How far a point is from the plane, on the side that's away from the viewer.
pub fn Blade.distance_behind(self, point: Vec3<F64>) -> F64 {
  (@offset - point.dot(@normal)) * @normal.z.sign()
}

// Returns the point of the plane that's at a place on the page. The plane mustn't be seen edge on.
pub fn Blade.point_over(self, place: Vec2<F64>) -> Vec3<F64> {
  Vec3.of(place, (@offset - place.dot(@normal.xy())) / @normal.z)
}

// Says whether the plane is plainly in front of all that's kept of a point's mesh.
pub fn Blade.is_in_front_of(self, point: Int) -> Bool {
  @normal.z > slight_angle and @heights[point] > -F64.infinity()
}

// Says whether all of these points are on the plane.
pub fn Blade.holds(self, points: [Int]) -> Bool { points.all(point => @heights[point] == 0.0) }

pub fn Blade.meets(self, triangle: [Int; 3]) -> Bool {
  triangle.any(point => @heights[point] <= 0.0) and triangle.any(point => @heights[point] >= 0.0)
}

// Returns where a point would be on a page that lay in the plane.
pub fn Blade.flatten(self, point: Vec3<F64>) -> Vec3<F64> {
  across = @normal.unit_perpendicular() else panic("the normal isn't zero")
  vec3(point.dot(across), point.dot(@normal.cross(across)), 0.0)
}

// Returns the part of the line between two points that's kept, or none if that has no length.
pub fn Blade.kept_span(self, from: Int, to: Int) -> Span? {
  // An end on the kept side is never lost, and a line that's all on the removed side is.
  claim if @heights[from] < 0.0 { result?.from == 0 }
  claim if @heights[to] < 0.0 { result?.to == whole }
  claim if @heights[from] > 0.0 and @heights[to] > 0.0 { result is none }

  (start, end) = (@heights[from], @heights[to])
  if start <= 0.0 and end <= 0.0 { return Span { from: 0, to: whole } }
  if start >= 0.0 and end >= 0.0 { return none }

  place = @crossing(from, to).place
  if start < 0.0 { Span { from: 0, to: place } } else { Span { from: place, to: whole } }
}

// Returns the corners of what's kept of a triangle, in its own order.
pub fn Blade.trim(self, triangle: [Int; 3]) -> List<Corner> {
  var corners = List<Corner>()
  for at, point in triangle {
    next = triangle[(at + 1) % 3]
    if @heights[point] <= 0.0 { corners.push(Corner.at(point)) }
    if @heights[point] * @heights[next] < 0.0 {
      corners.push(@crossing(min(point, next), max(point, next)))
    }
  }

  corners
}

// Returns where the plane passes between two points that are on opposite sides of it.
fn Blade.crossing(self, from: Int, to: Int) -> Corner {
  Corner { from, to, place: place_at(@heights[from] / (@heights[from] - @heights[to])) }
}
