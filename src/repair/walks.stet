// Measures the shape of a surface at an edge, by walking away from there in a plane.
//
// The faces of a fine curve are too narrow to say which way they point. But a path across many of
// them is as sure as one wide face.

import vectors { Vec2, Vec3 }
import ../picking/edges { Edge }
import ../picking/sides { Side, sides_among }
import ../scene { Scene, slight_angle }

// A walk across a rim goes this many tolerances each way. The gentler the bend, the farther it
// goes.
pub const least_reach = 8.0
pub const most_reach = 40.0

// Even that far, any less of a bend than this is flat to within the tolerance. It's about 3
// degrees.
pub const least_bend = 2.0 / most_reach

// Faces can crowd together without limit, as they do at the middle of a fan.
const most_faces = 1000

// A surface has turned away once it has gone back this many tolerances on the page.
const turn_tolerances = 2.0

// Says whether two unit vectors are too close for a short walk to tell them apart.
pub fn lie_together(a: Vec3<F64>, b: Vec3<F64>) -> Bool {
  a.dot(b) > 0.0 and a.cross(b).length() <= 2.0 / least_reach
}

// A face on one side of an edge, and its corner that's opposite that.
data Way { face: Int, tip: Int }

// Returns the ways that a surface goes on from an edge. Joining vertices can leave a flap of two
// faces that have the same corners, and that leads nowhere. But a two-sided sheet is all like that.
fn ways_from(ends: (Int, Int), faces: [Int], scene: Scene) -> List<Way> {
  var ways = faces.map(face => Way { face, tip: scene.faces[face].corners.sum() - ends.0 - ends.1 })
  ways.sort_by(way => way.tip)
  unpaired = ways.chunks_by(way => way.tip).filter(same => same.size % 2 == 1).map(same => same[0])
  ways.dedup_by(way => way.tip)
  if unpaired.is_empty() { ways } else { unpaired }
}

// Says whether an odd number of faces make just one way between them, as at a border.
pub fn is_dead_end(meeting: [Side], scene: Scene) -> Bool {
  meeting.size % 2 == 1
    and ways_from(meeting[0].edge(), meeting.map(side => side.face), scene).size == 1
}

// A path over the surface from the middle of an edge, which is at its origin.
pub type Arm {
  corners: List<Vec3<F64>> = [Vec3<F64>.zero()],
  length: F64 = 0.0,

  // How much of it is on thin faces.
  thin_length: F64 = 0.0,
}

fn Arm.end(self) -> Vec3<F64> { @corners[@corners.size - 1] }

// Returns the point that's this far along, or none if the arm is shorter.
pub fn Arm.point_at(self, distance: F64) -> Vec3<F64>? {
  var rest = distance
  for at in 1..@corners.size {
    step = (@corners[at] - @corners[at - 1]).length()
    if step >= rest { return @corners[at - 1].mix(@corners[at], rest / step) }
    rest -= step
  }

  none
}

// Says whether an arm keeps within `slack` of a straight line, for as far as `reach`.
pub fn Arm.is_straight(self, reach: F64, slack: F64) -> Bool {
  end = @point_at(reach) else return false
  @corners[..@corners.size - 1].all(corner => corner.cross(end).length() <= slack * end.length())
}

// Most drawings take no walk, so the sides are only listed for the first.
pub type Walker { sides: List<Side> = [] }

pub fn Walker.new() -> Walker { Walker {} }

// Returns an arm for each way from an edge, in the plane that's square to `along`. Each stops at a
// border, once it's `reach` long, or at its first corner that fails a test.
//
// Returns none of them if they cross no more than a seam between wide faces, since those faces have
// already decided the edge.
pub fn Walker.arms(
  edit self,
  edge: Edge,
  along: Vec3<F64>,
  reach: F64,
  scene: Scene,
  passes: fn(Vec3<F64>) -> Bool,
) -> List<Arm> {
  (start, end) = (scene.points[edge.from].position, scene.points[edge.to].position)
  middle = start.mix(end, 0.5)
  (from, to) = ((start - middle).dot(along), (end - middle).dot(along))
  if not from * to < 0.0 { return [] }
  if @sides.is_empty() {
    @sides = sides_among(scene, List.filled(scene.points.size, true))
  }

  arms = ways_from((edge.from, edge.to), edge.face_numbers, scene).map(first => {
    // The arm has just crossed the side between `behind` and `ahead`.
    var behind = edge.from, ahead = edge.to, way = first, arm = Arm {}, crossed = List<Int>()
    if to < 0.0 { swap(edit behind, edit ahead) }
    while arm.corners.size <= most_faces {
      is_ahead = (scene.points[way.tip].position - middle).dot(along) > 0.0
      passed = if is_ahead { replace(edit ahead, way.tip) } else { replace(edit behind, way.tip) }

      (a, b) = (scene.points[behind].position - middle, scene.points[ahead].position - middle)
      corner = a.mix(b, a.dot(along) / (a.dot(along) - b.dot(along)))
      step = (corner - arm.end()).length()
      arm.corners.push(corner)
      arm.length += step
      if scene.faces[way.face].is_thin() { arm.thin_length += step }
      if arm.length >= reach or not passes(corner) { break }

      // Joining vertices can leave a pocket, which leads back to the fork where it starts.
      crossed.push(way.face)
      var ways = @ways_between(behind, ahead, scene)
      ways.retain(next => next.tip != passed)
      if ways.size > 1 {
        ways.retain(next => not crossed.any(face => {
          scene.faces[next.face].corners.all(point => scene.faces[face].corners.has(point))
        }))
      }

      way = ways.max_by(next => (scene.points[next.tip].position - middle).length_squared())
        else break
    }

    arm
  })

  if arms.any(arm => arm.thin_length > scene.tolerance) { arms } else { [] }
}

// Returns the ways from the side between two points.
fn Walker.ways_between(self, a: Int, b: Int, scene: Scene) -> List<Way> {
  ends = (min(a, b), max(a, b))
  rest = @sides[@sides.partition_point(side => side.edge() < ends)..]
  meeting = rest[..rest.find_where(side => side.edge() != ends) else rest.size]
  ways_from(ends, meeting.map(side => side.face), scene)
}

// Says whether the surface goes back to the same side of an edge on the page, every way from it. It
// mustn't first go more than the tolerance to the other side.
pub fn Walker.turns_away(edit self, edge: Edge, scene: Scene) -> Bool {
  run = scene.points[edge.to].position - scene.points[edge.from].position
  along = run.xy().normalize() else return false
  [along, -along].any(forward => {
    // A walk along the line of sight may run off the end of a short wall.
    @turns_left(edge, forward, Vec3.of(forward, 0.0), scene)
      or (run.xy().length() > least_reach * scene.tolerance
        and @turns_left(edge, forward, run, scene))
  })
}

// The same, for the side that's left of `forward`, and a walk that's square to `along`.
fn Walker.turns_left(
  edit self,
  edge: Edge,
  forward: Vec2<F64>,
  along: Vec3<F64>,
  scene: Scene,
) -> Bool {
  turn = turn_tolerances * scene.tolerance
  arms = @arms(edge, along, 2.0 * turn / slight_angle, scene, corner => {
    -scene.tolerance <= forward.cross(corner.xy()) < turn
  })

  // Joining vertices can pleat a flat face, and that's no fold.
  ends = arms.map(arm => arm.end())
  ends.all(end => forward.cross(end.xy()) >= turn)
    and ends.any(end => not lie_together(end.normalize_or_zero(), ends[0].normalize_or_zero()))
}
