// Finds where the faces that a section keeps were parted from what it removes.

import vectors { Vec3 }
import ../geometry/chains { Piece, chains }
import ../geometry/contours { Contour, Contours }
import ../hiding/sight { Sight }
import ../picking/sides { Side }
import ../scene { Scene }
import ./blade { Blade, Corner }
import ./fates { Fate }

// A straight line in the plane, such as a piece of the cut outline. Its faces are the one that it
// crosses, or all of those that meet along it.
pub data CutSegment { mesh: Int, ends: (Corner, Corner), face_numbers: List<Int> }

pub fn CutSegment.along(meeting: [Side], scene: Scene) -> CutSegment {
  (low, high) = meeting[0].edge()
  face_numbers = meeting.map(side => side.face)
  CutSegment { mesh: scene.points[low].mesh, ends: (Corner.at(low), Corner.at(high)), face_numbers }
}

// Returns the line across each trimmed face.
pub fn segments_across(scene: Scene, blade: Blade, fates: [Fate]) -> List<CutSegment> {
  var segments = List<CutSegment>()
  for number, face in scene.faces {
    if fates[number] != :trimmed { continue }
    on_plane = blade.trim(face.corners).filter(it => it.from != it.to or blade.holds([it.from]))
    [start, end] = on_plane else panic("a plane goes into a triangle once, and out once")
    segments.push(CutSegment {
      mesh: scene.mesh_of(face),
      ends: (start, end),
      face_numbers: [number],
    })
  }

  segments
}

// Returns a line along each edge that passes a test. The sides of each edge are next to each other.
pub fn segments_along(
  sides: [Side],
  scene: Scene,
  passes: fn(CutSegment) -> Bool,
) -> List<CutSegment> {
  sides.chunks_by(side => side.edge()).filter_map(meeting => {
    segment = CutSegment.along(meeting, scene)
    if passes(segment) { segment } else { none }
  })
}

// Returns one of the caller's triangles that the segment lies on. Beside a sliver, it may be only
// part of a side of each.
pub fn CutSegment.triangle(self, scene: Scene) -> Int {
  ends = [@ends.0.from, @ends.1.from]
  at = @face_numbers.find_where(face => ends.all(end => scene.faces[face].corners.has(end))) else 0
  scene.faces[@face_numbers[at]].triangle
}

// Strings each owner's segments together. If an even number of them meet at each corner, every
// contour is closed.
pub fn contours_of(
  segments: [CutSegment],
  owner_of: fn(CutSegment) -> Int,
  position_of: fn(Corner) -> Vec3<F64>,
) -> Contours {
  // The segments at a corner are paired off as they come, so there's never a fork.
  var joints = List<Int>(), unpaired = Map<(Int, Corner), Int>()
  for corner in segments.flat_map(segment => [
    (owner_of(segment), segment.ends.0),
    (owner_of(segment), segment.ends.1),
  ]) {
    joint = unpaired.swap_remove(corner) else joints.size
    if joint == joints.size { unpaired[corner] = joint }
    joints.push(joint)
  }

  pieces =
    List.filled_by(segments.size, at => Piece { start: joints[2 * at], end: joints[2 * at + 1] })
  Contours(chains(pieces).map(chain => {
    var points = List<Vec3<F64>>()
    for step in chain {
      (a, b) = segments[step.piece].ends
      (start, end) = if step.is_reversed { (b, a) } else { (a, b) }
      if points.is_empty() { points.push(position_of(start)) }
      points.push(position_of(end))
    }

    Contour { owner: owner_of(segments[chain[0].piece]), points }
  }))
}

// Returns each mesh's contours as they lie in the plane.
pub fn flat_contours(segments: [CutSegment], scene: Scene, blade: Blade) -> Contours {
  contours_of(segments, segment => segment.mesh, corner => blade.flatten(corner.position(scene)))
}

// Returns the segment as it lies in the plane, where a point that's within `reach` of its line
// counts as on it. Returns none if it's no longer than that.
pub fn CutSegment.flat_sight(self, reach: F64, scene: Scene, blade: Blade) -> Sight? {
  (start, end) = (blade.flatten(@ends.0.position(scene)), blade.flatten(@ends.1.position(scene)))
  if (end - start).length() <= reach { none } else { Sight(start, end, reach, reach) }
}
