// Finds a wider face to stand for the plane of each thin one.
//
// A triangle that's only a few tolerances wide lies flat with almost anything. Beside a crease it
// would lie flat with the faces on both sides, and so the crease would vanish. So thin faces are
// gathered into flat groups with their neighbors, and each is guided by the widest in its group.

import graph { UnionFind }
import ../scene { Scene }
import ./sides { Side }

// Two faces that share an edge and may lie flat, with the sine of their bend in millionths.
data Seam { faces: (Int, Int), bend: Int }

// Returns the number of each face's guide, which for most is the face itself. `sides` is from
// `sorted_sides`.
pub fn find_guides(scene: Scene, sides: [Side]) -> List<Int> {
  // A face is only ever guided by one that it could be parallel to.
  claim result.size == scene.faces.size
  claim every number, guide in result {
    guide == number
      or (0 <= guide < scene.faces.size
        and scene.faces[guide].plane.may_be_parallel(scene.faces[number].plane))
  }

  var guides = List.filled_by(scene.faces.size, face => face)
  if not scene.faces.any(face => face.is_thin()) { return guides }

  // The flattest seams close first, so a thin face goes with the side that it fits best.
  var seams = flat_seams(scene, sides), groups = UnionFind(), widest = copy guides
  seams.sort_by_int(seam => seam.bend)
  for seam in seams {
    (a, b) = (widest[groups.find(seam.faces.0)], widest[groups.find(seam.faces.1)])
    (first, second) = (scene.faces[a].plane, scene.faces[b].plane)
    if first.may_be_parallel(second) and groups.union(a, b) {
      widest[groups.find(a)] = if first.wobble <= second.wobble { a } else { b }
    }
  }

  // On a fine curve a group can spread too far to be flat, and its faces are all about as wide.
  for number, face in scene.faces {
    guide = widest[groups.find(number)]
    plane = scene.faces[guide].plane
    is_much_wider = 2.0 * plane.wobble <= face.plane.wobble
    if face.is_thin() and is_much_wider and plane.may_be_parallel(face.plane) {
      guides[number] = guide
    }
  }

  guides
}

// Returns the seams that a thin face is on.
fn flat_seams(scene: Scene, sides: [Side]) -> List<Seam> {
  var seams = List<Seam>()
  for meeting in sides.chunks_by(side => side.edge()) {
    for at, side in meeting {
      for other in meeting[..at] {
        if not scene.faces[side.face].is_thin() and not scene.faces[other.face].is_thin() {
          continue
        }

        (a, b) = (side.plane(scene), other.plane(scene))
        if a.normal.dot(b.normal) <= 0.0 and a.may_be_parallel(b) {
          // A part of a split side can point out of its face, and show little of the bend.
          sine = scene.faces[side.face].plane.sine_to(scene.faces[other.face].plane)
          seams.push(Seam { faces: (side.face, other.face), bend: (sine * 1e6).to_int_clamped() })
        }
      }
    }
  }

  seams
}
