// Decides which way the faces that are seen edge on count as facing.
//
// On a surface that's finer than the tolerance, every edge counts as flat, and the turn from front
// to back is spread over a band of faces that all count as edge on. So that it still has an
// outline, each of those inherits the facing of a face that it lies flat with, and front meets back
// inside the band. A surface that really is flat has only one facing to hand on, and so gains no
// line.

import vectors { vec3 }
import ../geometry/planes { least_tilt }
import ../scene { Face, Facing, Scene }
import ./sides { Side }

// A face that's seen edge on, and lies flat with some other.
data Heir { face: Int, is_wound_alike: Bool }

// A facing for a face. It was handed on from `origin`, which isn't seen edge on.
data Offer { face: Int, facing: Facing, origin: Int }

// Why a face might take the facing that it's offered. Earlier reasons go first.
type Reason =
  // The faces are in one plane, so the outline mustn't come between them.
  | same_plane
  // It agrees with the heir's own slight tilt. That puts the outline where the surface really
  // turns, and not behind it, where it would be hidden.
  | same_tilt
  // It comes from farther away, which puts the outline along the heir's near side.
  | from_behind
  | any_other

// Returns a facing for each of the scene's faces. `sides` is from `sorted_sides`.
pub fn settle_facings(scene: Scene, sides: [Side], guides: [Int]) -> List<Facing> {
  var facings = scene.faces.map(face => face.facing)
  heirs = find_heirs(scene, sides, guides, facings)

  var offers = Reason.all.map(_ => Deque<Offer>())
  for face, _ in heirs {
    if facings[face] != 0 {
      offers[0].push_back(Offer { face, facing: facings[face], origin: face })
    }
  }

  var is_settled = List.filled(facings.size, false)
  while offers.first_where(queue => not queue.is_empty())?.pop_front() is some(offer) {
    if is_settled[offer.face] { continue }
    is_settled[offer.face] = true
    facings[offer.face] = offer.facing

    next = heirs.get(offer.face) else continue
    for heir in next {
      (giver, taker) = (scene.faces[offer.face], scene.faces[heir.face])
      inherited = if heir.is_wound_alike { offer.facing } else { -offer.facing }
      reason = reason_for(scene, giver, taker, inherited)
      turns = reason == :any_other and ends_in_wall(scene, scene.faces[offer.origin], giver, taker)
      facing = if turns { -inherited } else { inherited }
      offers[Int(reason)].push_back(Offer { face: heir.face, facing, origin: offer.origin })
    }
  }

  facings
}

// Says whether a curve that runs from `origin` ends at a face that's exactly edge on. If such a
// wall carried the facing on, the outline would be at its far side, and hidden by the curve.
fn ends_in_wall(scene: Scene, origin: Face, giver: Face, heir: Face) -> Bool {
  normal = heir.plane.normal
  if normal.z.abs() > least_tilt or giver.plane.normal.z.abs() <= least_tilt { return false }
  level = vec3(-normal.y, normal.x, 0.0)
  not scene.plane_along(heir, level).may_be_parallel(scene.plane_along(origin, level))
}

fn reason_for(scene: Scene, giver: Face, heir: Face, inherited: Facing) -> Reason {
  if heir.plane.is_parallel(giver.plane) { return :same_plane }
  if heir.plane.normal.z * F64(inherited) > least_tilt { return :same_tilt }
  if nearness(scene, giver) < nearness(scene, heir) { :from_behind } else { :any_other }
}

fn nearness(scene: Scene, face: Face) -> F64 {
  [a, b, c] = scene.positions(face.corners)
  a.z + b.z + c.z
}

fn find_heirs(
  scene: Scene,
  sides: [Side],
  guides: [Int],
  facings: [Facing],
) -> Map<Int, List<Heir>> {
  var heirs = Map<Int, List<Heir>>()
  for meeting in sides.chunks_by(side => side.edge()) {
    for side in meeting {
      if facings[side.face] != 0 { continue }
      for other in meeting {
        is_wound_alike = side.is_forward != other.is_forward
        if may_inherit(scene, guides, side.face, other.face, is_wound_alike) {
          heirs.get_or_insert(other.face, []).push(Heir { face: side.face, is_wound_alike })
        }
      }
    }
  }

  heirs
}

// This goes by each face's whole wobble, and not just that along the edge. Otherwise a narrow face
// could be cut off from the side that it's tilted toward, and leave a gap in the outline.
fn may_inherit(scene: Scene, guides: [Int], heir: Int, giver: Int, is_wound_alike: Bool) -> Bool {
  (a, b) = (scene.faces[heir].plane, scene.faces[giver].plane)
  (guide_a, guide_b) = (scene.faces[guides[heir]].plane, scene.faces[guides[giver]].plane)
  (a.normal.dot(b.normal) > 0.0) == is_wound_alike
    and a.may_be_parallel(b)
    and (a.sine_to(b) <= guide_a.wobble + guide_b.wobble or guide_a.may_be_parallel(guide_b))
}
