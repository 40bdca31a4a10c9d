// Finds the edges where two of a mesh's patches meet.
//
// They're kept apart from the other edges until those are final. So a patch line can't part a
// surface, stand for an outline or take the place of another line.

import ../mesh { Mesh }
import ../polylines { Polyline }
import ../scene { Facing, Scene }
import ./edges { Edge, chunks_are_meetings, has_ends, is_in_one_mesh, knows_its_faces }
import ./kinds { count_as_flat, find_bend }
import ./sides { Side, are_all_sides, carried_straight_on }

// The number that the caller gave to the triangle of one of a mesh's faces.
spec fn patch_of(face: Int, mesh: Int, scene: Scene, meshes: [Mesh]) -> Int? {
  (try meshes.get(mesh)).patches.get((try scene.faces.get(face)).triangle)
}

// Two faces that the edge lists are in different patches.
pub spec fn parts_patches(edge: Edge, scene: Scene, meshes: [Mesh]) -> Bool {
  scene.points.get(edge.from) is some(point) and any a in edge.face_numbers {
    any b in edge.face_numbers {
      patch_of(a, point.mesh, scene, meshes) is some(first)
        and patch_of(b, point.mesh, scene, meshes) is some(second)
        and first != second
    }
  }
}

// Each segment of a patch line is on an edge whose own faces are in two patches.
pub spec fn run_between_patches(lines: [Polyline], scene: Scene, meshes: [Mesh]) -> Bool {
  every line in lines {
    every source in line.sources {
      line.kind != :patch_line or any edge: Edge {
        source.names(edge, scene)
          and knows_its_faces(edge, scene)
          and parts_patches(edge, scene, meshes)
      }
    }
  }
}

spec fn is_flat_diagonal(meeting: [Side], scene: Scene, guides: [Int], facings: [Facing]) -> Bool {
  opaque
  count_as_flat(meeting.map(side => side.wing(scene, guides, facings)))
}

// Returns them all as patch lines, including those that are also creases or silhouettes. `sides` is
// from `sorted_sides`, and `guides` and `facings` have one for each of the scene's faces.
pub fn find_patch_edges(
  scene: Scene,
  meshes: [Mesh],
  sides: [Side],
  guides: [Int],
  facings: [Facing],
) -> List<Edge> {
  proved require are_all_sides(sides, scene)
  claim every edge in result { is_in_one_mesh(edge, scene) and knows_its_faces(edge, scene) }
  claim every edge in result {
    edge.kind == :patch_line and parts_patches(edge, scene, meshes)
  }

  // A flat diagonal is never drawn, whatever its patches.
  claim every meeting in sides.chunks_by(side => side.edge()) {
    if is_flat_diagonal(meeting, scene, guides, facings) {
      not has_ends(result, meeting[0].low, meeting[0].high)
    }
  }

  var edges = List<Edge>()
  if meshes.all(mesh => mesh.patches.is_empty()) { return edges }

  proof chunks_are_meetings(sides, scene)
  meetings = sides.chunks_by(side => side.edge())
  for meeting in meetings {
    invariant every other in meetings {
      if is_flat_diagonal(other, scene, guides, facings) {
        not has_ends(edges, other[0].low, other[0].high)
      }
    }

    invariant every edge in edges { is_in_one_mesh(edge, scene) }
    invariant every edge in edges { knows_its_faces(edge, scene) }
    invariant every edge in edges {
      edge.kind == :patch_line and parts_patches(edge, scene, meshes)
    }

    patches = meshes[scene.points[meeting[0].low].mesh].patches
    if patches.is_empty() { continue }

    patch = patches[scene.faces[meeting[0].face].triangle]
    if meeting.all(side => patches[scene.faces[side.face].triangle] == patch) { continue }
    other = side_across(meeting, scene, guides, facings) else continue
    if patches[scene.faces[other.face].triangle] == patch { continue }

    // Joining their corners to others may have bent faces that were flat.
    if meeting[1..].any(side => carried_straight_on(meeting[0], side, scene)) { continue }

    edge = Edge.along(meeting, :patch_line, scene) else continue
    prove edge.face_numbers.has(meeting[0].face) and edge.face_numbers.has(other.face)
    prove parts_patches(edge, scene, meshes)
    edges.push(edge)
  }

  edges
}

// Returns the first side whose face doesn't lie on top of the first side's, unless they lie flat. A
// meeting is in the order of the caller's triangles, so those two give the patches.
fn side_across(meeting: [Side], scene: Scene, guides: [Int], facings: [Facing]) -> Side? {
  claim if result is some(side) { meeting.has(side) }
  claim if is_flat_diagonal(meeting, scene, guides, facings) { result is none }

  meeting[try find_bend(meeting.map(side => side.wing(scene, guides, facings)))]
}
