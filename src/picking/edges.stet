// Finds the edges of a scene that are to be drawn.

part proofs/edges

import graph { UnionFind }
import vectors { Vec3 }
import ../mesh { Mesh }
import ../scene { Scene, in_one_mesh, slight_angle }
import ./facings { settle_facings }
import ./guides { find_guides }
import ./kinds { Kind, Wing, bend_by, classify, is_flat }
import ./patches { find_patch_edges, parts_patches }
import ./sides { Side, are_all_sides, are_sorted, is_fold, is_meeting, sorted_sides, were_flat }
import ./surfaces { Surfaces }

// `from` and `to` index the scene's points, and `face_numbers` the faces that meet along the edge.
pub data Edge {
  from: Int,
  to: Int,
  kind: Kind,
  face_numbers: List<Int>,

  // It may be only a wrinkle in a fine curve.
  is_guess: Bool = false,
}

// The edge lists every face that has it as a side, apart from slivers. It lists no others, unless a
// sliver has split a longer side.
pub spec fn knows_its_faces(edge: Edge, scene: Scene) -> Bool {
  (every number, face in scene.faces {
    if face.has_side((edge.from, edge.to)) and not face.is_sliver() {
      edge.face_numbers.has(number)
    }
  })
    and (scene.has_slivers() or every number in edge.face_numbers {
      0 <= number < scene.faces.size and scene.faces[number].has_side((edge.from, edge.to))
    })
}

pub spec fn is_in_one_mesh(edge: Edge, scene: Scene) -> Bool {
  in_one_mesh(scene.points, edge.from, edge.to) and edge.from <= edge.to
}

// Each edge is within one mesh, and no two have the same ends.
pub spec fn are_distinct(edges: [Edge], scene: Scene) -> Bool {
  every i, edge in edges {
    is_in_one_mesh(edge, scene)
      and every earlier in edges[..i] { (earlier.from, earlier.to) < (edge.from, edge.to) }
  }
}

// Returns the edge where some sides meet, or none if there's nothing of it to draw.
pub fn Edge.along(meeting: [Side], kind: Kind, scene: Scene) -> Edge? {
  proved require is_meeting(meeting, scene)
  claim if result is some(edge) { is_in_one_mesh(edge, scene) and knows_its_faces(edge, scene) }
  claim if result is some(edge) {
    edge.kind == kind
      and (edge.from, edge.to) == meeting[0].edge()
      and every side in meeting { edge.face_numbers.has(side.face) }
  }

  (from, to) = meeting[0].edge()
  face_numbers = meeting.map(side => side.face)
  if scene.cut is some(cut) and not cut.spares(from, to, face_numbers, scene) { return none }

  (start, end) = scene.kept_ends(from, to)
  if is_seen_end_on(scene, end - start) { none } else { Edge { from, to, kind, face_numbers } }
}

// Such an edge is only a point on the page, so there's no stroke to draw. An edge that's just short
// is drawn, since many of those can add up to a line.
pub fn is_seen_end_on(scene: Scene, run: Vec3<F64>) -> Bool {
  run.xy().length() <= (slight_angle * run.length()).clamp(scene.rounding, scene.tolerance)
}

pub data Picked {
  // The borders, silhouettes and creases, and the surfaces between them.
  edges: List<Edge>,
  surfaces: Surfaces,

  // The edges where patches meet. Some of them are in `edges` too.
  patch_edges: List<Edge>,
}

// The scene is of `meshes`, and `crease_angle` is in radians.
pub fn pick_edges(scene: Scene, meshes: [Mesh], crease_angle: F64) -> Picked {
  claim are_distinct(result.edges, scene)
  claim every edge in result.edges { knows_its_faces(edge, scene) }
  claim every edge in result.edges { edge.kind != :patch_line }
  claim every edge in result.patch_edges {
    is_in_one_mesh(edge, scene)
      and knows_its_faces(edge, scene)
      and parts_patches(edge, scene, meshes)
  }

  sides = sorted_sides(scene)
  guides = find_guides(scene, sides)
  facings = settle_facings(scene, sides, guides)

  var edges = List<Edge>(), wings = List<Wing>(), joined = UnionFind()
  proof chunks_are_meetings(sides, scene)
  meetings = sides.chunks_by(side => side.edge())
  for at, meeting in meetings {
    invariant every edge in edges {
      every later in meetings[at..] { (edge.from, edge.to) < later[0].edge() }
    }

    wings.clear()
    for side in meeting { wings.push(side.wing(scene, guides, facings)) }
    var line = classify(wings, crease_angle)
    if line is not none and were_flat(meeting, scene) { line = none }
    if line is none or is_flat(wings) {
      for side in meeting[1..] { _ = joined.union(meeting[0].face, side.face) }
    }

    kind = line else continue
    var edge = Edge.along(meeting, kind, scene) else continue
    edge.is_guess = kind != :crease and is_doubtful_turn(meeting, wings, scene, crease_angle)
    edges.push(edge)
  }

  Picked {
    edges,
    surfaces: Surfaces(scene, joined),
    patch_edges: find_patch_edges(scene, meshes, sides, guides, facings),
  }
}

// Sorts the edges by their ends, and keeps one for each pair of those.
fn in_order(take edges: List<Edge>) -> List<Edge> {
  claim every i, edge in result {
    every earlier in result[..i] { (earlier.from, earlier.to) < (edge.from, edge.to) }
  }

  claim every edge in result { (old edges).has(edge) }
  claim every edge in old edges { has_ends(result, edge.from, edge.to) }

  edges.sort_by(edge => (edge.from, edge.to))
  edges.dedup_by(edge => (edge.from, edge.to))
  edges
}

// Says whether one of some edges, which are in order, has the same ends.
pub fn Edge.is_among(self, edges: [Edge]) -> Bool {
  at = edges.partition_point(other => (other.from, other.to) < (@from, @to))
  edges.get(at) is some(other) and other.from == @from and other.to == @to
}

// Adds each of the others that isn't already drawn as something else.
pub fn with_others(take edges: List<Edge>, take others: List<Edge>, scene: Scene) -> List<Edge> {
  proved require are_distinct(edges, scene)
  proved require every edge in others { is_in_one_mesh(edge, scene) }
  claim are_distinct(result, scene)

  // Every edge stays just as it was, each of the others gets a line, and nothing else does.
  claim every edge in old edges { result.has(edge) }
  claim every edge in old others { has_ends(result, edge.from, edge.to) }
  claim every edge in result { (old edges).has(edge) or (old others).has(edge) }

  if others.is_empty() { return edges }

  drawn = Set.of(edges.map(edge => (edge.from, edge.to)))
  others.retain(edge => not drawn.has((edge.from, edge.to)))
  edges.append(others)
  in_order(edges)
}

pub spec fn has_ends(edges: [Edge], from: Int, to: Int) -> Bool {
  any edge in edges { edge.from == from and edge.to == to }
}

// Says whether two faces that bend too little for a crease may only seem to turn away. That happens
// if they count as flat, or if a thin one is narrow on the page or is joined across slivers.
fn is_doubtful_turn(meeting: [Side], wings: [Wing], scene: Scene, crease_angle: F64) -> Bool {
  [side, other] = meeting else return false
  faces = [scene.faces[side.face], scene.faces[other.face]]
  if faces.all(face => face.corners.has(side.low) and face.corners.has(side.high)) {
    is_narrow = faces.any(face => face.is_thin() and face.facing == 0)
    return not is_fold(meeting, scene)
      and (is_flat(wings) or (is_narrow and not bend_by(wings[0], wings[1], crease_angle)))
  }

  // A part of a split side can run backward along its face, so the wings can't measure the bend.
  faces.any(face => face.is_thin())
    and faces[0].plane.normal.dot(faces[1].plane.normal).abs() > crease_angle.cos()
}
