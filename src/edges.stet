// Finds the edges of a scene that are to be drawn.

import ./kinds { Kind, Wing, classify }
import ./scene { Scene }
import ./slivers { Splits }

// `from` and `to` index the scene's points, and `faces` are the ones that meet along the edge.
pub data Edge { from: Int, to: Int, kind: Kind, faces: List<Int> }

// One side of one face, between the points `low` and `high`. It's forward if the face's winding
// runs from low to high.
data Side { low: Int, high: Int, face: Int, is_forward: Bool }

fn Side.new(from: Int, to: Int, face: Int) -> Side {
  Side { low: min(from, to), high: max(from, to), face, is_forward: from < to }
}

// `crease_angle` is in radians.
pub fn drawn_edges(scene: Scene, crease_angle: F64) -> List<Edge> {
  var sides = all_sides(scene)
  sides.sort_by_int(side => side.low * scene.points.size + side.high)

  var edges = List<Edge>(), wings = List<Wing>()
  for meeting in sides.chunks_by(side => (side.low, side.high)) {
    wings.clear()
    for side in meeting { wings.push(wing_of(scene, side)) }
    kind = classify(wings, crease_angle) else continue
    (from, to) = (meeting[0].low, meeting[0].high)
    if is_seen_end_on(scene, from, to) { continue }
    edges.push(Edge { from, to, kind, faces: meeting.map(side => side.face) })
  }

  edges
}

fn all_sides(scene: Scene) -> List<Side> {
  splits = Splits(scene)
  var sides = List<Side>()
  for number, face in scene.faces {
    if face.is_sliver() { continue }
    [a, b, c] = face.corners
    for (from, to) in [(a, b), (b, c), (c, a)] {
      splits.each_part(from, to, (start, end) => sides.push(Side(start, end, number)))
    }
  }

  sides
}

fn wing_of(scene: Scene, side: Side) -> Wing {
  face = scene.faces[side.face]
  Wing { normal: if side.is_forward { face.normal } else { -face.normal }, wobble: face.wobble }
}

// Such an edge is only a point on the page, so there's no stroke to draw.
fn is_seen_end_on(scene: Scene, from: Int, to: Int) -> Bool {
  (scene.points[to].position - scene.points[from].position).xy().length() <= scene.tolerance
}
