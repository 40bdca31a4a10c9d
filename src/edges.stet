// Finds the edges of a scene that are to be drawn.

import ./facings { settle_facings }
import ./guides { find_guides }
import ./kinds { Kind, Wing, classify }
import ./scene { Scene }
import ./sides { sorted_sides }

// `from` and `to` index the scene's points, and `faces` are the ones that meet along the edge.
pub data Edge { from: Int, to: Int, kind: Kind, faces: List<Int> }

// `crease_angle` is in radians.
pub fn drawn_edges(scene: Scene, crease_angle: F64) -> List<Edge> {
  sides = sorted_sides(scene)
  guides = find_guides(scene, sides)
  facings = settle_facings(scene, sides, guides)

  var edges = List<Edge>(), wings = List<Wing>()
  for meeting in sides.chunks_by(side => side.edge()) {
    wings.clear()
    for side in meeting { wings.push(side.wing(scene, guides, facings)) }
    kind = classify(wings, crease_angle) else continue
    (from, to) = meeting[0].edge()
    if is_seen_end_on(scene, from, to) { continue }
    edges.push(Edge { from, to, kind, faces: meeting.map(side => side.face) })
  }

  edges
}

// Such an edge is only a point on the page, so there's no stroke to draw.
fn is_seen_end_on(scene: Scene, from: Int, to: Int) -> Bool {
  (scene.points[to].position - scene.points[from].position).xy().length() <= scene.tolerance
}
