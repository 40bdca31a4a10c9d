// Finds what hides each edge.

import ./edges { Edge }
import ./scene { Scene }
import ./sight { Sight }
import ./stretches { Shadow, Stretch, divide }

// Returns the edge's visible and hidden stretches, in order.
pub fn stretches_of(scene: Scene, edge: Edge) -> List<Stretch> {
  sight = Sight(scene.points[edge.from].position, scene.points[edge.to].position, scene.tolerance)
  var shadows = List<Shadow>()
  for number, face in scene.faces {
    if face.is_edge_on() or edge.faces.has(number) { continue }
    if sight.shadow(scene.positions(face.corners), face.normal) is some(shadow) {
      shadows.push(shadow)
    }
  }

  divide(shadows, sight.slack())
}
