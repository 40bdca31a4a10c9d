// Finds what hides each edge.

import ./edges { Edge }
import ./scene { Scene }
import ./sight { Sight }
import ./stretches { Place, Shadow, Stretch, divide, whole }
import ./tree { Tree }

// Returns the edge's visible and hidden stretches, in order. `faces` is the scene's tree.
pub fn stretches_of(scene: Scene, faces: Tree, edge: Edge) -> List<Stretch> {
  sight = sight_of(scene, edge)

  // All of the edge before `open_from` and after `open_to` is known to be hidden. Once they meet,
  // the search stops, which saves looking through every layer in front of a deep edge.
  var shadows = List<Shadow>(), open_from: Place = 0, open_to: Place = whole
  faces.search(
    bounds => sight.may_pass_behind(bounds),
    screen => {
      if not edge.faces.has(screen.face)
          and sight.shadow(screen.corners, screen.normal) is some(shadow) {
        shadows.push(shadow)
        if shadow.from <= open_from { open_from = max(open_from, shadow.to) }
        if shadow.to >= open_to { open_to = min(open_to, shadow.from) }
      }

      open_from < open_to
    },
  )

  divide(shadows, sight.slack())
}

fn sight_of(scene: Scene, edge: Edge) -> Sight {
  (start, end) = (scene.points[edge.from].position, scene.points[edge.to].position)
  Sight(start, end, scene.rounding, scene.tolerance)
}
