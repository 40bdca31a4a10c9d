// Finds what hides each edge.

import ./edges { Edge }
import ./scene { Scene }
import ./sight { Sight }
import ./stretches { Place, Shadow, Stretch, divide, times_covered, whole }
import ./tree { Screen, Tree }

// Some face other than the edge's own casts this shadow.
spec fn is_cast_by_other(shadow: Shadow, sight: Sight, screens: [Screen], edge: Edge) -> Bool {
  any screen in screens {
    not edge.faces.has(screen.face) and sight.shadow(screen.corners, screen.normal) == shadow
  }
}

// Some face other than the edge's own covers this place on it, or one that's within the slack.
spec fn is_behind_other(place: Int, sight: Sight, screens: [Screen], edge: Edge) -> Bool {
  any screen in screens {
    not edge.faces.has(screen.face)
      and sight.shadow(screen.corners, screen.normal) is some(shadow)
      and shadow.from - sight.slack() <= place < shadow.to + sight.slack()
  }
}

// Returns the edge's visible and hidden stretches, in order. `faces` is the scene's tree.
pub fn stretches_of(scene: Scene, faces: Tree, edge: Edge) -> List<Stretch> {
  claim every place in 0..whole { times_covered(result, place) == 1 }

  // An edge is hidden only by faces other than its own.
  claim every stretch in result {
    if stretch.visibility == :hidden {
      every place in stretch.from..stretch.to {
        is_behind_other(place, sight_of(scene, edge), faces.screens, edge)
      }
    }
  }

  // An edge with nothing around it but its own faces is visible from end to end.
  claim if faces.screens.all(screen => edge.faces.has(screen.face)) {
    every stretch in result { stretch.visibility == :visible }
  }

  sight = sight_of(scene, edge)
  divide(shadows_on(edge, sight, faces), sight.slack())
}

// Returns enough of the shadows on an edge to cover all that's hidden of it.
fn shadows_on(edge: Edge, sight: Sight, faces: Tree) -> List<Shadow> {
  claim every shadow in result { is_cast_by_other(shadow, sight, faces.screens, edge) }

  // All of the edge before `open_from` and after `open_to` is known to be hidden. Once they meet,
  // the search stops, which saves looking through every layer in front of a deep edge.
  var shadows = List<Shadow>(), open_from: Place = 0, open_to: Place = whole
  faces.search(
    bounds => sight.may_pass_behind(bounds),
    screen => {
      invariant every shadow in shadows { is_cast_by_other(shadow, sight, faces.screens, edge) }

      if not edge.faces.has(screen.face)
          and sight.shadow(screen.corners, screen.normal) is some(shadow) {
        shadows.push(shadow)
        if shadow.from <= open_from { open_from = max(open_from, shadow.to) }
        if shadow.to >= open_to { open_to = min(open_to, shadow.from) }
      }

      open_from < open_to
    },
  )

  shadows
}

fn sight_of(scene: Scene, edge: Edge) -> Sight {
  (start, end) = (scene.points[edge.from].position, scene.points[edge.to].position)
  Sight(start, end, scene.rounding, scene.tolerance)
}
