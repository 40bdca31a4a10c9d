// Picks the layout of tree that suits a drawing, by trying a few of its edges.
//
// The layouts give the same lines. The one by place is quicker for most scenes, but takes quadratic
// time for some.

import ../picking/edges { Edge }
import ../picking/surfaces { Surfaces }
import ../scene { Scene }
import ./hiding { sight_of }
import ./occluders { Occluders }
import ./shade { shade_on }

const edges_per_sample = 64

// A tree in columns takes about as long to build, and to search, as it does to try this many
// leaves.
const leaves_per_screen = 4
const leaves_per_edge = 200

// Steps of this share of a list never fall in with a pattern that repeats along it.
const golden_share = 0.6180339887498949

pub fn occluders_for(edges: [Edge], scene: Scene, surfaces: Surfaces) -> Occluders {
  from scene, surfaces
  claim identical(result.scene, scene)

  samples = List.filled_by(edges.size / edges_per_sample, step => {
    (F64(step + 1) * golden_share % 1.0 * F64(edges.size)).to_int() else panic("it's an index")
  })

  by_place = Occluders(scene, surfaces, :by_place)
  budget = (leaves_per_screen * by_place.tree.screens.size + leaves_per_edge * edges.size)
    / edges_per_sample
  done = count_done(samples, budget, edges, by_place)
  if done == samples.size { return by_place }

  in_columns = Occluders(scene, surfaces, :in_columns)
  is_quicker = count_done(samples, budget, edges, in_columns) > done
  if is_quicker { in_columns } else { by_place }
}

// How many of the sampled edges can be worked out without trying more than `budget` leaves.
fn count_done(samples: [Int], budget: Int, edges: [Edge], occluders: Occluders) -> Int {
  var tried = 0
  for done, at in samples {
    tried += leaves_tried(edges[at], occluders)
    if tried > budget { return done }
  }

  samples.size
}

// Measures the work of finding what hides an edge.
fn leaves_tried(edge: Edge, occluders: Occluders) -> Int {
  var count = 0
  _ = shade_on(edge.face_numbers, sight_of(occluders.scene, edge), occluders, () => { count += 1 })
  count
}
