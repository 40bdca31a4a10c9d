import math { tau }
import random { Rng }
import vectors { Vec3, vec3 }
import ../bench/shapes { rods, washers }
import ../demo/solids { moved, torus }
import ./edges { drawn_edges }
import ./hiding { stretches_of }
import ./mesh { Mesh }
import ./view { View }

// Looks down, or off that by `tilt`, with any way up.
fn tilted(tilt: F64, edit rng: Rng) -> View {
  (bearing, turn) = (tau * rng.float(), tau * rng.float())
  View(vec3(tilt * bearing.cos(), tilt * bearing.sin(), -1.0), vec3(turn.cos(), turn.sin(), 0.0))
}

// The tilts go down to where the layers of the stack are apart only by rounding.
test "both layouts give each edge the very same stretches" (seed: u64) {
  set_time_limit(120s)
  var rng = random.new(seed)
  above = moved(rods(5)[0], point => point + vec3(rng.float(), -2.0, 2.0))
  meshes = washers(1 + rng.below(6)) + [above, moved(torus(1.0, 0.2, 8), point => point - 0.5)]
  tilt = [0.0, 1.0, 0.1.pow(14.0 * rng.float())][min(rng.below(5), 2)]
  scene = Scene(meshes, tilted(tilt, edit rng), [0.0, 0.001][rng.below(2)])
  (edges, surfaces, _) = drawn_edges(scene, meshes, 0.5)
  (by_place, in_columns) = (Tree(scene, :by_place), Tree(scene, :in_columns))
  for edge in edges {
    expect stretches_of(scene, in_columns, surfaces, edge)
      == stretches_of(scene, by_place, surfaces, edge)
  }
}

fn leaves_for_each_edge(meshes: [Mesh], view: View) -> Int {
  scene = Scene(meshes, view, 0.0)
  (edges, surfaces, _) = drawn_edges(scene, meshes, 0.5)
  faces = Tree(scene, :in_columns)
  edges.sum(edge => leaves_tried(edge, scene, faces, surfaces)) / edges.size
}

test "in columns, eight times as many parts add little to the work for an edge" {
  set_time_limit(120s)
  var rng = random.new(1)
  (is_stack, tilt) = each((false, 0.0), (false, 1.0), (true, 0.001), (true, 0.00000004))
  view = tilted(tilt, edit rng)
  [few, many] = [12, 96].map(count => {
    leaves_for_each_edge(if is_stack { washers(count) } else { rods(count) }, view)
  }) else panic("there are two scenes")

  expect many <= 2 * few
}
