import random
import vectors { vec3 }
import ../mesh { Mesh }
import ../picking/edges { Picked, pick_edges }
import ../view { View }
import ./tree { Layout }

// Tries every face, without the tree and without stopping early.
fn plain_stretches(scene: Scene, edge: Edge) -> List<Stretch> {
  sight = sight_of(scene, edge)
  shadows =
    scene.faces.filter_map(face => sight.shadow(scene.positions(face.corners), face.plane.normal))
  divide(shadows, sight.slack())
}

// The triangles pierce each other freely, and a coarse tolerance makes many of them nearly touch.
test "each layout of the tree finds all that a look at every face does" (seed: u64) {
  var rng = random.new(seed), mesh = Mesh { vertices: [], triangles: [] }
  for triangle in 0..60 {
    center = vec3(rng.float(), rng.float(), rng.float())
    size = rng.float()
    for _ in 0..3 {
      mesh.vertices.push(center + vec3(rng.float(), rng.float(), rng.float()) * size)
    }

    mesh.triangles.push([3 * triangle, 3 * triangle + 1, 3 * triangle + 2])
  }

  scene = Scene([mesh], View(vec3(0.0, 0.0, -1.0)), each(0.0, 0.02))
  Picked { edges, surfaces, .. } = pick_edges(scene, [mesh], 0.5)
  occluders = Occluders(scene, surfaces, each(Layout.all))
  for edge in edges {
    expect stretches_of(edge, occluders) == plain_stretches(scene, edge)
  }
}
