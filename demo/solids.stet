// Simple solids, for the demo and the tests.

import hiddenline { Mesh }
import vectors { Vec3, vec3 }

// Bits 0, 1 and 2 of a vertex's index say whether its x, y and z are the high ones.
pub fn box(low: Vec3<F64>, high: Vec3<F64>) -> Mesh {
  var mesh = Mesh { vertices: [], triangles: [] }
  for z in [low.z, high.z] {
    for y in [low.y, high.y] {
      for x in [low.x, high.x] { mesh.vertices.push(vec3(x, y, z)) }
    }
  }

  sides = [[0, 2, 3, 1], [4, 5, 7, 6], [0, 1, 5, 4], [2, 6, 7, 3], [0, 4, 6, 2], [1, 3, 7, 5]]
  for [a, b, c, d] in sides { mesh.triangles.extend([[a, b, c], [a, c, d]]) }
  mesh
}

pub fn moved(mesh: Mesh, move: fn(Vec3<F64>) -> Vec3<F64>) -> Mesh {
  Mesh { vertices: mesh.vertices.map(move), triangles: mesh.triangles }
}
