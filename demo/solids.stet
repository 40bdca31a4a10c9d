// Simple solids, for the demo and the tests.

import hiddenline { Mesh }
import math { pi, tau }
import vectors { Vec3, vec3 }

// Bits 0, 1 and 2 of a vertex's index say whether its x, y and z are the high ones.
pub fn box(low: Vec3<F64>, high: Vec3<F64>) -> Mesh {
  var mesh = Mesh { vertices: [], triangles: [] }
  for z in [low.z, high.z] {
    for y in [low.y, high.y] {
      for x in [low.x, high.x] { mesh.vertices.push(vec3(x, y, z)) }
    }
  }

  sides = [[0, 2, 3, 1], [4, 5, 7, 6], [0, 1, 5, 4], [2, 6, 7, 3], [0, 4, 6, 2], [1, 3, 7, 5]]
  for [a, b, c, d] in sides { mesh.triangles.extend([[a, b, c], [a, c, d]]) }
  mesh
}

pub fn moved(mesh: Mesh, move: fn(Vec3<F64>) -> Vec3<F64>) -> Mesh {
  Mesh { ..mesh, vertices: mesh.vertices.map(move) }
}

// Turns a profile of (radius, height) pairs around the z axis. Repeat the first pair at the end to
// close it. The vertices that this leaves in one place, at the seam and on the axis, are joined by
// `draw`. `patches` may give a patch number for the band between each pair and the next.
pub fn lathe(profile: [(F64, F64)], segments: Int, patches: [Int] = []) -> Mesh {
  var mesh = Mesh { vertices: [], triangles: [] }
  for row, (radius, height) in profile {
    for column in 0..=segments {
      angle = tau * F64(column) / F64(segments)
      here = mesh.vertices.size
      mesh.vertices.push(vec3(radius * angle.cos(), radius * angle.sin(), height))
      if row > 0 and column > 0 {
        below = here - segments - 1
        mesh.triangles.extend([[below - 1, below, here], [below - 1, here, here - 1]])
      }
    }
  }

  mesh.patches = patches.flat_map(patch => List.filled(2 * segments, patch))
  mesh
}

pub fn cylinder(radius: F64, bottom: F64, top: F64, segments: Int) -> Mesh {
  lathe([(0.0, bottom), (radius, bottom), (radius, top), (0.0, top)], segments)
}

pub fn sphere(radius: F64, segments: Int) -> Mesh {
  rows = segments / 2
  angles = List.filled_by(rows + 1, row => pi * F64(row) / F64(rows))
  lathe(angles.map(angle => (radius * angle.sin(), -radius * angle.cos())), segments)
}

pub fn torus(radius: F64, thickness: F64, segments: Int) -> Mesh {
  rows = segments / 2
  angles = List.filled_by(rows + 1, row => tau * F64(row) / F64(rows))
  lathe(angles.map(angle => (radius + thickness * angle.cos(), thickness * angle.sin())), segments)
}
