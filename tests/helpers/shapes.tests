// The directions, meshes and planes that many tests start from.

import hiddenline { Mesh, Section }
import math { pi }
import vectors { Vec3, vec3 }
import ../../demo/solids { box }

pub const down = vec3(0.0, 0.0, -1.0)
pub const oblique = vec3(-3.0, -2.0, -1.5)
pub const slant = vec3(-1.0, 1.0, -1.0)

pub const cube = box(vec3(0.0, 0.0, 0.0), vec3(1.0, 1.0, 1.0))
pub const block = box(vec3(0.0, 0.0, 0.0), vec3(4.0, 4.0, 4.0))
pub const step = prism([(2.0, 1.0), (2.0, 3.0), (0.0, 3.0), (0.0, 0.0), (4.0, 0.0), (4.0, 1.0)])

// A quarter of a circle around (`offset`, 0), from its side up to its top.
pub fn quarter(offset: F64, radius: F64, steps: Int) -> List<(F64, F64)> {
  angles = List.filled_by(steps, at => pi / 2.0 * F64(at) / F64(steps))
  angles.map(angle => (offset + radius * angle.cos(), radius * angle.sin())) + [(offset, radius)]
}

// Draws out a profile of (x, z) pairs from y = 0 to 4. Vertices 2i and 2i + 1 are those of pair i.
// `end` cuts the profile into triangles, and without it they're a fan from the first pair.
pub fn prism(profile: [(F64, F64)], end: [[Int; 3]] = []) -> Mesh {
  require end.is_empty() or end.size == profile.size - 2

  vertices = profile.flat_map(((x, z)) => [vec3(x, 0.0, z), vec3(x, 4.0, z)])
  var triangles = List<[Int; 3]>()
  for at in 0..profile.size {
    (a, b) = (2 * at, 2 * ((at + 1) % profile.size))
    triangles.extend([[a, b, b + 1], [a, b + 1, a + 1]])
    if a == 0 or b == 0 { continue }
    [i, j, k] = if end.is_empty() { [0, at, at + 1] } else { end[at - 1] }
    triangles.extend([[2 * i, 2 * k, 2 * j], [2 * i + 1, 2 * j + 1, 2 * k + 1]])
  }

  Mesh { vertices, triangles }
}

// Where two solids touch, that makes edges with four faces or more.
pub fn add_mesh(edit mesh: Mesh, other: Mesh) {
  first = mesh.vertices.size
  mesh.vertices.extend(other.vertices)
  for [a, b, c] in other.triangles { mesh.triangles.push([first + a, first + b, first + c]) }
}

// Makes one mesh of several, as an STL file of an assembly does.
pub fn one_mesh(shells: [Mesh]) -> Mesh {
  var mesh = Mesh { vertices: [], triangles: [] }
  for shell in shells { add_mesh(edit mesh, shell) }
  mesh
}

// Removes what's above `z`.
pub fn cut_at(z: F64) -> Section {
  Section { point: vec3(0.0, 0.0, z), normal: vec3(0.0, 0.0, 1.0), spacing: 1.0 }
}

// Turns a point about the origin. The z axis goes to (-1, 2, 2) / 3.
pub fn slanted(p: Vec3<F64>) -> Vec3<F64> {
  (vec3(2.0, -1.0, 2.0) * p.x + vec3(2.0, 2.0, -1.0) * p.y + vec3(-1.0, 2.0, 2.0) * p.z) / 3.0
}
