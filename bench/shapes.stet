// Scenes in which a box that's square to the page says little about what's in it.

import hiddenline { Mesh }
import math { tau }
import vectors { Vec3, vec3 }
import ../demo/solids { lathe, moved }

// A layer of prisms with 32 sides. Each runs along y, and is as long as the layer is wide.
pub fn rods(count: Int) -> List<Mesh> {
  var rod = Mesh { vertices: [], triangles: [] }
  for at in 0..32 {
    angle = tau * F64(at) / 32.0
    for y in [0.0, F64(count)] {
      rod.vertices.push(vec3(0.25 * angle.cos(), y, 0.25 * angle.sin()))
    }

    (a, b) = (2 * at, 2 * ((at + 1) % 32))
    rod.triangles.extend([[a, b, b + 1], [a, b + 1, a + 1]])
    if a > 0 and b > 0 { rod.triangles.extend([[0, b, a], [1, a + 1, b + 1]]) }
  }

  List.filled_by(count, i => moved(rod, point => point + vec3(F64(i), 0.0, 0.0)))
}

// A stack along z, of washers with 64 sides that touch each other.
pub fn washers(count: Int) -> List<Mesh> {
  List.filled_by(count, j => {
    (low, high) = (F64(j) / 10.0, F64(j + 1) / 10.0)
    lathe([(1.0, low), (2.0, low), (2.0, high), (1.0, high), (1.0, low)], 64)
  })
}

// Turns by 30 degrees about z, and then about x.
pub fn askew(point: Vec3<F64>) -> Vec3<F64> {
  (cos, sin) = (0.75.sqrt(), 0.5)
  (x, y) = (cos * point.x - sin * point.y, sin * point.x + cos * point.y)
  vec3(x, cos * y - sin * point.z, sin * y + cos * point.z)
}

// A unit square that's flat but for a lip at one side. It's turned askew, and rounded to F32s.
pub fn sheet(cells: Int) -> Mesh {
  var mesh = Mesh { vertices: [], triangles: [] }
  for row in 0..=cells {
    for column in 0..=cells {
      (x, y, here) = (F64(column) / F64(cells), F64(row) / F64(cells), mesh.vertices.size)
      mesh.vertices.push(askew(vec3(x, y, 0.3 * max(0.0, x - 0.8).powi(2))).to_f32().to_f64())
      if row > 0 and column > 0 {
        below = here - cells - 1
        mesh.triangles.extend([[below - 1, below, here], [below - 1, here, here - 1]])
      }
    }
  }

  mesh
}
