// Numbers, points and small shapes that are picked at random.
//
// Some tests name a seed that once failed, so a change here mustn't change what a seed gives.

import hiddenline { Mesh }
import random { Rng }
import vectors { Vec3, vec3 }
import extra/space { Quat }
import ../../demo/solids { box }

// Each power of ten in the range is as likely as any other.
pub fn spread(edit rng: Rng, low: F64, high: F64) -> F64 { low * (high / low).pow(rng.float()) }

// Each coordinate is from -0.5 to 0.5.
pub fn random_vector(edit rng: Rng) -> Vec3<F64> {
  vec3(rng.float(), rng.float(), rng.float()) - 0.5
}

pub fn random_turn(edit rng: Rng) -> Quat<F64> {
  Quat.from_rotation_vector(vec3(rng.float(), rng.float(), rng.float()) * 3.0)
}

// Each coordinate is a whole number from `low` to `high`.
pub fn random_point(edit rng: Rng, low: Int, high: Int) -> Vec3<F64> {
  [x, y, z] = List.filled_by(3, _ => F64(low + rng.below(high - low + 1))) else panic("three")
  vec3(x, y, z)
}

// Returns some faces of the six tetrahedra that fill a cube. Up to six of those meet at an edge.
fn random_fins(edit rng: Rng) -> Mesh {
  var fins = Mesh { ..box(vec3(0.0, 0.0, 0.0), vec3(2.0, 2.0, 2.0)), triangles: [] }
  for a in 0..8 {
    for b in a + 1..8 {
      for c in b + 1..8 {
        if (a & b) == a and (b & c) == b and rng.below(2) == 0 { fins.triangles.push([a, b, c]) }
      }
    }
  }

  fins
}

// Returns a box, a tetrahedron, a cluster of fins or a crumpled sheet, within the cube from 0 to 2.
pub fn random_shape(edit rng: Rng) -> Mesh {
  match rng.below(4) {
    0 => {
      low = random_point(edit rng, 0, 1)
      box(low, (low + random_point(edit rng, 1, 2)).min(vec3(2.0, 2.0, 2.0)))
    }
    1 => loop {
      a = random_point(edit rng, 0, 2)
      [b, c, d] = List.filled_by(3, _ => random_point(edit rng, 0, 2)) else panic("three")
      if (b - a).cross(c - a).dot(d - a) == 0.0 { continue }
      return Mesh {
        vertices: [a, b, c, d],
        triangles: [[0, 2, 1], [0, 1, 3], [1, 2, 3], [2, 0, 3]],
      }
    }
    2 => random_fins(edit rng)
    else => Mesh {
      vertices: List.filled_by(9, i => vec3(F64(i % 3), F64(i / 3), F64(rng.below(3)))),
      triangles: [0, 1, 3, 4].flat_map(i => [[i, i + 1, i + 4], [i, i + 4, i + 3]]),
    }
  }
}
