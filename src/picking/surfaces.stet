// Gathers the faces into surfaces, which carry on across each edge that's flat or has no line.

import graph { UnionFind }
import vectors { Vec3 }
import ../scene { Scene }

// One face of each surface stands for it. A sliver is a surface by itself.
pub type Surfaces {
  // For each face, the one that stands for its surface.
  numbers: List<Size>,

  // For each face that stands for a surface, whether that's flat.
  are_flat: List<Bool>,
}

// `joined` has each surface's faces in one set.
pub fn Surfaces.new(scene: Scene, take joined: UnionFind) -> Surfaces {
  numbers = List.filled_by(scene.faces.size, face => joined.find(face))
  are_flat = if scene.has_tolerance() {
    find_flat(scene, numbers, numbers.size)
  } else {
    List.filled(numbers.size, false)
  }

  Surfaces { numbers, are_flat }
}

// Says which of `count` groups of faces fit between planes that are two tolerances apart. `numbers`
// has each face's group.
pub fn find_flat(scene: Scene, numbers: [Int], count: Int) -> List<Bool> {
  // Weighting the normals by area cancels out the tilts of a rough surface's faces.
  var normals = List.filled(count, Vec3<F64>.zero())
  for number, face in scene.faces {
    [a, b, c] = scene.positions(face.corners)
    across = (b - a).cross(c - a)
    edit normal = normals[numbers[number]]
    normal += if normal.dot(across) < 0.0 { -across } else { across }
  }

  // Each surface's lowest and highest point along its normal.
  var spans = List.filled(count, (F64.infinity(), -F64.infinity()))
  var are_flat = List.filled(count, true)
  for number, surface in numbers {
    if not are_flat[surface] { continue }
    edit span = spans[surface]
    for corner in scene.positions(scene.faces[number].corners) {
      height = corner.dot(normals[surface])
      span = (min(span.0, height), max(span.1, height))
    }

    are_flat[surface] = span.1 - span.0 <= 2.0 * scene.tolerance * normals[surface].length()
  }

  are_flat
}

// Says whether two faces are in one surface.
pub fn Surfaces.join(self, a: Int, b: Int) -> Bool { @numbers[a] == @numbers[b] }

// Says whether a face's whole surface fits between planes that are two tolerances apart. With no
// tolerance, nothing is rough enough for that to matter, and this is false.
pub fn Surfaces.is_flat(self, face: Int) -> Bool { @are_flat[@numbers[face]] }

pub fn Surfaces.join_flat(self, a: Int, b: Int) -> Bool { @join(a, b) and @is_flat(a) }
