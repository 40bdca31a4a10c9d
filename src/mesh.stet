// The caller's meshes, and what can be wrong with them.

import vectors { Vec3 }
import ./geometry/bounds { Bounds }

// Each triangle is three indexes into `vertices`, wound either way. Vertices that are in the same
// place count as one, so each triangle may have its own, as in an STL file.
pub data Mesh {
  vertices: List<Vec3<F64>>,
  triangles: List<[Int; 3]>,

  // For each triangle, a number for the surface of the part that it came from. It may be left
  // empty.
  patches: List<Int> = [],
}

pub data BadIndex { mesh: Int, triangle: Int, index: Int }

pub BadIndex is Shown {
  fn text(self) -> Text {
    "triangle {@triangle} of mesh {@mesh} names vertex {@index}, which doesn't exist"
  }
}

pub data BadVertex { mesh: Int, vertex: Int }

pub BadVertex is Shown {
  fn text(self) -> Text {
    "vertex {@vertex} of mesh {@mesh} isn't finite, or is too large to project"
  }
}

pub data BadPatches { mesh: Int, patch_count: Int, triangle_count: Int }

pub BadPatches is Shown {
  fn text(self) -> Text {
    patches = @patch_count.with_noun("patch number", "patch numbers")
    "mesh {@mesh} has {patches} for {@triangle_count.with_noun("triangle", "triangles")}"
  }
}

pub fn check_patches(meshes: [Mesh]) fails BadPatches {
  claim succeeds == every mesh in meshes {
    mesh.patches.size == 0 or mesh.patches.size == mesh.triangles.size
  }

  for number, mesh in meshes {
    (patch_count, triangle_count) = (mesh.patches.size, mesh.triangles.size)
    if patch_count != 0 and patch_count != triangle_count {
      fail BadPatches { mesh: number, patch_count, triangle_count }
    }
  }
}

// A point beyond this could land on the page at a place that's too large for an F64.
const max_coordinate = F64.max_value() / 2.0

// Checks the vertices that the triangles use, and returns the box around them.
pub fn checked_bounds(meshes: [Mesh]) -> Bounds {
  var bounds = Bounds.empty()
  for number, mesh in meshes {
    for triangle, corners in mesh.triangles {
      for index in corners {
        vertex = mesh.vertices.get(index) else fail BadIndex { mesh: number, triangle, index }
        if not vertex.is_finite() or vertex.max_abs_component() > max_coordinate {
          fail BadVertex { mesh: number, vertex: index }
        }

        bounds.include(vertex)
      }
    }
  }

  bounds
}
