// The caller's meshes, and what can be wrong with them.

import vectors { Vec3 }
import ./bounds { Bounds }

// Each triangle is three indexes into `vertices`, wound either way. Vertices that are in the same
// place count as one, so each triangle may have its own, as in an STL file.
pub data Mesh { vertices: List<Vec3<F64>>, triangles: List<[Int; 3]> }

pub data BadIndex { mesh: Int, triangle: Int, index: Int }

pub BadIndex is Shown {
  fn text(self) -> Text {
    "triangle {@triangle} of mesh {@mesh} names vertex {@index}, which doesn't exist"
  }
}

pub data BadVertex { mesh: Int, vertex: Int }

pub BadVertex is Shown {
  fn text(self) -> Text {
    "vertex {@vertex} of mesh {@mesh} isn't finite, or is too large to project"
  }
}

// A point beyond this could land on the page at a place that's too large for an F64.
const max_coordinate = F64.max_value() / 2.0

// Checks the vertices that the triangles use, and returns the box around them.
pub fn checked_bounds(meshes: [Mesh]) -> Bounds {
  var bounds = Bounds.empty()
  for number, mesh in meshes {
    for triangle, corners in mesh.triangles {
      for index in corners {
        vertex = mesh.vertices.get(index) else fail BadIndex { mesh: number, triangle, index }
        if not vertex.is_finite() or vertex.max_abs_component() > max_coordinate {
          fail BadVertex { mesh: number, vertex: index }
        }

        bounds.include(vertex)
      }
    }
  }

  bounds
}
