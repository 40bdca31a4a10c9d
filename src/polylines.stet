// Lays the stretches of edges on the page as polylines, in the caller's own units and numbering.

import vectors { Vec2 }
import ./edges { Edge }
import ./kinds { Kind }
import ./mesh { Mesh }
import ./scene { Scene }
import ./stretches { Place, Stretch, Visibility, fraction_at, whole }
import ./view { View }

// `sources[i]` is where the segment from `points[i]` to `points[i + 1]` came from.
pub data Polyline {
  visibility: Visibility,
  kind: Kind,
  points: List<Vec2<F64>>,
  sources: List<Source>,
}

// A stretch of an edge. `edge` is two indexes into the vertices of mesh number `mesh`, the lower
// one first. `from` and `to` are fractions of the way from the first of those to the second, so
// `from` is the larger where a polyline runs against the edge.
pub data Source { mesh: Int, edge: (Int, Int), from: F64, to: F64 }

// An edge as the caller knows it, with its ends on the page. `vertices` and `ends` are in the order
// that its stretches are measured in.
pub data Stroke { kind: Kind, mesh: Int, vertices: (Int, Int), ends: (Vec2<F64>, Vec2<F64>) }

pub fn Stroke.new(edge: Edge, scene: Scene, meshes: [Mesh], view: View) -> Stroke {
  (from, to) = (scene.points[edge.from], scene.points[edge.to])
  mesh = meshes[from.mesh]

  // Where vertices were joined, the edge is named as one of its own triangles names it.
  face = scene.faces[edge.faces[0]]
  named = mesh.triangles[face.triangle]
  Stroke {
    kind: edge.kind,
    mesh: from.mesh,
    vertices: (
      named[face.corners.find(edge.from) else panic("an edge is a side of its faces")],
      named[face.corners.find(edge.to) else panic("an edge is a side of its faces")],
    ),
    ends: (view.project(mesh.vertices[from.vertex]), view.project(mesh.vertices[to.vertex])),
  }
}

// This gives the ends exactly, so strokes that share a vertex meet on the page.
fn Stroke.point_at(self, place: Place) -> Vec2<F64> {
  @ends.0 * fraction_at(whole - place) + @ends.1 * fraction_at(place)
}

fn Stroke.source(self, from: Place, to: Place) -> Source {
  (a, b) = @vertices
  if a < b {
    return Source { mesh: @mesh, edge: (a, b), from: fraction_at(from), to: fraction_at(to) }
  }

  Source { mesh: @mesh, edge: (b, a), from: fraction_at(whole - from), to: fraction_at(whole - to) }
}

pub fn Stroke.polyline(self, stretch: Stretch) -> Polyline {
  Polyline {
    visibility: stretch.visibility,
    kind: @kind,
    points: [@point_at(stretch.from), @point_at(stretch.to)],
    sources: [@source(stretch.from, stretch.to)],
  }
}
