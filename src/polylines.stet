// Lays the stretches of edges on the page as polylines, in the caller's own units and numbering.

import vectors { Vec2 }
import ./chains { Piece, Step, chains }
import ./edges { Edge }
import ./kinds { Kind }
import ./mesh { Mesh }
import ./scene { Scene }
import ./stretches { Place, Stretch, Visibility, fraction_at, whole }
import ./view { View }

// `sources[i]` is where the segment from `points[i]` to `points[i + 1]` came from. A closed loop
// ends on the point that it starts on.
pub data Polyline {
  visibility: Visibility,
  kind: Kind,
  points: List<Vec2<F64>>,
  sources: List<Source>,
}

// A stretch of an edge. `edge` is two indexes into the vertices of mesh number `mesh`, the lower
// one first. `from` and `to` are fractions of the way from the first of those to the second, so
// `from` is the larger where a polyline runs against the edge.
pub data Source { mesh: Int, edge: (Int, Int), from: F64, to: F64 }

// An edge as the caller knows it. `points` are the scene's numbers for its ends, `vertices` are the
// caller's, and `ends` are their places on the page, all in the order of its stretches.
pub data Stroke {
  kind: Kind,
  mesh: Int,
  points: (Int, Int),
  vertices: (Int, Int),
  ends: (Vec2<F64>, Vec2<F64>),
}

// One stretch of a stroke.
pub data Segment { stroke: Stroke, stretch: Stretch }

pub fn Stroke.new(edge: Edge, scene: Scene, meshes: [Mesh], view: View) -> Stroke {
  (from, to) = (scene.points[edge.from], scene.points[edge.to])
  mesh = meshes[from.mesh]
  Stroke {
    kind: edge.kind,
    mesh: from.mesh,
    points: (edge.from, edge.to),
    vertices: vertices_of(edge, scene, mesh),
    ends: (view.project(mesh.vertices[from.vertex]), view.project(mesh.vertices[to.vertex])),
  }
}

// Where vertices were joined, an edge is named as one of its own triangles names it. An edge along
// a sliver may be only part of a side of each of them.
fn vertices_of(edge: Edge, scene: Scene, mesh: Mesh) -> (Int, Int) {
  for number in edge.faces {
    face = scene.faces[number]
    if face.corners.find(edge.from) is some(from) and face.corners.find(edge.to) is some(to) {
      return (mesh.triangles[face.triangle][from], mesh.triangles[face.triangle][to])
    }
  }

  (scene.points[edge.from].vertex, scene.points[edge.to].vertex)
}

// This gives the ends exactly, so strokes that share a vertex meet on the page.
fn Stroke.point_at(self, place: Place) -> Vec2<F64> {
  @ends.0 * fraction_at(whole - place) + @ends.1 * fraction_at(place)
}

fn Stroke.source(self, from: Place, to: Place) -> Source {
  (a, b) = @vertices
  if a < b {
    return Source { mesh: @mesh, edge: (a, b), from: fraction_at(from), to: fraction_at(to) }
  }

  Source { mesh: @mesh, edge: (b, a), from: fraction_at(whole - from), to: fraction_at(whole - to) }
}

// Joins the segments that meet at a vertex and are drawn alike.
pub fn join(segments: [Segment]) -> List<Polyline> {
  chains(segments.map(piece_of)).map(chain => polyline_of(chain, segments))
}

fn piece_of(segment: Segment) -> Piece {
  (start, end) = segment.stroke.points
  Piece {
    start: if segment.stretch.from == 0 { segment.joint_at(start) } else { none },
    end: if segment.stretch.to == whole { segment.joint_at(end) } else { none },
  }
}

// A point has a joint for each kind and visibility, so that a polyline has only one of each.
fn Segment.joint_at(self, point: Int) -> Int {
  (point * Kind.all.size + Int(@stroke.kind)) * Visibility.all.size + Int(@stretch.visibility)
}

fn polyline_of(chain: [Step], segments: [Segment]) -> Polyline {
  var points = List<Vec2<F64>>(), sources = List<Source>()
  for step in chain {
    Segment { stroke, stretch } = segments[step.piece]
    (from, to) = if step.is_reversed {
      (stretch.to, stretch.from)
    } else {
      (stretch.from, stretch.to)
    }

    if points.is_empty() { points.push(stroke.point_at(from)) }
    points.push(stroke.point_at(to))
    sources.push(stroke.source(from, to))
  }

  first = segments[chain[0].piece]
  Polyline { visibility: first.stretch.visibility, kind: first.stroke.kind, points, sources }
}
