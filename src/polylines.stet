// Lays the stretches of edges on the page as polylines, in the caller's own units and numbering.

part proofs/polylines

import vectors { Vec2 }
import ./geometry/chains { Piece, Step, chains, is_unbroken, times_in, times_used }
import ./hiding/stretches { Place, Stretch, Visibility, fraction_at, whole }
import ./mesh { Mesh }
import ./picking/edges { Edge }
import ./picking/kinds { Kind }
import ./scene { Scene, in_one_mesh }
import ./view { View }

// `sources[i]` is where the segment from `points[i]` to `points[i + 1]` came from. A closed loop
// ends on the point that it starts on. A cut outline or a hatch line has no sources.
pub data Polyline {
  visibility: Visibility,
  kind: Kind,
  points: List<Vec2<F64>>,
  sources: List<Source>,
  mesh: Int,

  // For each segment of a cut outline, the number of a triangle of the mesh that it lies on.
  triangles: List<Int> = [],
}

// A stretch of an edge. `edge` is two indexes into the vertices of mesh number `mesh`, the lower
// one first. `from` and `to` are fractions of the way from the first of those to the second, so
// `from` is the larger where a polyline runs against the edge.
pub data Source { mesh: Int, edge: (Int, Int), from: F64, to: F64 }

// The source runs over the fraction `x` of this edge. That leaves out its end at the higher
// fraction, where the next one starts.
internal spec fn Source.covers(self, mesh: Int, edge: (Int, Int), x: F64) -> Bool {
  @mesh == mesh and @edge == edge and (@from <= x < @to or @to <= x < @from)
}

// The source's two vertices became the edge's two ends.
internal spec fn Source.names(self, edge: Edge, scene: Scene) -> Bool {
  (a, b) = (scene.point_named(@mesh, @edge.0), scene.point_named(@mesh, @edge.1))
  (a == edge.from and b == edge.to) or (a == edge.to and b == edge.from)
}

pub spec fn times_drawn(lines: [Polyline], mesh: Int, edge: (Int, Int), x: F64) -> Int {
  lines.sum(line => line.sources.count(source => source.covers(mesh, edge, x)))
}

// An edge as the caller knows it. `points` are the scene's numbers for its ends, `vertices` are the
// caller's, and `ends` are their places on the page, all in the order of its stretches.
pub data Stroke {
  kind: Kind,
  mesh: Int,
  points: (Int, Int),
  vertices: (Int, Int),
  ends: (Vec2<F64>, Vec2<F64>),
}

// One stretch of a stroke.
pub data Segment { stroke: Stroke, stretch: Stretch }

pub spec fn Stroke.is_along(self, edge: Edge, scene: Scene) -> Bool {
  @kind == edge.kind
    and scene.point_named(@mesh, @vertices.0) == edge.from
    and scene.point_named(@mesh, @vertices.1) == edge.to
}

pub spec fn Stroke.edge(self) -> (Int, Int) {
  (min(@vertices.0, @vertices.1), max(@vertices.0, @vertices.1))
}

pub spec fn Segment.source(self) -> Source { @stroke.source(@stretch.from, @stretch.to) }

// The source is the segment's, in one direction or the other.
spec fn lays(source: Source, segment: Segment) -> Bool {
  forward = segment.source()
  identical(source, forward)
    or identical(source, Source { ..forward, from: forward.to, to: forward.from })
}

pub spec fn draws(line: Polyline, source: Source, segment: Segment) -> Bool {
  lays(source, segment)
    and line.visibility == segment.stretch.visibility
    and line.kind == segment.stroke.kind
}

spec fn follows(line: Polyline, chain: [Step], segments: [Segment]) -> Bool {
  line.sources.size == chain.size and every i, step in chain {
    0 <= step.piece < segments.size and draws(line, line.sources[i], segments[step.piece])
  }
}

pub fn Stroke.new(edge: Edge, scene: Scene, meshes: [Mesh], view: View) -> Stroke {
  proved require scene.is_from(meshes) and in_one_mesh(scene.points, edge.from, edge.to)
  claim result.is_along(edge, scene)

  (from, to) = (scene.points[edge.from], scene.points[edge.to])
  mesh = meshes[from.mesh]
  Stroke {
    kind: edge.kind,
    mesh: from.mesh,
    points: (edge.from, edge.to),
    vertices: vertices_of(edge, scene, mesh),
    ends: (view.project(mesh.vertices[from.vertex]), view.project(mesh.vertices[to.vertex])),
  }
}

// Where vertices were joined, an edge is named as one of its own triangles names it. An edge along
// a sliver may be only part of a side of each of them.
fn vertices_of(edge: Edge, scene: Scene, mesh: Mesh) -> (Int, Int) {
  for number in edge.face_numbers {
    face = scene.faces[number]
    if face.corners.find(edge.from) is some(from) and face.corners.find(edge.to) is some(to) {
      return (mesh.triangles[face.triangle][from], mesh.triangles[face.triangle][to])
    }
  }

  (scene.points[edge.from].vertex, scene.points[edge.to].vertex)
}

// This gives the ends exactly, so strokes that share a vertex meet on the page.
pub fn point_between(ends: (Vec2<F64>, Vec2<F64>), place: Place) -> Vec2<F64> {
  ends.0 * fraction_at(whole - place) + ends.1 * fraction_at(place)
}

fn Stroke.source(self, from: Place, to: Place) -> Source {
  (a, b) = @vertices
  if a < b {
    return Source { mesh: @mesh, edge: (a, b), from: fraction_at(from), to: fraction_at(to) }
  }

  Source { mesh: @mesh, edge: (b, a), from: fraction_at(whole - from), to: fraction_at(whole - to) }
}

// The lines draw nothing but the segments, and each place as often as the segments cover it.
pub spec fn draw_just(lines: [Polyline], segments: [Segment]) -> Bool {
  (every line in lines {
    every source in line.sources {
      any segment in segments { draws(line, source, segment) }
    }
  })
    and every mesh: Int {
      every edge: (Int, Int) {
        every x: F64 {
          times_drawn(lines, mesh, edge, x)
            == segments.count(segment => segment.source().covers(mesh, edge, x))
        }
      }
    }
}

// Joins the segments that meet at a vertex and are drawn alike.
pub fn join(segments: [Segment]) -> List<Polyline> {
  claim draw_just(result, segments)
  claim every segment in segments {
    any line in result {
      any source in line.sources { draws(line, source, segment) }
    }
  }

  pieces = segments.map(piece_of)
  found = chains(pieces)
  prove every chain in found { are_alike(chain, segments) } by {
    joined_are_alike(chain, pieces, segments)
  }

  lines = found.map(chain => polyline_of(chain, segments))
  prove every mesh: Int {
    every edge: (Int, Int) {
      every x: F64 {
        times_drawn(lines, mesh, edge, x)
          == segments.count(segment => segment.source().covers(mesh, edge, x))
      }
    }
  } by {
    drawn_as_often(lines, found, segments, mesh, edge, x)
  }

  prove every piece in 0..segments.size {
    any chain in found {
      any step in chain { step.piece == piece }
    }
  }

  lines
}

fn piece_of(segment: Segment) -> Piece {
  claim has_own_joints(result, segment)

  (start, end) = segment.stroke.points
  Piece {
    start: if segment.stretch.from == 0 { segment.joint_at(start) } else { none },
    end: if segment.stretch.to == whole { segment.joint_at(end) } else { none },
  }
}

// A point has a joint for each kind and visibility, so that a polyline has only one of each.
fn Segment.joint_at(self, point: Int) -> Int {
  (point * Kind.all.size + Int(@stroke.kind)) * Visibility.all.size + Int(@stretch.visibility)
}

fn polyline_of(chain: [Step], segments: [Segment]) -> Polyline {
  claim if are_alike(chain, segments) { follows(result, chain, segments) }
  claim result.points.size == result.sources.size + 1

  var points = List<Vec2<F64>>(), sources = List<Source>()
  for step in chain {
    Segment { stroke, stretch } = segments[step.piece]
    (from, to) = stretch.ends(step.is_reversed)
    if points.is_empty() { points.push(point_between(stroke.ends, from)) }
    points.push(point_between(stroke.ends, to))
    sources.push(stroke.source(from, to))
  }

  first = segments[chain[0].piece]
  Stroke { kind, mesh, .. } = first.stroke
  Polyline { visibility: first.stretch.visibility, kind, points, sources, mesh }
}
