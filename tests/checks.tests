// Ways to read a drawing, and the checks that every drawing has to pass.

import hiddenline { Kind, Mesh, Polyline, Section, View, Visibility, draw, draw_section }
import vectors { Vec3, vec3 }

pub data Part { from: F64, to: F64, visibility: Visibility }

// A mesh's number, and the two vertices of one of its edges.
pub type EdgeName = (Int, Int, Int)

// Returns each drawn edge's parts in order.
pub fn parts_by_edge(lines: [Polyline]) -> Map<EdgeName, List<Part>> {
  var edges = Map<EdgeName, List<Part>>()
  for line in lines {
    for source in line.sources {
      (from, to) = (min(source.from, source.to), max(source.from, source.to))
      part = Part { from, to, visibility: line.visibility }
      edges.get_or_insert((source.mesh, source.edge.0, source.edge.1), []).push(part)
    }
  }

  for _, edit parts in edges { parts.sort_by(part => part.from) }
  edges
}

// Draws the meshes, and checks that each edge is covered once, by segments that lie on it.
pub fn checked_drawing(
  meshes: [Mesh],
  direction: Vec3<F64>,
  crease_degrees: F64 = 30.0,
  tolerance: F64 = 0.0,
) -> List<Polyline> {
  view = View(direction)
  lines = draw(meshes, view, crease_degrees, tolerance)
  for line in lines { expect_on_sources(line, meshes, view, tolerance) }
  expect_covered_once(lines)
  lines
}

// Returns the message that a drawing or a section fails with, or none if it doesn't fail.
pub fn refusal(meshes: [Mesh], crease_degrees: F64 = 30.0, section: Section? = none) -> Text? {
  view = View(vec3(0.0, 0.0, -1.0))
  _ = {
    match section {
      some(cut) => draw_section(meshes, view, cut, crease_degrees)
      none => draw(meshes, view, crease_degrees)
    }
  } catch e {
    return "{e}"
  }

  none
}

pub fn expect_covered_once(lines: [Polyline]) {
  for _, parts in parts_by_edge(lines) {
    expect parts[0].from == 0.0 and parts[parts.size - 1].to == 1.0
    expect parts.all(part => part.from < part.to)
    for i in 1..parts.size {
      expect parts[i - 1].to == parts[i].from and parts[i - 1].visibility != parts[i].visibility
    }
  }
}

pub fn expect_on_sources(line: Polyline, meshes: [Mesh], view: View, tolerance: F64) {
  expect line.points.size == line.sources.size + 1 and not line.sources.is_empty()
  expect line.triangles.is_empty() and line.sources.all(source => source.mesh == line.mesh)
  for at, source in line.sources {
    mesh = meshes[source.mesh]
    (a, b) = source.edge
    expect a < b and mesh.triangles.any(corners => corners.has(a) and corners.has(b))

    (start, end) = (mesh.vertices[a], mesh.vertices[b])
    allowed = tolerance + 1e-14 * max(start.max_abs_component(), end.max_abs_component())
    for (fraction, point) in [(source.from, line.points[at]), (source.to, line.points[at + 1])] {
      expect (view.project(start.mix(end, fraction)) - point).max_abs_component() <= allowed
    }
  }
}

// Lists the stretches of one mesh that have a visibility. "2-3" is the whole edge between those
// vertices, and "2-3:0..0.25" its first quarter.
pub fn listed(lines: [Polyline], mesh: Int, visibility: Visibility) -> Text {
  var names = List<Text>()
  for (number, a, b), parts in parts_by_edge(lines) {
    for part in parts.filter(part => number == mesh and part.visibility == visibility) {
      range = "{part.from.round_to(4)}..{part.to.round_to(4)}"
      names.push(if parts.size == 1 { "{a}-{b}" } else { "{a}-{b}:{range}" })
    }
  }

  names.sorted().join(" ")
}

pub fn length(lines: [Polyline], visibility: Visibility, kind: Kind? = none) -> F64 {
  var total = 0.0
  for line in lines {
    if line.visibility != visibility or (kind is not none and kind != line.kind) { continue }
    for i in 1..line.points.size { total += (line.points[i] - line.points[i - 1]).length() }
  }

  total
}
