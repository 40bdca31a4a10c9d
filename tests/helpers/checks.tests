// The checks that every drawing has to pass.

import hiddenline { Mesh, Polyline, Section, View, draw, draw_section }
import vectors { Vec3 }
import ./measures { parts_by_edge }
import ./shapes { down }

// Draws the meshes, and checks that each edge is covered once, by segments that lie on it.
pub fn checked_drawing(
  meshes: [Mesh],
  direction: Vec3<F64>,
  crease_degrees: F64 = 30.0,
  tolerance: F64 = 0.0,
) -> List<Polyline> {
  view = View(direction)
  lines = draw(meshes, view, crease_degrees, tolerance)
  for line in lines { expect_on_sources(line, meshes, view, tolerance) }
  expect_covered_once(lines)
  lines
}

// Returns the message that a drawing or a section fails with, or none if it doesn't fail.
pub fn refusal(meshes: [Mesh], crease_degrees: F64 = 30.0, section: Section? = none) -> Text? {
  view = View(down)
  _ = {
    match section {
      some(cut) => draw_section(meshes, view, cut, crease_degrees)
      none => draw(meshes, view, crease_degrees)
    }
  } catch e {
    return "{e}"
  }

  none
}

pub fn expect_covered_once(lines: [Polyline]) {
  for _, parts in parts_by_edge(lines) {
    expect parts[0].from == 0.0 and parts[parts.size - 1].to == 1.0
    expect parts.all(part => part.from < part.to)
    for i in 1..parts.size {
      expect parts[i - 1].to == parts[i].from and parts[i - 1].visibility != parts[i].visibility
    }
  }
}

pub fn expect_on_sources(line: Polyline, meshes: [Mesh], view: View, tolerance: F64) {
  expect line.points.size == line.sources.size + 1 and not line.sources.is_empty()
  expect line.triangles.is_empty() and line.sources.all(source => source.mesh == line.mesh)
  for at, source in line.sources {
    mesh = meshes[source.mesh]
    (a, b) = source.edge
    expect a < b and mesh.triangles.any(corners => corners.has(a) and corners.has(b))

    (start, end) = (mesh.vertices[a], mesh.vertices[b])
    allowed = tolerance + 1e-14 * max(start.max_abs_component(), end.max_abs_component())
    for (fraction, point) in [(source.from, line.points[at]), (source.to, line.points[at + 1])] {
      expect (view.project(start.mix(end, fraction)) - point).max_abs_component() <= allowed
    }
  }
}
