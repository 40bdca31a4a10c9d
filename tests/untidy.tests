// Meshes with the flaws that real ones have.

import hiddenline { Mesh, View, draw }
import vectors { vec3 }
import ../demo/solids { moved }
import ./helpers/checks { checked_drawing }
import ./helpers/measures { listed, parts_by_edge }
import ./helpers/shapes { cube, down, oblique, one_mesh }

// Splits the triangle that has the side from `a` to `b` at a new vertex on that side, and fills the
// seam with a sliver. The triangle across the side stays whole.
fn add_sliver(edit mesh: Mesh, a: Int, b: Int, fraction: F64) {
  middle = mesh.vertices.size
  mesh.vertices.push(mesh.vertices[a].mix(mesh.vertices[b], fraction))
  at = mesh.triangles.find_where(t => t.has(a) and t.has(b)) else panic("the side exists")
  apex = mesh.triangles.remove(at).sum() - a - b
  mesh.triangles.extend([[a, middle, apex], [middle, b, apex], [a, b, middle]])
}

test "slivers along a flat diagonal leave it undrawn" {
  var mesh = cube
  add_sliver(edit mesh, 4, 7, 0.3)
  if each(false, true) { add_sliver(edit mesh, 4, 7, 0.7) }
  if each(false, true) { add_sliver(edit mesh, 4, 8, 0.5) }
  expect parts_by_edge(checked_drawing([mesh], oblique, 0.0))
    == parts_by_edge(checked_drawing([cube], oblique, 0.0))
}

test "a crease along a sliver is drawn once" {
  var mesh = cube
  add_sliver(edit mesh, 5, 7, 0.3)
  lines = checked_drawing([mesh], oblique)
  expect listed(lines, 0, :visible) == "1-3 1-5 2-3 2-6 3-7 4-5 4-6 5-8 6-7 7-8"
  expect lines.all(line => line.kind != :border)

  add_sliver(edit mesh, 5, 7, 0.7)
  expect listed(draw([mesh], View(oblique), 30.0), 0, :visible)
    == "1-3 1-5 2-3 2-6 3-7 4-5 4-6 5-8 6-7 7-9 8-9"
}

test "nothing shows through a sliver that it crosses at a slant" {
  var sheet = Mesh {
    vertices: [
      vec3(-9.0, 0.0, 1.0),
      vec3(9.0, 0.0, 1.0),
      vec3(0.0, 9.0, 1.0),
      vec3(0.0, -9.0, 1.0),
    ],
    triangles: [[0, 1, 2], [1, 0, 3]],
  }

  add_sliver(edit sheet, 0, 1, 0.5)
  sheet.vertices[4].y = 0.0009
  under = Mesh {
    vertices: [vec3(-1.0, -0.01, 0.0), vec3(1.0, 0.01, 0.0), vec3(0.0, 1.0, 0.0)],
    triangles: [[0, 1, 2]],
  }

  lines = checked_drawing([sheet, under], down, tolerance: 0.001)
  expect listed(lines, 0, :visible) == "0-2 0-3 1-2 1-3"
  expect listed(lines, 1, :visible) == ""
}

test "a two-sided sheet has a border and no diagonal" {
  back = each([[0, 3, 1], [0, 2, 3]], [[0, 2, 1], [1, 2, 3]])
  sheet = Mesh { ..cube, triangles: [[0, 1, 3], [0, 3, 2], back[0], back[1]] }
  lines = checked_drawing([sheet], oblique, 0.0)
  expect listed(lines, 0, :visible) == "0-1 0-2 1-3 2-3"
  expect lines.map(line => line.kind) == [:border]
}

test "cubes that share a face in one mesh have no diagonal on it" {
  upper = moved(cube, p => p + vec3(0.0, 0.0, 1.0))
  lines = checked_drawing([one_mesh([cube, upper])], oblique, 0.0)
  expect parts_by_edge(lines).size == 20
  expect listed(lines, 0, :hidden) == "0-1 0-2 0-4 4-5 4-6 8-12"
}
