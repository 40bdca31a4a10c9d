// Small scenes whose drawings can be worked out by hand.

import hiddenline { BadIndex, BadVertex, Mesh, View, draw }
import vectors { vec3 }
import ../demo/solids { box, moved }
import ./helpers/checks { checked_drawing }
import ./helpers/flaws { loosened }
import ./helpers/measures { length, listed }
import ./helpers/shapes { cube, down, oblique }

const near_edges = "1-3 1-5 2-3 2-6 3-7 4-5 4-6 5-7 6-7"
const far_edges = "0-1 0-2 0-4"

// In the isometric view, the hidden edges are exactly behind the diagonals of the near faces.
test "a cube shows nine edges and hides three, at any scale" {
  scale = each(1.0, 1e-300, 1e300)
  direction = each(oblique, vec3(-1.0, -1.0, -1.0))
  lines = checked_drawing([moved(cube, p => p * scale)], direction, each(0.0, 30.0, 90.0))
  expect listed(lines, 0, :visible) == near_edges
  expect listed(lines, 0, :hidden) == far_edges
}

test "above its crease angle, a cube has only its outline" {
  lines = checked_drawing([cube], oblique, each(90.001, 180.0))
  expect listed(lines, 0, :visible) == "1-3 1-5 2-3 2-6 4-5 4-6"
  expect lines.all(line => line.kind == :silhouette and line.visibility == :visible)
}

test "a cube that's seen face on hides its back square" {
  lines = checked_drawing([cube], down)
  expect listed(lines, 0, :visible) == "4-5 4-6 5-7 6-7"
  expect listed(lines, 0, :hidden) == "0-1 0-2 1-3 2-3"
}

test "one solid hides part of another" {
  bar = box(vec3(-1.0, 0.25, -2.0), vec3(3.0, 0.75, -1.0))
  expect listed(checked_drawing([cube, bar], down), 1, :visible)
    == "4-5:0..0.25 4-5:0.5..1 4-6 5-7 6-7:0..0.25 6-7:0.5..1"
}

test "a table doesn't hide the foot of a cube that stands on it" {
  slab = box(vec3(-1e6, -1e6, -1.0), vec3(1e6, 1e6, 0.0))
  expect listed(checked_drawing([cube, slab], oblique), 0, :visible) == near_edges
}

test "a sheet hides what's just under it, whichever way it faces" {
  sheet = Mesh {
    vertices: [
      vec3(-9.0, -9.0, 1.0 + 1e-9),
      vec3(9.0, -9.0, 1.0 + 1e-9),
      vec3(0.0, 9.0, 1.0 + 1e-9),
    ],
    triangles: [each([0, 1, 2], [2, 1, 0])],
  }

  lines = checked_drawing([cube, sheet], oblique)
  expect listed(lines, 0, :visible) == ""
  expect listed(lines, 1, :visible) == "0-1 0-2 1-2"
  expect lines.all(line => (line.kind == :border) == (line.sources[0].mesh == 1))
}

test "a sheet doesn't hide the edges that it lies on, but a plate does" {
  block = moved(cube, p => p * 4.0)
  plate = box(vec3(-1.0, -1.0, 4.0), vec3(5.0, 5.0, 4.1))
  sheet = Mesh { ..plate, triangles: plate.triangles[..2] }

  under_sheet = checked_drawing([block, sheet], down).filter(line => line.mesh == 0)
  expect listed(under_sheet, 0, :visible) == "4-5 4-6 5-7 6-7"
  expect listed(under_sheet, 0, :hidden) == "0-1 0-2 1-3 2-3"
  expect length(under_sheet, :visible) == 16.0 and length(under_sheet, :hidden) == 16.0

  under_plate = checked_drawing([block, plate], down).filter(line => line.mesh == 0)
  expect length(under_plate, :visible) == 0.0 and length(under_plate, :hidden) == 32.0
}

test "triangles with vertices of their own make one solid" {
  lines = checked_drawing([loosened(cube)], oblique)
  expect listed(lines, 0, :visible).words().count() == 9
  expect listed(lines, 0, :hidden).words().count() == 3
}

test "nothing to draw makes an empty drawing" {
  expect checked_drawing([], down).is_empty()
  expect checked_drawing([Mesh { vertices: [down], triangles: [[0, 0, 0]] }], down).is_empty()
  expect checked_drawing([cube], down, tolerance: F64.max_value()).is_empty()
}

test "bad input is refused" {
  view = View(down)
  expect draw([cube], view, each(-1.0, 180.1, F64.nan())) fails :bad_crease_angle
  expect draw([cube], view, 30.0, each(-1.0, F64.nan(), F64.infinity())) fails :bad_tolerance
  expect draw([Mesh { ..cube, vertices: [] }], view, 30.0) fails BadIndex { .. }
  expect draw([cube, moved(cube, p => p / 0.0)], view, 30.0) fails BadVertex { mesh: 1, .. }
}

test "stretches that are drawn alike are joined, except at a fork" {
  lines = checked_drawing([cube], oblique)
  [outline] = lines.filter(line => line.kind == :silhouette) else panic("there's one outline")
  expect outline.sources.size == 6 and outline.points[0] == outline.points[6]
  expect lines.filter(line => line.kind == :crease).map(line => line.sources.size) == [1; 6]
}

test "a polyline ends where it goes out of sight" {
  bar = box(vec3(-1.0, 0.25, -2.0), vec3(3.0, 0.75, -1.0))
  lines = checked_drawing([cube, bar], down)
  seen = lines.filter(line => line.sources[0].mesh == 1 and line.visibility == :visible)
  expect seen.map(line => line.points.map(point => point.x)).sorted_by(xs => xs[0])
    == [[0.0, -1.0, -1.0, 0.0], [1.0, 3.0, 3.0, 1.0]]
}
