// Which meshes are solids, and where they get a cut face.

import hiddenline { Mesh, Section }
import vectors { vec3 }
import ../demo/solids { box }
import ./helpers/checks { checked_drawing }
import ./helpers/measures { length, listed, outline_lengths, parts_by_edge }
import ./helpers/section_checks { checked_section }
import ./helpers/shapes { block, cut_at, down, oblique, one_mesh, step }

test "a solid's face in the plane stays if its material is kept, and isn't outlined" {
  lines = checked_section([step], down, cut_at(1.0))
  expect outline_lengths(lines, :visible) == [12.0]
  expect length(lines, :visible, :silhouette) == 8.0
  edges = parts_by_edge(lines)
  expect [(0, 0, 10), (0, 1, 11), (0, 10, 11)].all(edge => edges.has(edge))
    and not edges.has((0, 0, 1))
}

test "a solid's face in the plane goes with its material" {
  lines = checked_section([step], -down, Section { ..cut_at(1.0), normal: down })
  expect outline_lengths(lines, :visible) == [12.0]
  expect lines.all(line => line.points.all(point => point.x.abs() <= 2.0 + 1e-12))
  expect checked_section([block], each(down, oblique), cut_at(0.0)).is_empty()
}

test "a two-sided sheet is open, so it stays in the plane" {
  back = each([[0, 3, 2], [0, 1, 3]], [[0, 1, 2], [1, 3, 2]])
  sheet = Mesh { ..block, triangles: block.triangles[..2] + back }
  expect length(checked_section([sheet], down, cut_at(0.0)), :visible, :border) == 16.0
}

test "boxes of one mesh that the plane parts have a cut face only if they shared a face" {
  stacked = one_mesh([block, box(vec3(0.0, 0.0, 4.0), vec3(4.0, 4.0, 8.0))])
  expect outline_lengths(checked_section([stacked], down, cut_at(4.0)), :visible) == [16.0]

  hinged = one_mesh([block, box(vec3(4.0, 0.0, 4.0), vec3(8.0, 4.0, 8.0))])
  lines = checked_section([hinged], down, cut_at(4.0))
  expect length(lines, :visible) == 16.0 and outline_lengths(lines, :visible) == []
}

test "a cut face hides what's behind it" {
  from_above = checked_section([block], down, cut_at(1.0))
  expect listed(from_above, 0, :hidden) == "0-1 0-2 1-3 2-3"
    and listed(from_above, 0, :visible) == ""

  lines = checked_section([block], vec3(-1.0, -1.0, -1.0), cut_at(1.0))
  expect listed(lines, 0, :hidden) == "0-1 0-2 0-4"
  expect listed(lines, 0, :visible) == "1-3 1-5 2-3 2-6 3-7"
}

test "a cavity stays open, and a part that lies in it shows" {
  hollow = one_mesh([box(vec3(-1.0, -1.0, -1.0), vec3(5.0, 5.0, 5.0)), block])
  lines =
    checked_section([hollow, box(vec3(1.0, 1.0, 0.0), vec3(2.0, 2.0, 1.0))], down, cut_at(3.0))
  expect outline_lengths(lines, :visible) == [16.0, 24.0]
  expect listed(lines, 1, :visible) == "4-5 4-6 5-7 6-7"
}

test "a whole mesh that pierces a cut face is hidden from where it goes in" {
  spike = Mesh {
    vertices: [vec3(1.0, 1.0, 1.0), vec3(3.0, 1.0, 5.0), vec3(3.0, 3.0, 5.0)],
    triangles: [[0, 1, 2]],
  }

  lines = checked_section([block, spike], down, Section { ..cut_at(2.0), left_whole: [1] })
  expect listed(lines, 1, :hidden) == "0-1:0..0.25 0-2:0..0.25"
}

test "a lid goes with its material, even where it rests on a shell of the same mesh" {
  lid = box(vec3(-0.5, -0.5, 4.0), vec3(4.5, 4.5, 5.0))
  lines = checked_section([one_mesh([block, lid])], down, cut_at(4.0))
  expect lines.all(
    line => line.points.all(point => (point - 2.0).max_abs_component() <= 2.0 + 1e-12)
  )
}

// The sliver fills the seam where vertex 8 lies halfway along an edge of the top.
test "a sliver in the plane leaves no line of its own" {
  var mesh = block
  mesh.vertices.push(vec3(2.0, each(0.0, 1e-7, -1e-7), 4.0))
  mesh.triangles[2] = [4, 8, 7]
  mesh.triangles.extend([[8, 5, 7], [4, 5, 8]])
  expect checked_section([mesh], oblique, cut_at(4.0), tolerance: 1e-5)
    == checked_drawing([mesh], oblique, tolerance: 1e-5)
  expect checked_section([mesh], oblique, Section { ..cut_at(4.0), normal: down }, tolerance: 1e-5)
    .is_empty()

  flap = Mesh { ..mesh, triangles: [[4, 8, 0], [8, 5, 0], [4, 5, 8]] }
  expect checked_section([flap], oblique, Section { ..cut_at(4.0), normal: down }, tolerance: 1e-5)
    .is_empty()
}
