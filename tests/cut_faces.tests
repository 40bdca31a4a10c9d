// Which meshes are solids, and where they get a cut face.

import hiddenline { Mesh, Section }
import vectors { vec3 }
import ../demo/solids { box }
import ./checks { length, parts_by_edge }
import ./section_checks {
  block, checked_section, cut_at, down, oblique, one_mesh, outline_lengths, step,
}

test "a solid's face in the plane stays if its material is kept, and isn't outlined" {
  lines = checked_section([step], down, cut_at(1.0))
  expect outline_lengths(lines, :visible) == [12.0]
  edges = parts_by_edge(lines)
  expect [(0, 0, 10), (0, 1, 11), (0, 10, 11)].all(edge => edges.has(edge))
    and not edges.has((0, 0, 1))
}

test "a solid's face in the plane goes with its material" {
  lines = checked_section([step], -down, Section { ..cut_at(1.0), normal: down })
  expect outline_lengths(lines, :visible) == [12.0]
  expect lines.all(line => line.points.all(point => point.x.abs() <= 2.0 + 1e-12))
  expect checked_section([block], each(down, oblique), cut_at(0.0)).is_empty()
}

test "a two-sided sheet is open, so it stays in the plane" {
  back = each([[0, 3, 2], [0, 1, 3]], [[0, 1, 2], [1, 3, 2]])
  sheet = Mesh { ..block, triangles: block.triangles[..2] + back }
  expect length(checked_section([sheet], down, cut_at(0.0)), :visible, :border) == 16.0
}

test "boxes of one mesh that the plane parts have a cut face only if they shared a face" {
  stacked = one_mesh([block, box(vec3(0.0, 0.0, 4.0), vec3(4.0, 4.0, 8.0))])
  expect outline_lengths(checked_section([stacked], down, cut_at(4.0)), :visible) == [16.0]

  hinged = one_mesh([block, box(vec3(4.0, 0.0, 4.0), vec3(8.0, 4.0, 8.0))])
  lines = checked_section([hinged], down, cut_at(4.0))
  expect length(lines, :visible) == 16.0 and outline_lengths(lines, :visible) == []
}
