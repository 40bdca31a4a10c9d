// The line along which a mesh is cut.

import hiddenline { Polyline, Section }
import vectors { vec3 }
import ../demo/solids { box }
import ./helpers/measures { length, listed, outline_lengths, parts_by_edge }
import ./helpers/section_checks { checked_section }
import ./helpers/shapes { block, cut_at, down, oblique, one_mesh }

fn is_closed(line: Polyline) -> Bool { line.points.first() == line.points.last() }

test "a cut block has one closed outline" {
  lines = checked_section([block], down, cut_at(1.0))
  [outline] = lines.filter(line => line.kind == :cut_outline) else panic("there's one outline")
  expect is_closed(outline) and outline_lengths(lines, :visible) == [16.0]
  expect outline.triangles.sorted() == [4, 5, 6, 7, 8, 9, 10, 11]
}

test "an outline is hidden where it's behind something, and isn't drawn end on" {
  above = checked_section([block], vec3(-1.0, -1.0, -1.0), cut_at(1.0), each(30.0, 180.0))
  expect outline_lengths(above, :visible) == [13.064] and outline_lengths(above, :hidden) == []

  below = checked_section([block], vec3(1.0, 1.0, 1.0), cut_at(1.0))
  expect outline_lengths(below, :visible) == [6.532] and outline_lengths(below, :hidden) == [6.532]

  level = checked_section([block], vec3(0.0, 1.0, 0.0), cut_at(1.0))
  expect outline_lengths(level, :visible) == [4.0] and outline_lengths(level, :hidden) == [4.0]
}

test "an edge or a flat diagonal in the plane is drawn once, as outline" {
  section = Section { ..cut_at(0.0), normal: vec3(1.0, -1.0, 0.0) }
  lines = checked_section([block], vec3(-1.0, 1.0, 0.0), section)
  expect outline_lengths(lines, :visible) == [19.314]
  expect parts_by_edge(lines).keys().sorted()
    == [(0, 0, 2), (0, 2, 3), (0, 2, 6), (0, 4, 6), (0, 6, 7)]
}

test "an open mesh is outlined, and what's inside it shows" {
  var hood = box(vec3(0.0, 0.0, 0.0), vec3(6.0, 6.0, 6.0))
  hood.triangles.remove_range(0, 2)
  lines = checked_section([hood, box(vec3(1.0, 1.0, 1.0), vec3(2.0, 2.0, 2.0))], down, cut_at(3.0))
  expect outline_lengths(lines, :visible) == [24.0]
  expect listed(lines, 1, :visible) == "4-5 4-6 5-7 6-7"
}

test "an open mesh's face in the plane stays, and is outlined where others were cut off it" {
  var tray = block
  tray.triangles.remove_range(2, 6)
  lines = checked_section([tray], down, cut_at(0.0))
  expect outline_lengths(lines, :visible) == [12.0] and length(lines, :visible, :border) == 4.0
  expect checked_section([tray], oblique, cut_at(4.0)).all(line => line.kind != :cut_outline)
}

test "an outline carries on across a triangle without area, and a repeated one" {
  var mesh = block
  mesh.vertices.push(vec3(4.0, 0.0, each(0.5, 1.0, 2.0)))
  mesh.triangles[4] = [0, 1, 8]
  mesh.triangles.extend([[0, 8, 5], [1, 5, 8]])
  if each(false, true) { mesh.triangles.push([2, 7, 6]) }
  lines = checked_section([mesh], down, cut_at(1.0))
  expect outline_lengths(lines, :visible) == [16.0]
  expect lines.all(line => line.kind != :cut_outline or is_closed(line))
}

test "an edge along the outline of a shell that it touches isn't drawn, if they're one mesh" {
  lug = box(vec3(4.0, 1.0, 0.0), vec3(5.0, 3.0, 1.0))
  joined = parts_by_edge(checked_section([one_mesh([lug, block])], down, cut_at(1.0)))
  expect joined.has((0, 4, 5)) and not joined.has((0, 4, 6))
  expect parts_by_edge(checked_section([lug, block], down, cut_at(1.0))).has((0, 4, 6))
}
