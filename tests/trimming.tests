// What a section removes and what it refuses.

import hiddenline { BadIndex, Mesh, Section, View, draw_section }
import vectors { vec3 }
import ../demo/solids { box, moved }
import ./helpers/checks { checked_drawing, refusal }
import ./helpers/measures { Part, listed, parts_by_edge }
import ./helpers/section_checks { checked_section }
import ./helpers/shapes { block, cut_at, down, oblique }

test "a trimmed edge has fractions of the whole edge, at any scale" {
  scale = each(1.0, 1e-300, 1e300)
  section = Section { ..cut_at(scale), spacing: scale }
  lines = checked_section([moved(block, p => p * scale)], vec3(-1.0, -1.0, -1.0), section)
  edges = parts_by_edge(lines)
  for low in 0..4 {
    [Part { from, to, visibility }] = edges.get((0, low, low + 4)) else panic("it has one part")
    expect from == 0.0 and to.is_near(0.25, 1e-15)
    expect (visibility == :hidden) == (low == 0)
  }

  expect edges.keys().all(((_, low, _)) => low < 4)
}

test "what's removed isn't drawn and hides nothing, unless its mesh is left whole" {
  lid = box(vec3(-1.0, -1.0, 5.0), vec3(5.0, 5.0, 6.0))
  expect checked_section([block, lid], down, cut_at(4.5)) == checked_drawing([block], down)
  expect checked_section([block, lid], down, Section { ..cut_at(4.5), left_whole: [1] })
    == checked_drawing([block, lid], down)
}

test "a trimmed face hides things only with its kept part" {
  ramp = Mesh {
    vertices: [vec3(-9.0, -20.0, 5.0), vec3(-9.0, 20.0, 5.0), vec3(11.0, 0.0, 7.0)],
    triangles: [[0, 1, 2]],
  }

  expect listed(checked_section([block, ramp], down, cut_at(6.0)), 0, :visible)
    == "4-5:0.25..1 5-7 6-7:0.25..1"
}

test "a plane that removes nothing changes nothing" {
  direction = each(down, oblique)
  expect checked_section([block], direction, cut_at(each(4.0, 9.0)))
    == checked_drawing([block], direction)
  expect checked_section([], down, cut_at(1.0)).is_empty()
}

test "a plane is on a slanting face, even if its point is far along it" {
  wedge = moved(block, p => vec3(p.x, p.y, p.z - 3.0 * p.x - 7.0 * p.y))
  section = Section { point: vec3(1e9, 2e9, 4.0 - 17e9), normal: vec3(3.0, 7.0, 1.0), spacing: 1.0 }
  expect checked_section([wedge], down, section) == checked_drawing([wedge], down)
}

fn draw_block(section: Section) { _ = draw_section([block], View(down), section, 30.0) }

test "a bad section is refused" {
  good = cut_at(1.0)
  bad = each(F64.nan(), F64.infinity(), -F64.infinity())
  expect draw_block(Section { ..good, point: vec3(bad, 0.0, 1.0) }) fails :bad_point
  expect draw_block(Section { ..good, normal: vec3(0.0, bad, 1.0) }) fails :bad_normal
  expect draw_block(Section { ..good, normal: vec3(0.0, -0.0, 0.0) }) fails :zero_normal
  expect draw_block(Section { ..good, angles: Map.of_pairs([(0, bad)]) }) fails :bad_angle(0)
  expect draw_block(Section { ..good, spacing: each(bad, 0.0, -1.0) }) fails :bad_spacing
}

test "a mesh number that doesn't exist is refused" {
  (good, mesh) = (cut_at(1.0), each(1, -1))
  angles = Map.of_pairs([(mesh, 0.0)])
  expect draw_block(Section { ..good, angles }) fails :no_mesh_to_hatch(_)
  expect draw_block(Section { ..good, left_whole: [mesh] }) fails :no_mesh_to_leave_whole(_)
}

test "a section refuses what a plain drawing does" {
  (view, section) = (View(down), cut_at(1.0))
  expect draw_section([block], view, section, 181.0) fails :bad_crease_angle
  expect draw_section([block], view, section, 30.0, -1.0) fails :bad_tolerance
  expect draw_section([Mesh { ..block, vertices: [] }], view, section, 30.0) fails BadIndex { .. }
}

test "a refusal says what's wrong" {
  var broken = block
  broken.triangles[0] = [0, 1, 8]
  expect refusal([broken]) == "triangle 0 of mesh 0 names vertex 8, which doesn't exist"
  expect refusal([block], 181.0) == "the crease angle must be from 0 to 180 degrees"
  expect refusal([block], section: Section { ..cut_at(2.0), spacing: 0.5, left_whole: [1] })
    == "mesh 1 is to be left whole, but doesn't exist"
}
