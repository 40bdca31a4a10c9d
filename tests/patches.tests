// Patch lines, in small scenes whose drawings can be worked out by hand.

import hiddenline { BadPatches, Mesh, Polyline, Section, View, Visibility, draw, draw_section }
import random
import vectors { Vec3, vec3 }
import ../demo/solids { box, lathe, moved }
import ./helpers/chance { random_turn }
import ./helpers/checks { checked_drawing, refusal }
import ./helpers/flaws { loosened, wind_at_random }
import ./helpers/measures { Part, length, listed, parts_by_edge }
import ./helpers/section_checks { checked_section }
import ./helpers/shapes { cut_at, down, prism, quarter, slant }

// A block from 0 to 4, whose edge at x = z = 4 is rounded. The round is one patch, and so is each
// flat side and each end.
fn rounded_block(radius: F64, facets: Int) -> Mesh {
  round = quarter(4.0 - radius, radius, facets).map(((x, z)) => (x, 4.0 - radius + z))
  mesh = prism([(0.0, 0.0), (4.0, 0.0)] + round + [(0.0, 4.0)])

  // A side's triangle starts at the profile's point for that side. Odd vertices are at the far end.
  sides = [0, 1] + List.filled(facets, 2) + [3, 4]
  patches = mesh.triangles.map(([a, b, c]) => {
    if a % 2 == b % 2 == c % 2 { 5 + a % 2 } else { sides[a / 2] }
  })

  Mesh { ..mesh, patches }
}

// It runs from y = 0 to 3, with a round of four facets from (x, z) = (4, 2) to (2, 4). Its
// edges at those two places are 4-5 and 12-13.
fn bar() -> Mesh {
  moved(rounded_block(2.0, 4), p => vec3(p.x, 0.75 * p.y, p.z))
}

fn patch_lines(lines: [Polyline]) -> List<Polyline> {
  lines.filter(line => line.kind == :patch_line)
}

// The visibility of each patch line, and its length to three places.
fn summary(lines: [Polyline]) -> List<(Visibility, F64)> {
  patch_lines(lines).map(line => (line.visibility, length([line], line.visibility).round_to(3)))
}

test "a round has a patch line along each side, and nothing between its facets" {
  lines = checked_drawing([bar()], slant)
  expect summary(lines) == [(:visible, 2.449), (:visible, 2.449)]
  expect listed(patch_lines(lines), 0, :visible) == "12-13 4-5"
  expect [6, 8, 10].all(near => not parts_by_edge(lines).has((0, near, near + 1)))
}

test "they're hidden from behind, and aren't drawn end on" {
  expect summary(checked_drawing([bar()], -slant)) == [(:hidden, 2.449), (:hidden, 2.449)]
  expect summary(checked_drawing([bar()], vec3(0.0, 1.0, 0.0))) == []
}

test "a crease or a silhouette between two patches stays one" {
  (sharp, blunt) = (checked_drawing([bar()], slant, 10.0), checked_drawing([bar()], slant, 180.0))
  creases = parts_by_edge(sharp.filter(line => line.kind == :crease))
  expect summary(sharp) == [] and creases.has((0, 4, 5)) and creases.has((0, 12, 13))
  expect length(blunt, :visible, :patch_line).round_to(3) == 11.097
  expect length(blunt, :hidden, :patch_line).round_to(3) == 8.981
  for lines in [sharp, blunt] {
    expect Visibility.all.sum(it => length(lines, it, :silhouette)).round_to(3) == 17.629
  }
}

test "from above, one side of the round is a silhouette" {
  lines = checked_drawing([bar()], down)
  expect parts_by_edge(lines.filter(line => line.kind == :silhouette)).has((0, 4, 5))
  expect summary(lines) == [(:visible, 3.0)] and listed(patch_lines(lines), 0, :visible) == "12-13"
}

test "a mesh with no patch numbers hides part of a patch line" {
  lines = patch_lines(checked_drawing([bar(), box(vec3(1.0, 1.0, 5.0), vec3(3.0, 2.0, 6.0))], down))
  expect lines.size == 3
  expect listed(lines, 0, :visible) == "12-13:0..0.3333 12-13:0.6667..1"
  expect listed(lines, 0, :hidden) == "12-13:0.3333..0.6667"
}

test "a fine round loses its patch lines once its first facets are flat to within the tolerance" {
  (tolerance, count) = each((0.0, 2), (0.0001, 2), (0.01, 0))
  lines = checked_drawing([rounded_block(0.2, 16)], slant, 30.0, tolerance)
  expect summary(lines) == List.filled(count, (Visibility.visible, 3.266))
  expect length(lines, :visible, :crease).round_to(3) == 6.499
}

fn boss() -> Mesh {
  fillet = quarter(0.0, 1.0, 4).map(((cos, sin)) => (3.0 - sin, 2.0 - cos))
  profile = [(0.0, 0.0), (4.0, 0.0), (4.0, 1.0)] + fillet + [(2.0, 4.0), (0.0, 4.0)]
  lathe(profile, 32, patches: [0, 1, 2, 3, 3, 3, 3, 4, 5])
}

fn expect_ring(mesh: Mesh, above: Vec3<F64>, tolerance: F64) {
  for (direction, visibility) in [(above, Visibility.visible), (-above, Visibility.hidden)] {
    lines = patch_lines(checked_drawing([mesh], direction, 30.0, tolerance))
    expect summary(lines) == [(visibility, 18.819)]
    expect lines[0].sources.size == 32
      and (lines[0].points[0] - lines[0].points[32]).length() <= 1e-14
    expect lines[0].points.all(point => point.length().is_near(3.0, 1e-6))
  }
}

test "a boss has a closed patch line round the foot of its fillet" {
  expect_ring(boss(), down, 0.0)
}

test "even with loose triangles, or turned and rounded to F32s" (seed: u64) {
  set_time_limit(120s)
  var rng = random.new(seed)
  var loose = loosened(boss())
  wind_at_random(edit loose, edit rng)
  expect_ring(loose, down, 0.0)

  turn = random_turn(edit rng)
  for mesh in [boss(), loose] {
    expect_ring(moved(mesh, p => turn.rotate(p).to_f32().to_f64()), turn.rotate(down), 0.00001)
  }
}

test "a section trims a patch line" {
  section = Section { point: vec3(0.0, 1.0, 0.0), normal: vec3(0.0, -1.0, 0.0), spacing: 1.0 }
  lines = patch_lines(checked_section([bar()], slant, section))
  expect summary(lines) == [(:visible, 1.633), (:visible, 1.633)]
  for edge in [(0, 4, 5), (0, 12, 13)] {
    [Part { from, to, .. }] = parts_by_edge(lines)[edge] else panic("it's all visible")
    expect from.is_near(1.0 / 3.0, 1e-12) and to == 1.0
  }
}

test "one that lies along the cut outline is drawn only as that" {
  lines = checked_section([bar()], slant, cut_at(2.0))
  expect summary(lines) == [] and not parts_by_edge(lines).has((0, 4, 5))

  [outline] = lines.filter(line => line.kind == :cut_outline) else panic("there's one outline")
  expect [4, 5].all(at => outline.points.has(View(slant).project(bar().vertices[at])))
}

// Two panels that meet along the edge 2-3, where the second rises by `rise` over a run of 4.
fn sheet(rise: F64) -> Mesh {
  Mesh {
    vertices: [(0.0, 0.0), (4.0, 0.0), (8.0, rise)].flat_map(((x, z)) => [
      vec3(x, 0.0, z),
      vec3(x, 3.0, z),
    ]),
    triangles: [[0, 2, 3], [0, 3, 1], [2, 4, 5], [2, 5, 3]],
    patches: [1, 1, 2, 2],
  }
}

test "of faces that lie on top of each other, the first gives the patch" {
  front = sheet(1.0)
  triangles = front.triangles + front.triangles.map(([a, b, c]) => [a, c, b])
  (patches, expected) = each(
    ([1, 1, 1, 1, 2, 2, 2, 2], ""),
    ([-5, -5, 7, 7, 3, 3, 3, 3], "2-3"),
    ([3, 3, 3, 3, -5, -5, 7, 7], ""),
  )

  lines = checked_drawing([Mesh { ..front, triangles, patches }], down)
  expect listed(patch_lines(lines), 0, :visible) == expected
  expect summary(lines) == if expected == "" { [] } else { [(:visible, 3.0)] }
  expect length(lines, :visible, :border) == 22.0
}

test "a triangle without area is in no patch, so the faces on each side are compared" {
  var mesh = sheet(1.0)
  mesh.vertices.push(vec3(4.0, 1.0, 0.0))
  mesh.triangles = [[2, 2, 3], [2, 6, 3], [0, 2, 3], [0, 3, 1], [2, 4, 5], [2, 5, 6], [6, 5, 3]]
  mesh.patches = [7, 8, 1, 1, 1, 1, 1]
  expect summary(checked_drawing([mesh], down)) == []

  (least, most) = (Int.min_value(), Int.max_value())
  mesh.patches = [least, each(least, most, 8), least, least, most, most, most]
  lines = patch_lines(checked_drawing([mesh], down))
  expect summary(lines) == [(:visible, 3.0)] and listed(lines, 0, :visible) == "2-6 3-6"
}

test "the gentlest bend has a patch line, unless it's flat to within the tolerance" {
  (rise, tolerance, is_drawn) = each(
    (0.01, 0.001, true),
    (0.0002, 0.001, false),
    (1e-3, 0.01, false),
    (1e-9, 0.01, false),
    (0.01, 0.0, true),
    (1e-3, 0.0, true),
    (0.0002, 0.0, true),
    (1e-9, 0.0, true),
  )

  lines = checked_drawing([sheet(rise * each(1.0, -1.0))], down, each(30.0, 180.0), tolerance)
  expect summary(lines) == if is_drawn { [(:visible, 3.0)] } else { [] }
}

test "a flat quad in F32s has only its border" {
  corners = [vec3(0.0, 0.0, 0.0), vec3(10.0, 0.0, 1.0), vec3(10.0, 10.0, 4.3), vec3(0.0, 10.0, 3.3)]
  quad = Mesh {
    vertices: corners.map(corner => corner.to_f32().to_f64()),
    triangles: [[0, 1, 2], [0, 2, 3]],
    patches: [1, 2],
  }

  lines = checked_drawing([quad], down, 30.0, each(0.00001, 0.001))
  expect lines.map(line => line.kind) == [:border] and length(lines, :visible) == 40.0
}

// SPEC.md's rule on flat diagonals comes before the patches.
test "faces in one plane have none, however they're turned and however far away" (seed: u64) {
  var rng = random.new(seed)
  turn = random_turn(edit rng)
  offset = vec3(5.0, -3.0, 1.0) * each(0.0, 1e8)
  mesh = moved(Mesh { ..sheet(0.0), patches: [1, 2, 3, 4] }, p => turn.rotate(p) + offset)
  lines = checked_drawing([mesh], turn.rotate(slant), each(0.0, 30.0), each(0.0, 0.01))
  expect lines.map(line => line.kind) == [:border]
}

test "an empty list, or one patch all over, is the same as no list" {
  plain = Mesh { vertices: bar().vertices, triangles: bar().triangles }
  mesh = Mesh { ..plain, patches: List.filled(each(0, plain.triangles.size), 9) }
  expect draw([mesh], View(slant), 30.0) == draw([plain], View(slant), 30.0)
}

test "a list of the wrong length is refused, with its mesh's number" {
  meshes = [bar(), Mesh { ..bar(), patches: List.filled(each(27, 29), 9) }]
  expect draw(meshes, View(slant), 30.0) fails BadPatches { mesh: 1, .. }
  expect draw_section(meshes, View(slant), cut_at(2.0), 30.0) fails BadPatches { mesh: 1, .. }
}

test "so is a list for a mesh with no triangles" {
  empty = Mesh { vertices: [], triangles: [], patches: [4] }
  expect refusal([empty]) == "mesh 0 has 1 patch number for 0 triangles"
}
