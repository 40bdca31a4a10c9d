// Hatching that can be worked out by hand.

import hiddenline { Mesh, Polyline, Section, View, draw_section }
import random
import vectors { vec3 }
import ../demo/solids { box, cylinder, lathe, moved }
import ./helpers/chance { random_turn }
import ./helpers/checks { checked_drawing, refusal }
import ./helpers/flaws { loosened, wind_at_random }
import ./helpers/measures { hatches, length, outline_lengths, tally }
import ./helpers/section_checks { checked_section }
import ./helpers/shapes { block, cut_at, down, one_mesh, step }

const bush = lathe([(1.0, 0.0), (3.0, 0.0), (3.0, 4.0), (1.0, 4.0), (1.0, 0.0)], 32)
const ahead = vec3(0.0, 1.0, 0.0)
const lengthwise = Section { ..cut_at(0.0), normal: -ahead }

fn level(section: Section) -> Section { Section { ..section, angles: Map.of_pairs([(0, 0.0)]) } }

fn heights(lines: [Polyline]) -> List<F64> {
  hatches(lines).map(line => line.points[0].y.round_to(6))
}

test "hatch lines lie at multiples of the spacing from the origin" {
  lines = checked_section([block], down, cut_at(1.0))
  expect tally(lines) == (5, 16.284)
  expect hatches(lines).map(it => ((it.points[0].y - it.points[0].x) / 2.0.sqrt()).round_to(9))
    == [-2.0, -1.0, 0.0, 1.0, 2.0]

  angles = Map.of_pairs([(0, each(0.0, 180.0, -360.0, 9e18))])
  flat = checked_section([block], down, Section { ..cut_at(1.0), angles })
  expect tally(flat) == (3, 12.0) and heights(flat) == [1.0, 2.0, 3.0]

  far = checked_section(
    [moved(block, p => p + vec3(0.0, 1e6 + 0.5, 0.0))],
    down,
    level(cut_at(1.0)),
  )
  expect heights(far) == [1e6 + 1.0, 1e6 + 2.0, 1e6 + 3.0, 1e6 + 4.0]
}

test "a cut face is hatched at a slant, but not from behind or edge on" {
  expect tally(checked_section([block], vec3(-1.0, -1.0, -1.0), cut_at(1.0))) == (4, 9.321)
  expect tally(checked_section([block], each(vec3(1.0, 1.0, 1.0), ahead), cut_at(1.0))) == (0, 0.0)
}

fn expect_halved_bush(lines: [Polyline]) {
  expect outline_lengths(lines, :visible) == [12.0, 12.0] and outline_lengths(lines, :hidden) == []
  expect lines.all(line => line.kind != :cut_outline or line.points.first() == line.points.last())
  expect tally(lines) == (6, 12.0)
  expect hatches(lines).all(line => (line.points[0].x + line.points[1].x).abs().is_near(4.0, 1e-4))
}

test "a bush that's cut along its edges has no hatching in its bore" {
  expect_halved_bush(checked_section([bush], ahead, level(lengthwise)))
}

test "nor has one of loose triangles, or one that's turned and rounded" (seed: u64) {
  var rng = random.new(seed), loose = loosened(bush)
  wind_at_random(edit loose, edit rng)
  expect_halved_bush(checked_section([loose], ahead, level(lengthwise)))

  turn = random_turn(edit rng)
  rounded =
    moved(if rng.below(2) == 0 { bush } else { loose }, p => turn.rotate(p).to_f32().to_f64())
  section = Section { ..level(lengthwise), normal: turn.rotate(-ahead) }
  expect_halved_bush(
    checked_section([rounded], turn.rotate(ahead), section, 30.0, 1e-5, turn.rotate(-down))
  )
}

test "a shaft is hatched the other way from its bush, unless it's left whole" {
  meshes = [bush, cylinder(1.0, -1.0, 5.0, 32)]
  both = checked_section(meshes, ahead, lengthwise)
  expect tally(both, 0) == (9, 15.698) and tally(both, 1) == (6, 12.284)

  lines = checked_section(meshes, ahead, Section { ..lengthwise, left_whole: [1] })
  expect lines.filter(line => line.sources.is_empty())
    == both.filter(line => line.sources.is_empty() and line.mesh == 0)
}

test "only a mesh that's left whole breaks the hatching from in front" {
  meshes = [block, box(vec3(1.0, 0.5, 5.0), vec3(3.0, 2.5, 6.0))]
  lines = checked_section(meshes, down, level(cut_at(1.0)))
  expect tally(lines) == (3, 12.0) and lines.all(line => line.mesh == 0)

  broken = checked_section(meshes, down, Section { ..level(cut_at(1.0)), left_whole: [1] })
  expect tally(broken) == (5, 8.0) and heights(broken) == [1.0, 1.0, 2.0, 2.0, 3.0]
  expect broken.any(line => line.mesh == 1)
}

test "a face in the plane isn't hatched" {
  expect tally(checked_section([step], down, level(cut_at(1.0)))) == (3, 6.0)
  expect tally(checked_section([step], -down, Section { ..level(cut_at(1.0)), normal: down }))
    == (3, 6.0)
}

test "nor is a cavity or an open mesh" {
  var outer = box(vec3(0.0, 0.0, 0.0), vec3(6.0, 6.0, 6.0))
  hollow = one_mesh([outer, box(vec3(2.0, 2.0, 2.0), vec3(4.0, 4.0, 4.0))])
  lines = checked_section([hollow], down, level(cut_at(3.0)))
  expect outline_lengths(lines, :visible) == [8.0, 24.0]
  expect tally(lines) == (8, 24.0) and heights(lines) == [1.0, 2.0, 2.0, 3.0, 3.0, 4.0, 4.0, 5.0]

  outer.triangles.remove_range(0, 2)
  expect tally(checked_section([outer], down, level(cut_at(3.0)))) == (0, 0.0)
}

test "a mesh is a solid just if each edge has an even number of faces" {
  pair = one_mesh([block, moved(block, p => p + vec3(0.0, 4.0, 0.0))])
  expect heights(checked_section([pair], down, level(cut_at(1.0))))
    == [1.0, 2.0, 3.0, 5.0, 6.0, 7.0]

  walled = Mesh { ..block, triangles: block.triangles + [[0, 3, 7], [0, 7, 4]] }
  expect tally(checked_section([walled], down, cut_at(1.0))) == (0, 0.0)
}

test "a line is left out if it's within the tolerance of running along the outline or touching it" {
  (gap, extra) = each((0.009, 0), (0.011, 1))
  lower = moved(block, p => p - vec3(0.0, gap, 0.0))
  expect tally(checked_section([lower], down, level(cut_at(1.0)), tolerance: 0.01)).0 == 3 + extra

  diamond = moved(block, p => vec3(p.x - p.y, (p.x + p.y) / 2.0 - gap, p.z))
  expect tally(checked_section([diamond], down, level(cut_at(1.0)), tolerance: 0.01)).0 == 3 + extra
}

test "a spacing is refused if it's too fine, but not for the gaps between cut faces" {
  fine = Section { ..level(cut_at(1.0)), spacing: each(1e-9, 5e-324, 3.99e-6) }
  expect draw_section([block], View(down), fine, 30.0) fails :spacing_too_fine
  expect draw_section([block], View(ahead), fine, 30.0) succeeds

  apart = one_mesh([block, moved(block, p => p + vec3(0.0, 1e8, 0.0))])
  expect tally(checked_section([apart], down, level(cut_at(1.0)))) == (6, 24.0)
}

test "the widest spacing leaves the line through the origin" {
  scale = each(1.0, 1e-300)
  section = Section { ..cut_at(scale), spacing: F64.max_value() }
  expect hatches(checked_section([moved(block, p => p * scale)], down, section)).size == 1
}

test "shells of one mesh that touch in the plane are hatched where they overlap" {
  (low, high, area) = each((1.0, 3.0, 4.0), (-1.0, 5.0, 16.0), (1.0, 5.0, 9.0), (0.0, 4.0, 16.0))
  pile = one_mesh([block, box(vec3(low, low, 4.0), vec3(high, high, 5.0))])
  direction = each(down, -down)
  section = Section { ..level(cut_at(4.0)), normal: -direction }
  lines = checked_section([moved(pile, p => p + vec3(0.0, 0.5, 0.0))], direction, section)
  expect tally(lines).1 == area and outline_lengths(lines, :visible) == [4.0 * area.sqrt()]
}

test "repeated triangles and stray slivers don't open a solid" {
  var mesh = block
  mesh.vertices.extend([vec3(0.0, 0.0, 2.0), vec3(0.0, 0.0, 3.0)])
  extras: List<List<[Int; 3]>> = [
    [[5, 1, 0]],
    block.triangles,
    [[0, 8, 4]],
    [[0, 8, 4], [8, 9, 4], [4, 8, 0]],
  ]
  mesh.triangles.extend(extras[each(0..4)])
  lines = checked_section([mesh], down, level(cut_at(1.0)))
  expect tally(lines) == (3, 12.0) and outline_lengths(lines, :visible) == [16.0]
  expect checked_section([mesh], down, cut_at(4.0)) == checked_drawing([mesh], down)
}

test "a face within the tolerance of the plane is in it" {
  (offset, width) = each((-0.011, 4.0), (-0.009, 2.0), (0.009, 2.0))
  lines = checked_section([step], down, level(cut_at(1.0 + offset)), tolerance: 0.01)
  expect tally(lines) == (3, 3.0 * width)
    and outline_lengths(lines, :visible) == [8.0 + 2.0 * width]
}

const halfway = Section { ..cut_at(2.0), spacing: 0.5 }

test "a T-junction takes away the cut face, until it's filled" {
  var mesh = block
  mesh.vertices.push(vec3(2.0, 0.0, 0.0))
  mesh.triangles[4] = [0, 8, 5]
  mesh.triangles.push([8, 1, 5])
  open = checked_section([mesh], down, halfway)
  expect outline_lengths(open, :visible) == [16.0] and tally(open) == (0, 0.0)
  expect length(open, :visible, :border) == 8.0

  mesh.triangles.push([0, 1, 8])
  filled = checked_section([mesh], down, halfway)
  expect filled.all(line => line.kind != :border) and tally(filled) == (11, 32.225)
}

// Says whether any hatching is inside the square from (`low`, `low`) to (`high`, `high`).
fn is_hatched_in(lines: [Polyline], low: F64, high: F64) -> Bool {
  hatches(lines)
    .flat_map(
      line => List.filled_by(101, at => line.points[0].mix(line.points[1], F64(at) / 100.0))
    )
    .any(point => [point.x, point.y].all(it => low + 1e-9 < it < high - 1e-9))
}

test "a body that fills a cavity is hatched only if it's a mesh of its own" {
  core = box(vec3(1.0, 1.0, 1.0), vec3(3.0, 3.0, 3.0))
  together = checked_section([one_mesh([block, core, core])], down, halfway)
  expect tally(together) == (16, 24.083) and not is_hatched_in(together, 1.0, 3.0)

  apart = checked_section([one_mesh([block, core]), core], down, halfway)
  expect hatches(apart, 0) == hatches(together) and tally(apart, 1) == (6, 7.971)
}

test "two bodies of one mesh aren't hatched where they intersect" {
  pair = one_mesh([block, box(vec3(2.0, 2.0, 1.0), vec3(6.0, 6.0, 3.0))])
  lines = checked_section([pair], down, halfway)
  expect tally(lines) == (22, 48.167) and not is_hatched_in(lines, 2.0, 4.0)
  expect length(lines, :visible, :cut_outline) == 32.0 and outline_lengths(lines, :hidden) == []
}

test "the hatch angle of a mesh that's left whole is checked, and not used" {
  uncut = Section { ..halfway, left_whole: [0], angles: Map.of_pairs([(0, 10.0)]) }
  expect checked_section([block], down, uncut) == checked_drawing([block], down)

  bad = Section { ..uncut, angles: Map.of_pairs([(0, F64.infinity())]) }
  expect refusal([block], section: bad) == "the hatch angle of mesh 0 must be finite"
}
