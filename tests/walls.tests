// Lines that are right behind a steep wall, and so are near its plane however far away they are.

import hiddenline { Mesh, Polyline, Visibility }
import random
import vectors { vec3 }
import extra/space { Quat }
import ../demo/solids { box, cylinder, lathe, moved, sphere }
import ./helpers/chance { random_turn }
import ./helpers/checks { checked_drawing }
import ./helpers/measures { listed, parts_by_edge }
import ./helpers/shapes { one_mesh }

// Turns the meshes and the view together, so that rounding tilts each upright wall a little.
fn from_above(meshes: [Mesh], turn: Quat<F64>) -> List<Polyline> {
  given = meshes.map(mesh => moved(mesh, point => turn.rotate(point).to_f32().to_f64()))
  checked_drawing(given, turn.rotate(vec3(0.0, 0.0, -1.0)), 30.0, 1e-5)
}

test "a pin under a plate doesn't show through the wall of a boss that's just as wide" {
  plate = lathe([(0.0, 0.0), (2.0, 0.0), (2.0, 0.2), (1.0, 0.2), (1.0, 3.0), (0.0, 3.0)], 24)
  turn = Quat.from_rotation_vector(vec3(0.3, 0.9, 0.5))
  lines = from_above([plate, cylinder(1.0, -2.0, 0.0, 24)], turn)
  expect listed(lines, 1, :visible) == ""
}

test "nothing shows through a sheet of steps, whatever lines up with them" (seed: u64) {
  var rng = random.new(seed), profile = List<(F64, F64)>()
  for step in 0..5 {
    height = 4.0 * rng.float()
    profile.extend([(F64(step), height), (F64(step + 1), height)])
  }

  facets = 3 + rng.below(20)
  under = cylinder(F64(1 + rng.below(4)), -5.0, -0.001 - rng.float(), facets)
  turn = random_turn(edit rng)
  expect listed(from_above([lathe(profile, facets), under], turn), 1, :visible) == ""
}

// Two level treads, at z = 0 and 10, with a riser between them from x = 0 to `width`.
fn stepped_sheet(width: F64) -> Mesh {
  section = [(-10.0, 0.0), (0.0, 0.0), (width, 10.0), (10.0, 10.0)]
  Mesh {
    vertices: section.flat_map(((x, z)) => [vec3(x, -10.0, z), vec3(x, 10.0, z)]),
    triangles: [0, 2, 4].flat_map(a => [[a, a + 2, a + 3], [a, a + 3, a + 1]]),
  }
}

// Counts the second mesh's edges that have this visibility from end to end.
fn whole_edges(lines: [Polyline], visibility: Visibility) -> Int {
  parts_by_edge(lines)
    .count((name, parts) => name.0 == 1 and parts.all(part => part.visibility == visibility))
}

test "a buried bar doesn't show through a riser that's a little wider than the tolerance" {
  width = each(0.002, 0.0005, 0.001, 0.0011, 0.005, 0.01)
  bar = box(vec3(width * each(0.5, 0.0, 0.1, 0.9, 1.0), -5.0, -3.0), vec3(5.0, 5.0, -1.0))
  lines = checked_drawing([stepped_sheet(width), bar], vec3(0.0, 0.0, -1.0), 30.0, 0.001)
  expect listed(lines, 1, :visible) == "" and whole_edges(lines, :hidden) == 8
}

test "nor through one that's narrower than rounding, when it's crossed at a slant" {
  bar = moved(box(vec3(0.0, -5.0, -3.0), vec3(5.0, 5.0, -1.0)), p => p + vec3(p.y * 0.01, 0.0, 0.0))
  lines = checked_drawing([stepped_sheet(5e-12), bar], vec3(0.0, 0.0, -1.0))
  expect listed(lines, 1, :visible) == ""
}

test "a box that's sunk into a tread by the tolerance still only touches it" {
  sunk = box(vec3(-8.0, -5.0, -0.001), vec3(-2.0, 5.0, 2.0))
  lines = checked_drawing([stepped_sheet(0.002), sunk], vec3(1.0, 1.0, -2.0), 30.0, 0.001)
  expect whole_edges(lines, :visible) == 9 and whole_edges(lines, :hidden) == 3
}

// Each part has some of its outline right under the riser. The round ones may be fine curves.
test "a covered part has no visible line, however steep its cover is" (seed: u64) {
  set_time_limit(120s)
  var rng = random.new(seed)
  tolerance = [0.0, 0.02 * rng.float(), 0.02 * 1e-6.pow(rng.float())][rng.below(3)]
  width = max(tolerance, 3e-11) * 0.01 * 1e4.pow(rng.float())
  shape = match rng.below(3) {
    0 => box(vec3(-1.0, -1.0, -1.0), vec3(1.0, 1.0, 1.0))
    1 => moved(cylinder(1.0, -1.0, 1.0, 100), p => vec3(p.x, p.z, p.y))
    else => sphere(1.0, 40)
  }

  place = vec3(1.0 + width * rng.float(), rng.float(), -1.1 - 3.0 * rng.float())
  (sheet, part) = (stepped_sheet(width), moved(shape, point => point + place))
  meshes: List<Mesh> = if rng.below(2) == 0 { [sheet, part] } else { [one_mesh([sheet, part])] }
  lines = checked_drawing(meshes, vec3(0.0, 0.0, -1.0), 180.0 * rng.float(), tolerance)
  for line in lines.filter(line => line.visibility == :visible) {
    expect line.sources.all(source => source.mesh == 0 and source.edge.1 < sheet.vertices.size)
  }
}

// At a low angle, the triangle that's in front of a sunk edge often isn't the one that it touches.
test "a box that touches a floor isn't hidden at the floor's seams" (seed: u64) {
  var rng = random.new(seed)
  floor = lathe(List.filled_by(10, ring => (F64(ring), 0.0)), 8 + rng.below(20))
  sunk = box(vec3(-3.0, -2.0, -0.0019 * rng.float()), vec3(2.0, 4.0, 2.0))
  direction = vec3(1.0, 0.2 + rng.float(), -0.02 - 0.3 * rng.float())
  lines = checked_drawing([floor, sunk], direction, 30.0, 0.001)
  expect whole_edges(lines, :visible) == 9 and whole_edges(lines, :hidden) == 3
}
