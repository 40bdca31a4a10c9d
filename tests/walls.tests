// Lines that are right behind a steep wall, and so are near its plane however far away they are.

import hiddenline { Mesh, Polyline, Visibility }
import random
import vectors { Vec3, vec3 }
import extra/space { Quat }
import ../demo/solids { box, cylinder, lathe, moved }
import ./checks { checked_drawing, listed, parts_by_edge }

// Turns the meshes and the view together, so that rounding tilts each upright wall a little.
fn from_above(meshes: [Mesh], rotation: Vec3<F64>) -> List<Polyline> {
  turn = Quat.from_rotation_vector(rotation)
  given = meshes.map(mesh => moved(mesh, point => turn.rotate(point).to_f32().to_f64()))
  checked_drawing(given, turn.rotate(vec3(0.0, 0.0, -1.0)), 30.0, 1e-5)
}

test "a pin under a plate doesn't show through the wall of a boss that's just as wide" {
  plate = lathe([(0.0, 0.0), (2.0, 0.0), (2.0, 0.2), (1.0, 0.2), (1.0, 3.0), (0.0, 3.0)], 24)
  lines = from_above([plate, cylinder(1.0, -2.0, 0.0, 24)], vec3(0.3, 0.9, 0.5))
  expect listed(lines, 1, :visible) == ""
}

test "nothing shows through a sheet of steps, whatever lines up with them" (seed: u64) {
  var rng = random.new(seed), profile = List<(F64, F64)>()
  for step in 0..5 {
    height = 4.0 * rng.float()
    profile.extend([(F64(step), height), (F64(step + 1), height)])
  }

  facets = 3 + rng.below(20)
  under = cylinder(F64(1 + rng.below(4)), -5.0, -0.001 - rng.float(), facets)
  rotation = vec3(rng.float(), rng.float(), rng.float()) * 3.0
  expect listed(from_above([lathe(profile, facets), under], rotation), 1, :visible) == ""
}

// Two level treads, at z = 0 and 10, with a riser between them from x = 0 to `width`.
fn stepped_sheet(width: F64) -> Mesh {
  section = [(-10.0, 0.0), (0.0, 0.0), (width, 10.0), (10.0, 10.0)]
  Mesh {
    vertices: section.flat_map(((x, z)) => [vec3(x, -10.0, z), vec3(x, 10.0, z)]),
    triangles: [0, 2, 4].flat_map(a => [[a, a + 2, a + 3], [a, a + 3, a + 1]]),
  }
}

// Counts the second mesh's edges that have this visibility from end to end.
fn whole_edges(lines: [Polyline], visibility: Visibility) -> Int {
  parts_by_edge(lines)
    .count((name, parts) => name.0 == 1 and parts.all(part => part.visibility == visibility))
}

test "a buried bar doesn't show through a riser that's a little wider than the tolerance" {
  width = each(0.002, 0.0005, 0.001, 0.0011, 0.005, 0.01)
  bar = box(vec3(width * each(0.5, 0.0, 0.1, 0.9, 1.0), -5.0, -3.0), vec3(5.0, 5.0, -1.0))
  lines = checked_drawing([stepped_sheet(width), bar], vec3(0.0, 0.0, -1.0), 30.0, 0.001)
  expect listed(lines, 1, :visible) == "" and whole_edges(lines, :hidden) == 8
}

test "a box that's sunk into a tread by the tolerance still only touches it" {
  sunk = box(vec3(-8.0, -5.0, -0.001), vec3(-2.0, 5.0, 2.0))
  lines = checked_drawing([stepped_sheet(0.002), sunk], vec3(1.0, 1.0, -2.0), 30.0, 0.001)
  expect whole_edges(lines, :visible) == 9 and whole_edges(lines, :hidden) == 3
}
