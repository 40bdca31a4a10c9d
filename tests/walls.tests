// Lines that are right behind a wall that's seen edge on, in models that were rounded to F32.

import hiddenline { Mesh, Polyline }
import random
import vectors { Vec3, vec3 }
import extra/space { Quat }
import ../demo/solids { cylinder, lathe, moved }
import ./checks { checked_drawing, listed }

// Turns the meshes and the view together, so that rounding tilts each upright wall a little.
fn from_above(meshes: [Mesh], rotation: Vec3<F64>) -> List<Polyline> {
  turn = Quat.from_rotation_vector(rotation)
  given = meshes.map(mesh => moved(mesh, point => turn.rotate(point).to_f32().to_f64()))
  checked_drawing(given, turn.rotate(vec3(0.0, 0.0, -1.0)), 30.0, 1e-5)
}

test "a pin under a plate doesn't show through the wall of a boss that's just as wide" {
  plate = lathe([(0.0, 0.0), (2.0, 0.0), (2.0, 0.2), (1.0, 0.2), (1.0, 3.0), (0.0, 3.0)], 24)
  lines = from_above([plate, cylinder(1.0, -2.0, 0.0, 24)], vec3(0.3, 0.9, 0.5))
  expect listed(lines, 1, :visible) == ""
}

test "nothing shows through a sheet of steps, whatever lines up with them" (seed: u64) {
  var rng = random.new(seed), profile = List<(F64, F64)>()
  for step in 0..5 {
    height = 4.0 * rng.float()
    profile.extend([(F64(step), height), (F64(step + 1), height)])
  }

  facets = 3 + rng.below(20)
  under = cylinder(F64(1 + rng.below(4)), -5.0, -0.001 - rng.float(), facets)
  rotation = vec3(rng.float(), rng.float(), rng.float()) * 3.0
  expect listed(from_above([lathe(profile, facets), under], rotation), 1, :visible) == ""
}
