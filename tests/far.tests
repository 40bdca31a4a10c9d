// Parts at survey coordinates, where F64s are rounded far more coarsely than near the origin.

import hiddenline { Mesh }
import vectors { Vec3, vec3 }
import ../demo/solids { box, moved }
import ./checks { checked_drawing, listed }

const site = vec3(400_000.0, -6_000_000.0, 300.0)

fn turned(p: Vec3<F64>) -> Vec3<F64> {
  (vec3(2.0, -1.0, 2.0) * p.x + vec3(2.0, 2.0, -1.0) * p.y + vec3(-1.0, 2.0, 2.0) * p.z) / 3.0
}

test "a bar's short edge is hidden right behind its long one" {
  bar = box(vec3(0.0, 0.0, 0.0), vec3(1.0, 2.0, 50.0))
  offset = site * each(0.0, 1.0)
  lines = checked_drawing([moved(bar, p => offset + turned(p))], vec3(-1.0, 1.0, 0.0))
  expect listed(lines, 0, :hidden) == "0-4 2-6 4-5 4-6 6-7"
}
