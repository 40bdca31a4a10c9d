// Quads that are flat as they're given, and are bent by joining their corners to others.

import vectors { vec3 }
import ../demo/solids { box }
import ./checks { checked_drawing, parts_by_edge }

const tolerance = 0.001

test "a flat lid has no diagonal, though the rim that it's joined to is warped" {
  var tin = box(vec3(0.0, 0.0, 0.0), vec3(1.0, 1.0, 1.0))
  tin.triangles.retain(corners => corners.any(corner => corner < 4))
  tin.vertices.append(copy tin.vertices[4..])
  tin.triangles.extend([[8, 9, 11], [8, 11, 10]])
  for at, way in [1.0, -1.0, -1.0, 1.0] { tin.vertices[4 + at].z += 0.9 * tolerance * way }

  edges = parts_by_edge(checked_drawing([tin], vec3(1.0, 2.0, -3.0), 0.0, tolerance))
  expect edges.size == 12 and not edges.has((0, 8, 11))
}
