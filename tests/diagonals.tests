// Quads that are flat as they're given, and are bent by joining their corners to others.

import hiddenline { Mesh }
import random
import vectors { vec3 }
import ../demo/solids { moved, sphere }
import ./helpers/chance { random_turn }
import ./helpers/checks { checked_drawing }
import ./helpers/measures { parts_by_edge }
import ./helpers/shapes { cube }

const tolerance = 0.001

// A cube whose walls have a warped top. Its flat lid has vertices 8 to 11.
fn warped_tin() -> Mesh {
  var tin = cube
  tin.triangles.retain(corners => corners.any(corner => corner < 4))
  tin.vertices.append(copy tin.vertices[4..])
  tin.triangles.extend([[8, 9, 11], [8, 11, 10]])
  for at, way in [1.0, -1.0, -1.0, 1.0] { tin.vertices[4 + at].z += 0.9 * tolerance * way }
  tin
}

test "a flat lid has no diagonal, though the rim that it's joined to is warped" {
  edges = parts_by_edge(checked_drawing([warped_tin()], vec3(1.0, 2.0, -3.0), 0.0, tolerance))
  expect edges.size == 12 and not edges.has((0, 8, 11))
}

test "nor has it a patch line, even where it's coarsely rounded far from the origin" (seed: u64) {
  var rng = random.new(seed)
  turn = random_turn(edit rng)
  tin = Mesh { ..warped_tin(), patches: List.filled_by(12, at => at) }
  far = moved(tin, point => turn.rotate(point) + 1e8)
  lines = checked_drawing([far], turn.rotate(vec3(1.0, 2.0, -3.0)), 30.0, tolerance)
  expect not parts_by_edge(lines).has((0, 8, 11))
}

// Each quad has four vertices of its own, and is moved as a whole, so it stays flat.
test "no flat quad has a diagonal, wherever its corners are joined" (seed: u64) {
  set_time_limit(120s)
  var rng = random.new(seed), tiles = Mesh { vertices: [], triangles: [] }
  (sides, radius) = (8 + 2 * rng.below(10), 0.1 + rng.float())
  ball = sphere(radius, sides)

  // The rows at the poles are left out, since half of their triangles have no area.
  for quad in ball.triangles[2 * sides..ball.triangles.size - 2 * sides].chunks(2) {
    shift = vec3(rng.float(), rng.float(), rng.float()) * tolerance
    first = tiles.vertices.size
    for corner in [quad[0][0], quad[0][1], quad[0][2], quad[1][2]] {
      tiles.vertices.push(ball.vertices[corner] + shift)
    }

    tiles.triangles.extend([[first, first + 1, first + 2], [first, first + 2, first + 3]])
  }

  rng.shuffle(edit tiles.triangles)
  direction = vec3(rng.float(), rng.float() - 0.5, rng.float() - 0.5)
  edges = parts_by_edge(checked_drawing([tiles], direction, each(0.0, 30.0), tolerance))
  expect edges.keys().filter(((_, a, b)) => b - a == 2) == []
}
