// Draws a quarter of a million triangles, in a scene whose drawing is known, and checks the counts.

import hiddenline { Mesh, View, draw }
import vectors { vec3 }
import ../demo/solids { box }

const side = 28

fn main() -> u8 {
  cubes: List<Mesh> = List.filled_by(side * side * side, i => {
    corner = vec3(F64(i % side), F64(i / side % side), F64(i / side / side))
    box(corner, corner + 0.5)
  })

  // From above, each cube is two squares, and only the top one of each column shows.
  lines = draw(cubes, View(vec3(0.0, 0.0, -1.0)), 30.0)
  shown = lines.count(line => line.visibility == :visible)
  are_squares = lines.all(line => line.sources.size == 4 and line.points[0] == line.points[4])
  if are_squares and shown == side * side and lines.size == 2 * cubes.size { return 0 }

  Log.line("{shown} of {lines.size} lines are visible, and all being squares is {are_squares}")
  1
}
