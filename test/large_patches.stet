// Draws a quarter of a million triangles in 25 patches, and checks the patch lines.

import hiddenline { Mesh, View, draw }
import vectors { vec3 }
import ../demo/solids { torus }

const segments = 500

fn main() -> u8 {
  ring = torus(2.0, 1.0, segments)
  patches = List.filled_by(ring.triangles.size, i => i / (ring.triangles.size / 25))

  // The patches meet in 25 circles. From above, the outermost is a silhouette, and half of the rest
  // are underneath.
  lines = draw([Mesh { ..ring, patches }], View(vec3(0.0, 0.0, -1.0)), 30.0)
    .filter(line => line.kind == :patch_line)
  shown = lines.count(line => line.visibility == :visible)
  are_circles = lines.all(line => line.sources.size == segments)
  if are_circles and shown == 12 and lines.size == 24 { return 0 }

  Log.line("{shown} of {lines.size} lines are visible, and all being circles is {are_circles}")
  1
}
