// Patch lines, in small scenes whose drawings can be worked out by hand.

import hiddenline { BadPatches, Mesh, View, draw, draw_section }
import vectors { vec3 }
import ../demo/solids { moved }
import ./convex { quarter }
import ./section_checks { cut_at, down, prism }

const slant = vec3(-1.0, 1.0, -1.0)

// It runs from y = 0 to 3, with a round of four facets from (x, z) = (4, 2) to (2, 4).
fn bar() -> Mesh {
  round = quarter(2.0, 2.0, 4).map(((x, z)) => (x, 2.0 + z))
  mesh =
    moved(prism([(0.0, 0.0), (4.0, 0.0)] + round + [(0.0, 4.0)]), p => vec3(p.x, 0.75 * p.y, p.z))

  // A side's triangle starts at the profile's point for that side. Odd vertices are at the far end.
  patches = mesh.triangles.map(([a, b, c]) => {
    if a % 2 == b % 2 == c % 2 { 5 + a % 2 } else { [0, 1, 2, 2, 2, 2, 3, 4][a / 2] }
  })

  Mesh { ..mesh, patches }
}

test "an empty list, or one patch all over, is the same as no list" {
  plain = Mesh { vertices: bar().vertices, triangles: bar().triangles }
  mesh = Mesh { ..plain, patches: List.filled(each(0, plain.triangles.size), 9) }
  expect draw([mesh], View(slant), 30.0) == draw([plain], View(slant), 30.0)
}

test "a list of the wrong length is refused, with its mesh's number" {
  meshes = [bar(), Mesh { ..bar(), patches: List.filled(each(27, 29), 9) }]
  expect draw(meshes, View(slant), 30.0) fails BadPatches { mesh: 1, .. }
  expect draw_section(meshes, View(slant), cut_at(2.0), 30.0) fails BadPatches { mesh: 1, .. }
}

test "so is a list for a mesh with no triangles" {
  empty = Mesh { vertices: [], triangles: [], patches: [4] }
  message = {
    _ = draw([empty], View(down), 30.0)
    ""
  } catch e {
    "{e}"
  }

  expect message == "mesh 0 has 1 patch number for 0 triangles"
}
