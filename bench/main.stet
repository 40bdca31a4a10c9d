// Times the drawing of large scenes, each of which strains something different.

import hiddenline { Mesh, Section, View, draw, draw_section }
import vectors { Vec3, vec3 }
import ../demo/solids { box, cylinder, moved, torus }

const oblique = vec3(-2.0, 3.0, -2.1)

fn time(name: Str, meshes: [Mesh], direction: Vec3<F64>, crease_degrees: F64) {
  start = Clock.monotonic()
  lines = draw(meshes, View(direction), crease_degrees)
  elapsed = Clock.monotonic() - start

  triangles = meshes.sum(mesh => mesh.triangles.size).with_commas()
  segments = lines.sum(line => line.sources.size).with_commas()
  Console.print("{name}: {triangles} triangles, {segments} segments, {elapsed.ms()} ms")
}

// Times a section beside the plain drawing of the same meshes.
fn time_section(
  name: Str,
  meshes: [Mesh],
  section: Section,
  crease_degrees: F64,
  tolerance: F64 = 0.0,
) {
  start = Clock.monotonic()
  _ = draw(meshes, View(oblique), crease_degrees, tolerance)
  middle = Clock.monotonic()
  lines = draw_section(meshes, View(oblique), section, crease_degrees, tolerance)
  (plain, elapsed) = (middle - start, Clock.monotonic() - middle)

  hatches = lines.count(line => line.kind == :hatching).with_commas()
  Console.print("{name}: {hatches} hatch lines, {elapsed.ms()} ms, against {plain.ms()} ms uncut")
}

fn cubes(side: Int) -> List<Mesh> {
  List.filled_by(side * side * side, i => {
    corner = vec3(F64(i % side), F64(i / side % side), F64(i / side / side))
    box(corner, corner + 0.6)
  })
}

fn plates(count: Int) -> List<Mesh> {
  List.filled_by(count, i => box(vec3(0.0, 0.0, F64(i)), vec3(1e5, 1e5, F64(i) + 0.5)))
}

fn main() {
  ring = torus(2.0, 0.7, 1000)
  time("a smooth ring", [ring], oblique, 30.0)
  time("every facet of it", [ring], oblique, 0.0)
  in_bands = Mesh { ..ring, patches: List.filled_by(ring.triangles.size, i => i / 20_000) }
  time("the ring in 50 patches", [in_bands], oblique, 30.0)
  in_pieces = Mesh { ..ring, patches: List.filled_by(ring.triangles.size, i => i) }
  time("a patch for each of its triangles", [in_pieces], oblique, 30.0)
  time("a block of cubes", cubes(44), oblique, 30.0)
  time("a stack of plates, from above", plates(20_000), vec3(0.0, 0.0, -1.0), 30.0)
  time("a stack of plates, at a slant", plates(2000), oblique, 30.0)

  rod = moved(cylinder(1.0, 0.0, 20.0, 5000), p => vec3(p.x + p.z, p.y, p.z - p.x))
  time("every facet of a long slanting rod", [rod], oblique, 0.0)

  level = Section { point: vec3(0.0, 0.0, 0.0), normal: vec3(0.0, 0.0, 1.0), spacing: 0.02 }
  slanting = Section { ..level, normal: vec3(0.1, -0.2, 1.0) }
  time_section("the ring, cut along its edges", [ring], level, 30.0)
  time_section("the same, in 50 patches", [in_bands], level, 30.0)
  time_section("cut at a slant, with a tolerance", [ring], slanting, 30.0, 1e-5)
  time_section(
    "every facet of it, with its top cut off",
    [ring],
    Section { ..level, point: vec3(0.0, 0.0, 0.6) },
    0.0,
  )
  time_section(
    "the cubes, cut",
    cubes(44),
    Section { ..level, point: vec3(0.0, 0.0, 40.3), spacing: 0.2 },
    30.0,
  )
}
