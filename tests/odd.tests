// The spec's rules, on input that no sensible model would have.

import hiddenline { Mesh, Section, View, draw, draw_section }
import random { Rng }
import vectors { Vec3, vec3 }
import ./helpers/checks { checked_drawing, expect_covered_once }
import ./helpers/flaws { with_patches }
import ./helpers/measures { all_but, parts_by_edge }

// Each coordinate has its own size, from 1 down to 1e-6, so triangles are often long and thin.
fn uneven_point(edit rng: Rng) -> Vec3<F64> {
  [x, y, z] =
    List.filled_by(3, _ => (rng.float() - 0.5) * 0.1.powi(rng.below(7))) else panic("three")
  vec3(x, y, z)
}

test "an edge is never hidden by its own two faces" (seed: u64) {
  var rng = random.new(seed)
  hinge = Mesh {
    vertices: List.filled_by(4, _ => uneven_point(edit rng)),
    triangles: [[0, 1, 2], [1, 0, 3]],
  }

  edges = parts_by_edge(checked_drawing([hinge], uneven_point(edit rng), 0.0))
  if edges.get((0, 0, 1)) is some(parts) { expect parts.all(part => part.visibility == :visible) }
}

test "a flat parallelogram is four visible borders, with no diagonal" (seed: u64) {
  var rng = random.new(seed)
  (corner, u, v) = (uneven_point(edit rng), uneven_point(edit rng), uneven_point(edit rng))
  flat = Mesh {
    vertices: [corner, corner + u, corner + v, corner + u + v],
    triangles: [[0, 1, 3], each([0, 3, 2], [0, 2, 3])],
  }

  grazing = u * 0.3 - v * 0.7
  lines = checked_drawing([flat], each(uneven_point(edit rng), grazing), 0.0)
  expect parts_by_edge(lines).keys().sorted() == [(0, 0, 1), (0, 0, 2), (0, 1, 3), (0, 2, 3)]
  expect lines.all(line => line.visibility == :visible)
}

const odd_numbers = [
  0.0,
  5e-324,
  1e-300,
  1e-12,
  0.5,
  1.0,
  1.0 + 2.3e-16,
  1.0 + 4.5e-16,
  2.0,
  -1.0,
  8e307,
  -8e307,
]

fn random_tangle(edit rng: Rng) -> Mesh {
  var mesh = Mesh { vertices: [], triangles: [] }

  // Each axis has only a few values, so that corners often coincide or line up.
  axes = List.filled_by(
    3,
    _ => List.filled_by(1 + rng.below(4), _ => odd_numbers[rng.below(odd_numbers.size)]),
  )
  for _ in 0..12 {
    picked = axes.map(values => values[rng.below(values.size)])
    mesh.vertices.push(vec3(picked[0], picked[1], picked[2]))
  }

  for _ in 0..30 {
    mesh.triangles.push([rng.below(12), rng.below(12), rng.below(12)])
  }

  mesh
}

test "any tangle of triangles can be drawn" (seed: u64) {
  var rng = random.new(seed)
  mesh = random_tangle(edit rng)
  view = View(each(vec3(0.0, 0.0, 1.0), uneven_point(edit rng)))
  lines = draw([mesh], view, 30.0, each(0.0, 0.3))
  expect_covered_once(lines)
  expect lines.all(line => line.points.all(point => point.is_finite()))
}

test "patch numbers change none of its other lines" (seed: u64) {
  var rng = random.new(seed)
  tangle = random_tangle(edit rng)
  mesh = each(tangle, Mesh { ..tangle, vertices: tangle.vertices.map(_ => uneven_point(edit rng)) })
  (view, tolerance) = (View(uneven_point(edit rng)), each(0.0, 1e-4, 0.3))
  lines = draw(with_patches([mesh], edit rng), view, 180.0, tolerance)
  expect_covered_once(lines)
  expect all_but(:patch_line, lines) == draw([mesh], view, 180.0, tolerance)
}

// Each triangle is made into a tetrahedron, so the mesh is closed unless one of those is flat.
fn closed_up(mesh: Mesh, count: Int) -> Mesh {
  triangles =
    mesh.triangles[..count].flat_map(([a, b, c]) => [[a, b, c], [0, a, b], [0, b, c], [0, c, a]])
  Mesh { ..mesh, triangles }
}

test "any tangle can be cut by any plane" (seed: u64) {
  var rng = random.new(seed)
  tangle = random_tangle(edit rng)
  loose = Mesh { ..tangle, vertices: tangle.vertices.map(_ => uneven_point(edit rng)) }
  mesh = [tangle, closed_up(tangle, 1 + rng.below(4)), closed_up(loose, 8)][rng.below(3)]
  size = mesh.vertices.map(it => it.max_abs_component()).max_by(it => it) else panic("there are 12")
  section = Section {
    point: mesh.vertices[rng.below(12)] * [1.0, 1.0, 0.5, -2.0][rng.below(4)],
    normal: [vec3(0.0, 0.0, 5e-324), vec3(-1e308, 0.0, 0.0), uneven_point(edit rng)][rng.below(3)],
    spacing: [5e-324, max(size / 20.0, 5e-324), F64.max_value()][rng.below(3)],
  }

  view = View(each(vec3(0.0, 0.0, -1.0), uneven_point(edit rng)))
  lines = draw_section([mesh], view, section, 30.0, each(0.0, 1e-4, 0.3)) catch :spacing_too_fine {
    expect section.spacing == 5e-324
    return
  }

  expect lines.all(line => line.points.size >= 2 and line.points.all(point => point.is_finite()))
  for _, parts in parts_by_edge(lines) {
    for i in 1..parts.size { expect parts[i - 1].to == parts[i].from }
  }
}

// The center rounds to the high end of x, which once made the scene seem as small as its y.
test "a mesh that's one rounding wide is too small to draw" {
  (low, high) = (1.0 + F64.epsilon(), 1.0 + 2.0 * F64.epsilon())
  vertices = [vec3(low, 0.0, 0.0), vec3(high, 0.0, 0.0), vec3(high, 1e-300, 0.0)]
  expect checked_drawing([Mesh { vertices, triangles: [[0, 1, 2]] }], vec3(0.0, 0.0, 1.0))
    .is_empty()
}

// Rounding can tilt such a needle's normal any way, even about its short side.
test "two needles that are barely wider than rounding lie flat end to end" (seed: u64) {
  var rng = random.new(seed)
  long = vec3(0.2 + rng.float(), rng.float(), rng.float() / 2.0)
  short = long.cross(vec3(0.0, 0.0, 1.0)).normalize_or_zero() * 3e-11
  kite = Mesh { vertices: [-short, short, long, long * -0.7], triangles: [[2, 0, 1], [3, 1, 0]] }
  expect parts_by_edge(checked_drawing([kite], vec3(0.0, 0.0, -1.0), 0.0)).keys().sorted()
    == [(0, 0, 2), (0, 0, 3), (0, 1, 2), (0, 1, 3)]
}
