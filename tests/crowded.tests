// Flat faces whose vertices are only about a tolerance apart, so that slivers lie side by side.

import hiddenline { Mesh, View, draw }
import random { Rng }
import vectors { Vec3, vec3 }
import ../demo/solids { moved }
import ./helpers/checks { checked_drawing }
import ./helpers/flaws { loosened }
import ./helpers/measures { parts_by_edge }
import ./helpers/shapes { down, one_mesh }

// Cuts a square into triangles, by joining each point in turn to the corners around it. Vertices 0
// to 3 are the square's own.
fn square(size: Int, points: [(Int, Int)]) -> Mesh {
  corners = [(0, 0), (size, 0), (size, size), (0, size)]
  var mesh = Mesh { vertices: corners.map(level), triangles: [[0, 1, 2], [0, 2, 3]] }
  for point in points.map(level) {
    if mesh.vertices.has(point) { continue }
    mesh.triangles = mesh.triangles.flat_map(triangle => cut_at(point, triangle, mesh.vertices))
    mesh.vertices.push(point)
  }

  mesh
}

fn level(point: (Int, Int)) -> Vec3<F64> { vec3(F64(point.0), F64(point.1), 0.0) }

// The point is to be the next vertex.
fn cut_at(point: Vec3<F64>, triangle: [Int; 3], vertices: [Vec3<F64>]) -> List<[Int; 3]> {
  [a, b, c] = triangle
  var pieces = List<[Int; 3]>()
  for (from, to) in [(a, b), (b, c), (c, a)] {
    area = (vertices[from] - point).cross(vertices[to] - point).z
    if area < 0.0 { return [triangle] }
    if area > 0.0 { pieces.push([from, to, vertices.size]) }
  }

  pieces
}

fn drawn(mesh: Mesh, direction: Vec3<F64>, tolerance: F64) -> List<(Int, Int)> {
  edges = parts_by_edge(checked_drawing([mesh], direction, 0.0, tolerance))
  edges.keys().map(((_, a, b)) => (a, b)).sorted()
}

const rim = [(0, 1), (0, 3), (1, 2), (2, 3)]

test "slivers that lie side by side leave no hole in a flat square" {
  expect drawn(square(36, [(14, 16), (18, 16), (17, 18), (15, 14)]), down, 0.9) == rim
}

test "nor do two that mirror each other" {
  expect drawn(square(36, [(17, 18), (18, 17)]), down, 0.9) == rim
}

// Its points are in its middle third, well away from the rim.
fn crowded_square(edit rng: Rng) -> Mesh {
  square(36, List.filled_by(rng.below(80), _ => (12 + rng.below(13), 12 + rng.below(13))))
}

fn any_direction(edit rng: Rng) -> Vec3<F64> {
  vec3(rng.float() - 0.5, rng.float() - 0.5, -0.05 - rng.float())
}

fn expect_just_rim(seed: u64) {
  var rng = random.new(seed)
  tolerance = each(0.99, 3.0) * rng.float()  // From 1 up, it joins vertices too.
  expect drawn(crowded_square(edit rng), any_direction(edit rng), tolerance) == rim
}

test "a flat square is just its rim, however it's cut up" (seed: u64) { expect_just_rim(seed) }

test "even where joining vertices pleats it" { expect_just_rim(15973511581650278496) }

test "a sliver that's turned over by joining its corners to others makes no border" {
  expect drawn(square(36, [(18, 19), (15, 21), (16, 23), (17, 17)]), down, 2.5) == rim
}

// (18, 20) is within the tolerance of both (17, 22) and (20, 19).
test "copies of a vertex that's near two others stay together" {
  mesh = loosened(square(36, [(22, 13), (18, 20), (17, 22), (20, 19)]))
  expect drawn(mesh, down, 2.5).size == rim.size
}

test "loose triangles are drawn just like those that share their vertices" (seed: u64) {
  var rng = random.new(seed)
  hills = moved(crowded_square(edit rng), p => vec3(p.x, p.y, 2.0 * rng.float()))
  (view, tolerance) = (View(any_direction(edit rng)), 3.0 * rng.float())
  [joined, loose] = [hills, loosened(hills)].map(mesh => {
    draw([mesh], view, 30.0, tolerance).map(line => (line.visibility, line.kind, line.points))
  }) else panic("there are two meshes")

  expect loose == joined
}

// Hangs `wall` from the side of `top` that's at x = 0, and looks at that corner from over the top.
// Returns how much of its length has no visible line.
fn missing_outline(top: Mesh, wall: Mesh, tolerance: F64) -> F64 {
  corner = one_mesh([top, moved(wall, p => vec3(0.0, p.y, -p.x))])
  view = View(vec3(-1.0, 0.0, -1.2))
  var spans = List<(F64, F64)>()
  for line in draw([corner], view, 30.0, tolerance) {
    for at, source in line.sources {
      (a, b) = (corner.vertices[source.edge.0], corner.vertices[source.edge.1])
      if line.visibility == :hidden or max(a.xz().length(), b.xz().length()) > 10.0 { continue }
      (from, to) = (line.points[at].x, line.points[at + 1].x)
      spans.push((min(from, to), max(from, to)))
    }
  }

  var missing = 0.0, reached = 0.0
  for (from, to) in spans.sorted_by(span => span.0) {
    missing += max(from - reached, 0.0)
    reached = max(reached, to)
  }

  missing + (view.project(top.vertices[3]).x - reached)
}

test "an outline that follows stacked slivers isn't hidden by the face that it bounds" {
  wall = square(2000, [(2, 146), (4, 337), (6, 463)])
  expect missing_outline(square(2000, [(5, 532)]), wall, 2.5) == 0.0
}

test "a corner's outline shows from end to end, however its faces are cut up" (seed: u64) {
  var rng = random.new(seed)
  [top, wall] = List.filled_by(2, _ => {
    square(2000, List.filled_by(rng.below(40), _ => (1 + rng.below(8), 100 + rng.below(1800))))
  }) else panic("there are two faces")

  expect missing_outline(top, wall, 3.0 * rng.float()) == 0.0
}

// Slivers split a side of the wall's thin triangle, and one part of it points out of the wall.
test "a thin triangle stays with its own face, whichever way the parts of its sides point" {
  top = square(2000, [(4, 1798), (6, 1515), (2, 1304), (1, 1539), (5, 1304), (3, 1781)])
  wall = square(2000, [(2, 1540), (4, 1008), (5, 1387), (6, 1264)])
  expect missing_outline(top, wall, 2.678) == 0.0
}
