// Pins each thing that the tolerance allows, from both sides: a tenth inside the limit, and a tenth
// outside it.

import hiddenline { Kind, Mesh, Polyline, Visibility }
import vectors { Vec3, vec3 }
import ../demo/solids { box, moved }
import ./helpers/checks { checked_drawing }
import ./helpers/measures { listed, parts_by_edge }
import ./helpers/shapes { down }

const tolerance = 0.001

// Which side of a limit a scene is on, and so what share of the limit it uses.
table Limit | share: F64 {
  inside    | 0.9
  outside   | 1.1
}

// The tolerance is in the model's units, so each scene is tried at several scales.
fn drawing(meshes: [Mesh], direction: Vec3<F64>, crease_degrees: F64 = 0.0) -> List<Polyline> {
  scale = each(1.0, 3e-7, 700.0)
  scaled = meshes.map(mesh => moved(mesh, point => point * scale))
  checked_drawing(scaled, direction, crease_degrees, tolerance * scale)
}

fn triangle(a: Vec3<F64>, b: Vec3<F64>, c: Vec3<F64>) -> Mesh {
  Mesh { vertices: [a, b, c], triangles: [[0, 1, 2]] }
}

// Its edge 0-1 runs along x from 0 to 1, and rises by `rise` on the way.
fn rail(rise: F64 = 0.0) -> Mesh {
  triangle(vec3(0.0, 0.0, 0.0), vec3(1.0, 0.0, rise), vec3(0.5, 1.0, 0.0))
}

// Covers the rail's edge from x = `from` to `to`, from well above it.
fn cover(from: F64, to: F64) -> Mesh {
  (middle, width) = ((from + to) / 2.0, to - from)
  triangle(
    vec3(middle, 0.01, 5.0),
    vec3(middle - 50.0 * width, -0.99, 5.0),
    vec3(middle + 50.0 * width, -0.99, 5.0),
  )
}

// Two faces that meet along the x axis, as edge 0-1, and whose tips are at these (y, z).
fn hinge(left: (F64, F64), right: (F64, F64)) -> Mesh {
  Mesh {
    vertices: [
      vec3(-2.0, 0.0, 0.0),
      vec3(2.0, 0.0, 0.0),
      vec3(0.0, left.0, left.1),
      vec3(0.0, right.0, right.1),
    ],
    triangles: [[0, 1, 2], [1, 0, 3]],
  }
}

// The visibility of each stretch of the first mesh's edge 0-1, in order.
fn pattern(lines: [Polyline]) -> List<Visibility> {
  edges = parts_by_edge(lines)
  parts = edges.get((0, 0, 1)) else return []
  parts.map(part => part.visibility)
}

// What the first mesh's edge 0-1 is drawn as.
fn kind(lines: [Polyline]) -> Kind? {
  lines.first_where(line => line.sources.any(it => it.mesh == 0 and it.edge == (0, 1)))?.kind
}

test "a face hides what's over twice the tolerance behind it, measured square to the face" {
  limit = each(Limit.all)
  z = 2.0 * tolerance * limit.share
  sheet = triangle(vec3(-3.0, -3.0, z), vec3(4.0, -3.0, z), vec3(0.5, 4.0, z))
  expect pattern(drawing([rail(), sheet], each(down, vec3(1.0, 9.0, -1.0))))
    == if limit == :inside { [:visible] } else { [:hidden] }
}

test "an edge that goes behind a face shows only if it starts twice the tolerance in front" {
  limit = each(Limit.all)
  z = -2.0 * tolerance * limit.share
  sheet = triangle(vec3(-3.0, -3.0, z), vec3(4.0, -3.0, z), vec3(0.5, 4.0, z))
  expect pattern(drawing([rail(-0.1), sheet], down))
    == if limit == :inside { [:hidden] } else { [:visible, :hidden] }
}

test "a gap between shadows shows if it's longer on the page than the tolerance" {
  limit = each(Limit.all)
  covers = [cover(-0.1, 0.5), cover(0.5 + tolerance * limit.share, 1.1)]
  expect pattern(drawing([rail(each(0.0, 3.0)), covers[0], covers[1]], down))
    == if limit == :inside { [:hidden] } else { [:hidden, :visible, :hidden] }
}

test "a shadow counts if it's longer on the page than the tolerance" {
  limit = each(Limit.all)
  expect pattern(drawing([rail(each(0.0, 3.0)), cover(0.5, 0.5 + tolerance * limit.share)], down))
    == if limit == :inside { [:visible] } else { [:visible, :hidden, :visible] }
}

test "an edge's ends show if they stick out by more than the tolerance" {
  limit = each(Limit.all)
  stub = tolerance * limit.share
  expect pattern(drawing([rail(), cover(stub, 1.0 - stub)], down))
    == if limit == :inside { [:hidden] } else { [:visible, :hidden, :visible] }
}

test "the tolerance doesn't widen a face" {
  off = each(1.0, -1.0) * tolerance / 1000.0
  beside = triangle(vec3(-1.0, off, 5.0), vec3(2.0, off, 5.0), vec3(0.5, -1.0, 5.0))
  expect pattern(drawing([rail(), beside], down)) == if off < 0.0 { [:visible] } else { [:hidden] }
}

test "two faces are flat if they fit between planes that are the tolerance apart" {
  limit = each(Limit.all)
  z = each(1.0, -1.0) * tolerance * limit.share
  expect kind(drawing([hinge((1.0, z), (each(-1.0, -0.2), z))], down))
    == if limit == :inside { none } else { :crease }
}

test "two faces count as one if moving their tips by the tolerance would close them" {
  limit = each(Limit.all)
  z = tolerance * limit.share
  expect kind(drawing([hinge((1.0, z), (0.5, -z))], down))
    == if limit == :inside { :border } else { :silhouette }
}

test "a bend is a crease if moving the tips by the tolerance would make it one" {
  limit = each(Limit.all)
  half = 15.0.to_radians() - tolerance * limit.share
  expect kind(drawing([hinge((half.cos(), half.sin()), (-half.cos(), half.sin()))], down, 30.0))
    == if limit == :inside { :crease } else { none }
}

test "a face is seen edge on if it's no wider on the page than the tolerance" {
  limit = each(Limit.all)
  expect kind(drawing([hinge((1.0, 0.0), (-tolerance * limit.share, -1.0))], down))
    == if limit == :inside { :silhouette } else { :crease }
}

test "an edge is seen end on if it's no longer on the page than the tolerance" {
  limit = each(Limit.all)
  post = triangle(vec3(0.0, 0.0, 0.0), vec3(tolerance * limit.share, 0.0, 1.0), vec3(0.0, 1.0, 0.0))
  expect kind(drawing([post], down)) == if limit == :inside { none } else { :border }
}

test "a short edge is seen end on only within a hundredth of a radian" {
  limit = each(Limit.all)
  top = vec3(0.01 * limit.share, 0.0, 1.0) * 10.0 * tolerance
  post = triangle(vec3(0.0, 0.0, 0.0), top, vec3(0.0, 1.0, 0.0))
  expect kind(drawing([post], down)) == if limit == :inside { none } else { :border }
}

test "an edge that's shorter on the page than the tolerance is hidden if over half is covered" {
  limit = each(Limit.all)
  top = vec3(0.5, 0.0, 10.0) * tolerance
  post = triangle(vec3(0.0, 0.0, 0.0), top, vec3(0.0, 1.0, 0.0))
  expect pattern(drawing([post, cover(-0.1, top.x * 0.5 * limit.share)], down))
    == if limit == :inside { [:visible] } else { [:hidden] }
}

test "a triangle has no area if it's no wider than the tolerance" {
  limit = each(Limit.all)
  tip = vec3(0.5, tolerance * limit.share, 0.0)
  expect listed(
    drawing([triangle(vec3(0.0, 0.0, 0.0), vec3(1.0, 0.0, 0.0), tip)], down),
    0,
    :visible,
  ) == if limit == :inside { "" } else { "0-1 0-2 1-2" }
}

test "with no tolerance, 1e-12 to 2e-12 of the scene's size is allowed for" {
  limit = each(Limit.all)
  size = each(1.0, 1.5, 1.999)
  z = 2.0 * size * limit.share * if limit == :inside { 1e-12 } else { 2e-12 }
  sheet = triangle(vec3(0.0, -0.1, z), vec3(size, -0.1, z), vec3(0.5, 0.1, z))
  expect pattern(checked_drawing([rail(), sheet], down)).has(:hidden) == (limit == :outside)
}

test "far from the origin, about 4e-15 of the distance is allowed for" {
  limit = each(Limit.all)
  z = 2.0 * 3.6e-15 * 1e9 * limit.share
  lid = box(vec3(-1.0, -1.0, z), vec3(2.0, 2.0, z))
  far = [rail(), lid].map(mesh => moved(mesh, point => point + vec3(1e9, 0.0, 0.0)))
  expect pattern(checked_drawing(far, down))
    == if limit == :inside { [:visible] } else { [:hidden] }
}

test "two faces that are flat have no line between them when just one is seen edge on" {
  expect kind(drawing([hinge((1.5 * tolerance, 1.0), (0.0, -1.0))], each(down, -down))) is none
}

test "a face that's seen edge on hides what's over twice the tolerance behind its far side" {
  limit = each(Limit.all)
  (z, y) = (2.0 * tolerance * limit.share, tolerance / 100.0)
  wall = triangle(vec3(-1.0, -y, z), vec3(2.0, -y, z), vec3(0.5, 10.0 * y, 1.0))
  expect pattern(drawing([rail(), wall], down))
    == if limit == :inside { [:visible] } else { [:hidden] }
}

test "but not what lies along its middle" {
  y = tolerance / 100.0
  wall = triangle(vec3(-9.0, -3.0 * y, -1.0), vec3(9.0, -3.0 * y, -1.0), vec3(0.5, y, 1.0))
  expect pattern(drawing([rail(), wall], down)) == [:visible]
}

test "an edge that a sliver has sunk is hidden just where its face would be" {
  limit = each(Limit.all)
  vertices = [
    vec3(0.0, 0.0, 0.0),
    vec3(0.5, 0.0, -0.9 * tolerance),
    vec3(1.0, 0.0, 0.0),
    vec3(0.5, 1.0, 0.0),
  ]
  lipped = Mesh { vertices, triangles: [[0, 2, 3], [0, 1, 2]] }
  z = 2.0 * tolerance * limit.share
  sheet = triangle(vec3(-3.0, -3.0, z), vec3(4.0, -3.0, z), vec3(0.5, 4.0, z))
  expect pattern(drawing([lipped, sheet], down))
    == if limit == :inside { [:visible] } else { [:hidden] }
}

test "an edge that's no longer on the page than rounding isn't drawn, whichever way it points" {
  limit = each(Limit.all)
  post = triangle(vec3(0.0, 0.0, 0.0), vec3(2e-12 * limit.share, 0.0, 1e-11), vec3(0.0, 1.0, 0.0))
  expect kind(checked_drawing([post], down)) == if limit == :inside { none } else { :border }
}
