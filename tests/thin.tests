// Triangles that are only a few tolerances wide, whose own normals say little.

import hiddenline { Kind, Mesh, Polyline }
import math { tau }
import random { Rng }
import vectors { Vec3, vec3 }
import extra/space { Quat }
import ../demo/solids { moved }
import ./helpers/chance { random_turn }
import ./helpers/checks { checked_drawing }
import ./helpers/measures { listed }

// The solids stand this far from the origin, and so README.md advises this tolerance for F32s.
const distance = 495.0
const tolerance = 0.0005

const from_above = vec3(1.0, 2.0, -4.0)

// Ways to cut a polygon into triangles, all of which leave thin ones along its rim.
type Cut = ears | fan | zigzag

fn cut_up(polygon: [Int], cut: Cut) -> List<[Int; 3]> {
  var ring = copy polygon, triangles = List<[Int; 3]>(), at = 0
  while ring.size >= 3 {
    tip = (at + 1) % ring.size
    triangles.push([ring[at], ring[tip], ring[(at + 2) % ring.size]])
    ring.remove(tip)
    at = match cut {
      :ears => tip % ring.size
      :fan => 0
      :zigzag => (tip + ring.size - 1 - triangles.size % 2) % ring.size
    }
  }

  triangles
}

// A closed solid with a ring of `facets` vertices for each (radius, height), rounded to F32.
fn turned(profile: [(F64, F64)], facets: Int, cut: Cut) -> Mesh {
  var mesh = Mesh { vertices: [], triangles: [] }
  for row, (radius, z) in profile {
    for at in 0..facets {
      angle = tau * F64(at) / F64(facets)
      vertex = vec3(distance + radius * angle.cos(), radius * angle.sin(), z)
      mesh.vertices.push(vertex.to_f32().to_f64())

      (a, b) = (row * facets + at, row * facets + (at + 1) % facets)
      if row > 0 {
        mesh.triangles.extend([[a - facets, b - facets, b], [a - facets, b, a]])
      }
    }
  }

  for row in [0, profile.size - 1] {
    mesh.triangles.append(cut_up(List.filled_by(facets, at => row * facets + at), cut))
  }

  mesh
}

// The kinds of the edges that are drawn between two vertices of one ring. Each has to be one of
// the ring's own sides, since any other would be a flat diagonal.
fn drawn_on_ring(lines: [Polyline], row: Int, facets: Int) -> List<Kind> {
  var kinds = Map<(Int, Int), Kind>()
  for line in lines {
    for source in line.sources {
      (a, b) = source.edge
      if a / facets != row or b / facets != row { continue }
      expect b - a == 1 or b - a == facets - 1
      kinds[(a, b)] = line.kind
    }
  }

  kinds.values()
}

const frustum = [(5.0, 0.0), (2.0, 3.0)]

// Each ear of the top is 1.2 tolerances wide, so it alone lies flat with the side as well.
test "a frustum whose caps were cut into ears is drawn alike with or without a tolerance" {
  mesh = turned(frustum, 256, :ears)
  lines = checked_drawing([mesh], from_above, 30.0, tolerance)
  expect drawn_on_ring(lines, 1, 256) == List.filled(256, Kind.crease)
  expect listed(lines, 0, :visible) == listed(checked_drawing([mesh], from_above), 0, :visible)
  expect listed(lines, 0, :hidden) == ""
}

// At 1,024 facets no triangle of a fan is over 25 tolerances wide, which blurs a bend by up
// to 5 degrees.
test "a rim beside thin triangles is a crease just if the surface bends enough there" {
  set_time_limit(120s)
  (facets, degrees) = (each(128, 256, 300, 1024), each(10.0, 25.0, 45.0, 60.0))
  mesh = turned([(5.0, 0.0), (2.0, 3.0 * degrees.to_radians().tan())], facets, each(Cut.all))
  for crease_degrees in [0.0, degrees, degrees + 5.0, 180.0] {
    lines = checked_drawing([mesh], from_above, crease_degrees, tolerance)
    expect drawn_on_ring(lines, 0, facets) == List.filled(facets, Kind.silhouette)
    expect drawn_on_ring(lines, 1, facets)
      == List.filled(if crease_degrees <= degrees { facets } else { 0 }, Kind.crease)
  }
}

// At this slant, an ear is narrower on the page than the tolerance.
test "a thin triangle isn't seen edge on unless the plane that it's part of is" {
  mesh = turned([(5.0, 0.0), (2.0, 0.5)], 256, each(Cut.all))
  slant = vec3(1.0, 2.0, -1.0)
  expect drawn_on_ring(checked_drawing([mesh], slant, 5.0, tolerance), 1, 256)
    == List.filled(256, Kind.crease)
  expect drawn_on_ring(checked_drawing([mesh], slant, 30.0, tolerance), 1, 256).is_empty()
}

// A sheet that runs along x, and whose section has these (y, z). Vertices 2i and 2i + 1 are the
// ends of fold i.
fn folded(section: [(F64, F64)]) -> Mesh {
  Mesh {
    vertices: section.flat_map(((y, z)) => [vec3(0.0, y, z), vec3(1.0, y, z)]),
    triangles: List
      .filled_by(section.size - 1, i => 2 * i)
      .flat_map(a => [[a, a + 1, a + 3], [a, a + 3, a + 2]]),
  }
}

fn creases(mesh: Mesh, direction: Vec3<F64>, crease_degrees: F64) -> Text {
  lines = checked_drawing([mesh], direction, crease_degrees, tolerance)
  listed(lines.filter(line => line.kind != :border), 0, :visible)
}

// The chamfer lies exactly as flat with one of its neighbors as with the other.
test "a corner with a chamfer of any width has a line along it, and no diagonal" {
  step = tolerance * 0.1 * F64(each(0..30))
  corner = folded([(1.0, 0.0), (step, 0.0), (0.0, -step), (0.0, -1.0)])
  drawn = creases(corner, vec3(0.3, 1.0, -1.0), each(0.0, 30.0))
  expect if step > 1.01 * tolerance { drawn == "2-3 4-5" } else { drawn != "" }
  expect not drawn.contains("2-5")
}

test "a thin strip that's askew within the tolerance makes no crease on a gentle bend" {
  askew = folded([(1.0, 0.0), (0.0, 0.0), (-tolerance, 0.7 * tolerance), (-1.0, each(0.0, 0.05))])
  expect creases(askew, vec3(0.0, 0.0, -1.0), 10.0) == ""
}

// Each facet is a needle that's 5 tolerances wide and 6,000 long, so the bend at its end is sure.
test "a bend where needles meet end to end is measured along their length" {
  degrees = each(2.0, 20.0)
  flare = degrees.to_radians().tan()
  pin = turned([(0.1 + 3.0 * flare, 0.0), (0.1, 3.0), (0.1, 6.0)], 256, :ears)

  // The outline follows the ring for a little way on each side, and may gain an edge at each end.
  outline = drawn_on_ring(checked_drawing([pin], vec3(1.0, 2.0, 1.0), 180.0), 1, 256).size
  for crease_degrees in [degrees, degrees + 0.2] {
    lines = checked_drawing([pin], vec3(1.0, 2.0, 1.0), crease_degrees, tolerance)
    kinds = drawn_on_ring(lines, 1, 256)
    silhouettes = kinds.count(kind => kind == :silhouette)
    expect silhouettes <= outline + 4
    expect kinds.size == if crease_degrees == degrees { 256 } else { silhouettes }
  }
}

// A sheet has this many rows and columns of vertices.
const side = 7

// Returns rising marks, whose gaps are from 1.5 to 1,500 tolerances.
fn uneven_marks(edit rng: Rng) -> List<F64> {
  var mark = 0.0
  List.filled_by(side, _ => {
    mark += 1.5 * tolerance * 1000.0.pow(rng.float())
    mark
  })
}

// A grid of uneven cells, each with either diagonal, whose heights differ by up to `roughness`.
fn uneven_sheet(edit rng: Rng, xs: [F64], ys: [F64], roughness: F64) -> Mesh {
  var sheet = Mesh { vertices: [], triangles: [] }
  for row, y in ys {
    for column, x in xs {
      d = sheet.vertices.size
      sheet.vertices.push(vec3(x, y, roughness * rng.float()))
      if row == 0 or column == 0 { continue }
      (a, b, c) = (d - side - 1, d - side, d - 1)
      sheet.triangles.extend(
        if rng.below(2) == 0 { [[a, b, d], [a, d, c]] } else { [[a, b, c], [b, d, c]] }
      )
    }
  }

  rng.shuffle(edit sheet.triangles)
  sheet
}

// Draws a sheet that's turned at random along with the view, and returns the lines inside its rim.
fn inner_lines(
  sheet: Mesh,
  direction: Vec3<F64>,
  crease_degrees: F64,
  edit rng: Rng,
) -> List<(Int, Int)> {
  turn = random_turn(edit rng)
  given = moved(sheet, point => turn.rotate(point))
  checked_drawing([given], turn.rotate(direction), crease_degrees, tolerance)
    .flat_map(line => line.sources.map(source => source.edge))
    .filter(((a, b)) => not (is_rim(a / side, b / side) or is_rim(a % side, b % side)))
    .sorted()
}

fn is_rim(a: Int, b: Int) -> Bool { a == b and (a == 0 or a == side - 1) }

test "a rough, flat sheet of thin and wide triangles has no line inside it" (seed: u64) {
  var rng = random.new(seed)
  (xs, ys) = (uneven_marks(edit rng), uneven_marks(edit rng))
  sheet = uneven_sheet(edit rng, xs, ys, tolerance * each(0.0, 0.1, 0.5, 0.99))
  direction = vec3(rng.float() - 0.5, rng.float() - 0.5, each(-1.0, -0.01 * rng.float(), 0.0))
  expect inner_lines(sheet, direction, 0.0, edit rng) == []
}

test "nor has it if each triangle is in a patch of its own" (seed: u64) {
  var rng = random.new(seed)
  (xs, ys) = (uneven_marks(edit rng), uneven_marks(edit rng))
  var sheet = uneven_sheet(edit rng, xs, ys, tolerance * each(0.0, 0.1, 0.5, 0.99))
  sheet.patches = List.filled_by(sheet.triangles.size, at => at)
  expect inner_lines(sheet, vec3(rng.float(), rng.float(), -1.0), 30.0, edit rng) == []
}

test "a fold across such a sheet is drawn from end to end, and nothing else is" (seed: u64) {
  expect_just_fold(seed)
}

test "a fold that's under the crease angle isn't drawn where its thin faces seem to reach it" {
  expect_just_fold(2193685990308984237)
}

fn expect_just_fold(seed: u64) {
  var rng = random.new(seed), ys = uneven_marks(edit rng)
  xs = uneven_marks(edit rng)

  // Each half has a wide row at its rim, for its thin triangles to go by.
  ys[0] -= 1.0
  ys[side - 1] += 1.0
  degrees = 20.0 + 100.0 * rng.float()
  half = (degrees / 2.0).to_radians()
  sheet = moved(uneven_sheet(edit rng, xs.map(x => x * 30.0), ys, 0.1 * tolerance), p => {
    y = p.y - ys[3]
    vec3(p.x, y * half.cos(), p.z - y.abs() * half.sin())
  })

  direction = vec3(0.2, 0.1, -1.0)
  expect inner_lines(sheet, direction, each(0.0, degrees), edit rng)
    == List.filled_by(side - 1, i => (3 * side + i, 3 * side + i + 1))
  expect inner_lines(sheet, direction, degrees + 3.0, edit rng) == []
}

test "a cap that's seen at a grazing angle has no line inside its rim" {
  turn = Quat.from_rotation_vector(vec3(0.001, 0.9, 0.002))
  mesh = moved(turned(frustum, 256, each(Cut.all)), p => turn.rotate(p).to_f32().to_f64())
  direction = turn.rotate(vec3(1.0, 2.0, each(1.0, -1.0) * each(0.01, 0.03, 0.1, 0.3)))
  expect drawn_on_ring(checked_drawing([mesh], direction, 30.0, tolerance), 1, 256).size == 256
}
