// Round solids, whose drawings are known from geometry.

import hiddenline { Polyline, Visibility }
import math { pi, tau }
import random
import vectors { vec3 }
import ../demo/solids { cylinder, lathe, moved, sphere, torus }
import ./helpers/checks { checked_drawing }
import ./helpers/measures { length, parts_by_edge }

test "a sphere is one closed outline, from any side" (x: i8, y: i8, z: i8) {
  set_time_limit(120s)
  lines = checked_drawing([sphere(1.0, 24)], vec3(F64(x) + 0.123, F64(y) + 0.456, F64(z) + 0.789))
  [outline] = lines else panic("there are {lines.size} lines")
  expect outline.kind == :silhouette and outline.visibility == :visible
  expect outline.points.first() == outline.points.last()
  expect length(lines, :visible).is_near(tau, 0.1)
}

test "a cylinder hides half of its lower rim, and has no spokes at any crease angle" {
  direction = vec3(3.0, 4.0, -5.0)
  lines = checked_drawing([cylinder(1.0, 0.0, 2.0, 64)], direction)
  half_rim = 3.8202 / 2.0 * 2.0.sqrt()  // The rim is an ellipse, with half axes of 1 and 1 / √2.
  expect length(lines, :hidden).is_near(half_rim, 0.01)
  expect length(lines, :visible).is_near(3.0 * half_rim + 2.0 * 2.0.sqrt(), 0.01)
  expect parts_by_edge(checked_drawing([cylinder(1.0, 0.0, 2.0, 64)], direction, 0.0)).size
    == 3 * 64
}

test "a torus is two circles from above, and hides some of its inner outline from the side" {
  ring = torus(2.0, 0.5, 64)
  above = checked_drawing([ring], vec3(0.0, 0.0, -1.0))
  expect above.size == 2 and length(above, :visible).is_near(tau * (1.5 + 2.5), 0.02)
  expect length(checked_drawing([ring], vec3(3.0, 1.0, -1.0)), :hidden) > 2.0
}

// Each bend here is so slight that the faces on its two sides count as flat.
test "a surface that's finer than the tolerance keeps its outline" {
  direction = each(vec3(3.0, 1.0, -1.0), vec3(0.0, 1.0, 0.0), vec3(0.0, 0.0, -1.0))
  lines = checked_drawing([sphere(1.0, 96)], direction, tolerance: each(0.002, 0.004))
  outline = lines.filter(line => line.kind == :silhouette and line.visibility == :visible)
  bearings = outline
    .flat_map(line => line.points.filter(point => point.length() > 0.98))
    .map(point => point.y.atan2(point.x))

  for step in 0..60 {
    expect bearings.any(bearing => (bearing + pi - tau * F64(step) / 60.0).abs() < 0.1)
  }
}

test "a flat diagonal isn't drawn as the view grazes its face" {
  rod = moved(cylinder(1.0, 0.0, 2.0, 7), p => vec3(p.x * 0.01, p.y, p.z + p.y * 0.3))
  tilt = 0.7.powi(each(0..100))
  lines = checked_drawing([rod], vec3(0.6, 0.8, 0.24 + tilt), 0.0, each(0.0, 1e-6))
  for (_, a, b), _ in parts_by_edge(lines) {
    (start, end) = (rod.vertices[a], rod.vertices[b])
    expect start.xy().length() > 0.0 and end.xy().length() > 0.0
    expect (start.xy() - end.xy()).length() < 1e-9 or a / 8 == b / 8
  }
}

// The sides of these prisms bend so little that they all count as flat.
test "the outline of a fine surface doesn't run along a flat diagonal" {
  rod = cylinder(1.0, 0.0, 2.0, 96)
  angle = tau * (F64(each(0..12)) + each(0.0, 0.5)) / 96.0
  lines = checked_drawing([rod], vec3(angle.cos(), angle.sin(), each(0.0, -0.4, 0.4)), 30.0, 0.004)
  ends = parts_by_edge(lines).keys().map(((_, a, b)) => (rod.vertices[a], rod.vertices[b]))
  upright = ends.filter(((a, b)) => a.z != b.z)
  expect upright.size == 2 and upright.all(((a, b)) => (a.xy() - b.xy()).length() < 1e-9)
}

test "a fine capsule that's seen end on shows its near outline" {
  dome = List.filled_by(25, row => ((pi * F64(row) / 48.0).sin(), (pi * F64(row) / 48.0).cos()))
  profile = dome.map(((radius, z)) => (radius, z + 1.0))
    + dome.reversed().map(((radius, z)) => (radius, -z - 1.0))
  lines = checked_drawing([lathe(profile, 96)], vec3(0.0, 0.0, each(1.0, -1.0)), 30.0, 0.004)
  expect length(lines, :visible).is_near(tau, 0.01)
}

test "the needles at a sphere's poles add nothing to its outline" {
  direction = each(vec3(3.0, 1.0, -1.0), vec3(3.0, 1.0, -2.5), vec3(0.1, 0.2, -1.0))
  lines = checked_drawing([sphere(1.0, 96)], direction, 10.0, each(0.0003, 0.001, 0.003))
  expect lines.all(line => line.points.all(point => point.length() > 0.98))
}

test "a wall under a fine dome has its outline at the top, where it shows" {
  dome = List.filled_by(25, row => ((pi * F64(row) / 48.0).sin(), (pi * F64(row) / 48.0).cos()))
  wall = List.filled_by(each(1, 3), row => (1.0, -F64(row + 1)))
  post = lathe(dome + wall + [(0.0, -F64(wall.size))], 96)
  lines = checked_drawing([post], vec3(0.0, 0.0, -1.0), 30.0, each(0.0, 0.004))
  expect length(lines, :visible, :silhouette).is_near(tau, 0.01)
  expect length(lines, :hidden, :silhouette).is_near(tau, 0.01)
}

// At these tolerances, some of the bends count as flat and some don't.
test "a sphere whose faces are thin has no gap in its outline" {
  (segments, tolerance) = each((48, 0.004), (48, 0.008), (96, 0.002))
  direction =
    each(vec3(3.0, 1.0, -1.0), vec3(0.3, 1.0, 0.05), vec3(1.0, 2.0, F64(each(1..9)) / 2.0))
  var is_seen = [false; 360]
  for line in checked_drawing([sphere(1.0, segments)], direction, 30.0, tolerance) {
    for i in 1..line.points.size {
      for step in 0..=20 {
        point = line.points[i - 1].mix(line.points[i], F64(step) / 20.0)
        degree = (point.y.atan2(point.x).to_degrees() + 180.0).to_int_clamped(0, 359)
        if line.visibility == :visible and point.length() > 0.98 { is_seen[degree] = true }
      }
    }
  }

  expect is_seen.count(seen => seen) == 360
}

// Each side of a rim is three tolerances long, but many are under one on the page.
test "a fine rim that's seen at a slant has no gaps at its ends" {
  lines = checked_drawing([cylinder(1.0, 0.0, 0.5, 1000)], vec3(1.0, 0.0, -0.3), 30.0, 0.002)
  expect parts_by_edge(lines).size == 2 * 1000 + 2
}

// How much of the rims of a cylinder of 128 facets has this visibility.
fn rim_length(lines: [Polyline], visibility: Visibility) -> F64 {
  var total = 0.0
  for line in lines.filter(line => line.visibility == visibility) {
    for at, source in line.sources {
      is_rim = source.edge.0 / 129 == source.edge.1 / 129
      if is_rim { total += (line.points[at + 1] - line.points[at]).length() }
    }
  }

  total
}

test "a tolerance breaks no line of a cylinder, from any side" (seed: u64) {
  set_time_limit(120s)
  var rng = random.new(seed)
  disc = cylinder(1.0, 0.0, 0.5, 128)
  direction = vec3(1.0, rng.float(), -0.05 - rng.float())
  exact = checked_drawing([disc], direction)
  rough = checked_drawing([disc], direction, 30.0, 0.5 * rng.float() * tau / 128.0)

  // No line of a closed solid has a loose end.
  var ends = Map<(Int, Int), Int>()
  for (_, a, b), _ in parts_by_edge(rough) {
    for vertex in [a, b] { ends.increment((vertex / 129, vertex % 129 % 128)) }
  }

  expect ends.size == 2 * 128 and ends.all((_, count) => count >= 2)
  for visibility in Visibility.all {
    expect rim_length(rough, visibility).is_near(rim_length(exact, visibility), 0.5)
  }

  // Each side has one upright, or two if a facet there is seen edge on.
  expect 2 <= parts_by_edge(rough).count(((_, a, b), _) => a / 129 != b / 129) <= 4
}

test "the facets that are seen edge on beside a fine cylinder's outline don't hide it" {
  angle = tau * F64(each(0..20)) / 20.0 / 400.0
  direction = vec3(angle.cos(), angle.sin(), -0.4)
  lines = checked_drawing([cylinder(1.0, 0.0, 2.0, 400)], direction, 30.0, 0.004)
  upright = parts_by_edge(lines).filter(((_, a, b), _) => a / 401 != b / 401).values()
  expect upright.map(parts => parts.map(part => part.visibility)) == [[:visible], [:visible]]
}

test "nor do they hide its rims" {
  lines = checked_drawing([cylinder(1.0, 0.0, 2.0, 400)], vec3(1.0, 2.0, -6.0), 30.0, 0.004)
  expect length(lines, :hidden, :silhouette) == 0.0
}

// One strip of dome runs into one of three facets of wall, so the other two have their facing from
// the one beside them. They hand it on to a lip at their foot.
test "a wall doesn't turn again from one facet to the next" {
  dome = List.filled_by(14, row => ((pi * F64(row) / 24.0).sin(), (pi * F64(row) / 24.0).cos()))
  var post = lathe(dome[10..13] + [(1.0, -1.0), (dome[13].0, dome[13].1 - 1.0)], 48)
  post.triangles.retain(([a, _, _]) => match (a / 49, a % 49) {
    (0..=1, 0) | (2, 0..=2) | (3, 1..=2) => true
    else => false
  })

  lines = checked_drawing([post], vec3(0.0, 0.0, -1.0), 30.0, 0.016)
  expect parts_by_edge(lines.filter(line => line.kind != :border)).keys() == [(0, 98, 99)]
}
