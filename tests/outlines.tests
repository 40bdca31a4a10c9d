// Convex solids, whose outline has to show all the way round at any tolerance.

import hiddenline { Mesh, View, Visibility, draw }
import math { tau }
import random
import vectors { Vec3, vec3 }
import ../demo/solids { lathe, moved, sphere }
import ./helpers/checks { checked_drawing, expect_covered_once }
import ./helpers/convex { Sitting, end_on_sides, random_sitting, true_outline }
import ./helpers/measures { far_points, length, tracks }
import ./helpers/shapes { down, quarter, slanted }

fn post(radius: F64) -> Mesh {
  lathe([(0.0, -2.0 * radius), (radius, -2.0 * radius)] + quarter(0.0, radius, 64), 256)
}

fn pin() -> Mesh {
  lathe([(0.0, -10.0), (5.0, -10.0)] + quarter(4.5, 0.5, 16) + [(0.0, 0.5)], 48)
}

// Counts the degrees around a turned solid's axis that have a visible line out at its radius.
fn degrees_seen(mesh: Mesh, radius: F64, direction: Vec3<F64>, tolerance: F64) -> Int {
  view = View(direction)
  lines = draw([mesh], view, 30.0, tolerance)
  expect_covered_once(lines)

  var is_seen = [false; 360]
  for line in lines.filter(line => line.visibility == :visible) {
    for i in 1..line.points.size {
      for step in 0..=20 {
        point =
          line.points[i - 1].mix(line.points[i], F64(step) / 20.0) - view.project(mesh.vertices[0])
        degree = (point.y.atan2(point.x).to_degrees() + 180.0).to_int_clamped(0, 359)
        if point.length() > 0.995 * radius { is_seen[degree] = true }
      }
    }
  }

  is_seen.count(seen => seen)
}

test "a domed post is a visible circle and a hidden one from above" {
  lines = checked_drawing([post(5.0)], down, 30.0, each(0.0, 0.001))
  expect Visibility.all.all(visibility => length(lines, visibility).is_near(31.415, 0.001))
}

test "so is a pin with a rounded rim" {
  lines = checked_drawing([pin()], down, 30.0, each(0.0, 0.0023))
  expect Visibility.all.all(visibility => length(lines, visibility).is_near(31.394, 0.001))
}

test "both keep their outlines at tolerances from 0.00001 to 0.01" {
  set_time_limit(120s)
  mesh = each(post(5.0), pin())
  tolerances = List.filled_by(61, step => 0.00001 * 1000.0.pow(F64(step) / 60.0))
  expect tolerances.filter(tolerance => degrees_seen(mesh, 5.0, down, tolerance) < 360) == []
}

test "a domed post keeps its outline when it's seen from just off its axis" {
  expect degrees_seen(post(5.0), 5.0, vec3(0.0, 0.001, -1.0), 0.001) == 360
}

test "a slanted post in F32s keeps its outline when it's seen along its axis" {
  mesh = moved(post(1.0), p => (vec3(499.0, 0.0, 0.0) + slanted(p)).to_f32().to_f64())
  expect degrees_seen(mesh, 1.0, vec3(1.0, -2.0, -2.0), 0.0005) == 360
}

// The first few rows of the lip are flat with the wall, and the rest are slivers.
test "a wall whose lip curls in by a few tolerances keeps its outline" {
  var mesh = lathe([(0.0, -4.0), (1.0, -4.0)] + quarter(0.998, 0.002, 11) + [(0.0, 0.002)], 12)
  var rng = random.new(u64(each(0..20)))
  rng.shuffle(edit mesh.triangles)

  (view, tolerance) = (View(vec3(0.0, 0.0003, -1.0)), 0.000278)
  lines = draw([mesh], view, 30.0, tolerance)
  expect far_points([true_outline(mesh, view)], tracks(lines, :visible), 4.0 * tolerance).size == 0
}

// A finely cut line that's seen end on isn't drawn, so the outline is let off there.
test "a convex solid has a visible line all the way round, from any side" (seed: u64) {
  set_time_limit(120s)
  var rng = random.new(seed)
  Sitting { mesh, view, tolerance } = random_sitting(edit rng)
  lines = draw([mesh], view, [30.0, 30.0, 0.0, 180.0][rng.below(4)], tolerance)
  expect_covered_once(lines)

  let_off = end_on_sides(mesh, view, tolerance)
  expect far_points(
    [true_outline(mesh, view)],
    tracks(lines, :visible) + let_off,
    4.0 * tolerance,
  ).size == 0
}

// Counts the points along silhouettes that are over four tolerances from the true outline.
fn stray_points(mesh: Mesh, direction: Vec3<F64>, tolerance: F64) -> Int {
  view = View(direction)
  silhouettes = tracks(draw([mesh], view, 30.0, tolerance), kind: :silhouette)
  far_points(silhouettes, [true_outline(mesh, view)], 4.0 * tolerance).size
}

test "a domed post has no stray marks where its outline passes its top" {
  expect stray_points(post(5.0), vec3(1.0, 0.0, -0.1), 0.01) == 0
}

// The outline passes the poles, where the triangles narrow from thin ones to slivers.
test "a fine sphere's silhouettes all follow its true outline" (seed: u64) {
  set_time_limit(120s)
  var rng = random.new(seed)
  bearing = tau * rng.float()
  direction = vec3(bearing.cos(), bearing.sin(), 0.3 * rng.float())
  expect stray_points(sphere(1.0, 120 + rng.below(80)), direction, 0.001 + 0.003 * rng.float()) == 0
}

// Near such an end, the surface carries on just behind the silhouette, as it does behind a wrinkle.
test "a tolerance doesn't cut short a silhouette that fades out" (seed: u64) {
  set_time_limit(120s)
  var rng = random.new(seed)
  vase = lathe(List.filled_by(60, i => (1.0 + 0.5 * (F64(i) / 8.0).sin(), F64(i) / 25.0)), 150)
  view = View(vec3(1.0, rng.float(), 2.0 * rng.float()))
  [exact, rough] = [0.0, 0.005 * rng.float()].map(
    tolerance => tracks(draw([vase], view, 30.0, tolerance), :visible)
  ) else panic("there are two drawings")

  expect far_points(exact, rough, 0.04).size == 0  // That's the height of one row.
}
