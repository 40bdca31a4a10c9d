// Rims, borders and bores that are far larger than the tolerance, and are cut more finely than it.

import hiddenline { Mesh, Section, View, Visibility, draw, draw_section }
import math { tau }
import random
import vectors { Vec3, vec3 }
import ../demo/solids { lathe }
import ./helpers/checks { checked_drawing }
import ./helpers/measures { far_points, tracks }
import ./helpers/shapes { down, slant }
import ./helpers/turned { Turned, random_turned }

fn around(radius: F64, z: F64, turns: F64) -> Vec3<F64> {
  vec3(radius * (tau * turns).cos(), radius * (tau * turns).sin(), z)
}

fn circle(radius: F64, z: F64) -> List<Vec3<F64>> {
  List.filled_by(257, step => around(radius, z, F64(step) / 256.0))
}

// Checks that every point of each curve has a line of its visibility within four tolerances.
fn expect_drawn(
  mesh: Mesh,
  direction: Vec3<F64>,
  tolerance: F64,
  curves: [(List<Vec3<F64>>, Visibility)],
) {
  (lines, view) = (checked_drawing([mesh], direction, 30.0, tolerance), View(direction))
  for (curve, visibility) in curves {
    track = curve.map(point => view.project(point))
    expect far_points([track], tracks(lines, visibility), 4.0 * tolerance).size == 0
  }
}

test "a disc's bore has a visible top rim, and a hidden bottom rim and silhouettes" {
  disc = lathe([(2.0, 0.0), (50.0, 0.0), (50.0, 20.0), (2.0, 20.0), (2.0, 0.0)], 128)
  expect_drawn(disc, slant, each(0.1, 0.19), [
    (circle(2.0, 20.0), :visible),
    (circle(2.0, 0.0), :hidden),
    ([around(2.0, 0.0, 0.125), around(2.0, 20.0, 0.125)], :hidden),
    ([around(2.0, 0.0, 0.625), around(2.0, 20.0, 0.625)], :hidden),
  ])
}

test "a pipe has both of its top rims, and the bottom rim of its bore" {
  pipe = lathe([(0.6, 0.0), (1.0, 0.0), (1.0, 2.0), (0.6, 2.0), (0.6, 0.0)], 1024)
  expect_drawn(pipe, slant, 0.01, [
    (circle(1.0, 2.0), :visible),
    (circle(0.6, 2.0), :visible),
    (circle(0.6, 0.0), :hidden),
  ])
}

test "an open tube has its top border all the way round" {
  tube = lathe([(1.0, 0.0), (1.0, 2.0)], 1024)
  expect_drawn(tube, each(slant, down), 0.01, [(circle(1.0, 2.0), :visible)])
}

// Checks that each line of the coarse part has one of the fine part within four tolerances. A line
// that's hidden behind a visible one may be left to that.
fn expect_nothing_lost(part: Turned) {
  (exact, lines) = (draw([part.coarse], part.view, 30.0), draw([part.fine], part.view, 30.0, 1.0))
  (visible, hidden) = (tracks(exact, :visible), tracks(exact, :hidden))
  expect far_points(visible + hidden, tracks(lines), 4.0) == []
  expect far_points(visible, tracks(lines, :visible), 4.0) == []
  expect far_points(hidden, tracks(lines, :hidden) + visible, 4.0) == []
}

test "a turned part loses no line by being cut finely" (seed: u64) {
  set_time_limit(120s)
  var rng = random.new(seed)
  expect_nothing_lost(random_turned(12_000, edit rng))
}

test "pockets, a short boss, and gentle rims that rounding has blunted lose no line" {
  (seed, most) = each((1945, 60_000), (4641, 60_000), (2411, 20_000), (5549, 20_000))
  var rng = random.new(u64(seed))
  expect_nothing_lost(random_turned(most, edit rng))
}

test "a section of a fine pipe has the rim that it keeps, and the silhouettes of its bore" {
  pipe = lathe([(0.6, 0.0), (1.0, 0.0), (1.0, 2.0), (0.6, 2.0), (0.6, 0.0)], 1024)
  section = Section { point: vec3(0.0, 0.0, 1.5), normal: -down, spacing: 0.1 }
  view = View(slant)
  hidden = tracks(draw_section([pipe], view, section, 30.0, 0.01), :hidden)
  curve = each(
    circle(0.6, 0.0),
    [around(0.6, 0.0, 0.125), around(0.6, 1.5, 0.125)],
    [around(0.6, 0.0, 0.625), around(0.6, 1.5, 0.625)],
  )

  expect far_points([curve.map(point => view.project(point))], hidden, 0.04) == []
}

test "a fine rim is drawn only if it reaches the crease angle" {
  degrees = each(20.0, 40.0)
  flare = lathe([(1.0, 0.0), (1.0, 1.0), (1.0 + degrees.to_radians().tan(), 2.0)], 1024)
  lines = draw([flare], View(slant), 30.0, 0.01)
  expect lines.any(line => line.kind == :crease) == (degrees > 30.0)
}
