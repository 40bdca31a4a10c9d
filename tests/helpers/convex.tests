// Makes convex solids at random, and measures how well a drawing follows their true outline.

import hiddenline { Mesh, Section, View }
import math { pi, tau }
import random { Rng }
import vectors { Vec2, Vec3, vec3 }
import ../../demo/solids { lathe, moved }
import ./chance { random_turn, random_vector, spread }
import ./flaws { on_grid, wind_at_random }
import ./measures { Track }
import ./shapes { quarter }

pub data Sitting { mesh: Mesh, view: View, tolerance: F64 }

fn how_many(edit rng: Rng, low: Int, high: Int) -> Int {
  spread(edit rng, F64(low), F64(high + 1)).to_int_clamped(low, high)
}

// One end of a solid of radius 1, from its wall to its axis. It's flat, domed or has a rounded rim.
fn random_end(edit rng: Rng) -> List<(F64, F64)> {
  (radius, steps) = (spread(edit rng, 0.001, 1.0), how_many(edit rng, 1, 32))
  match rng.below(4) {
    0 => [(1.0, 0.0), (0.0, 0.0)]
    1 => quarter(0.0, 1.0, steps)
    else => quarter(1.0 - radius, radius, steps) + [(0.0, radius)]
  }
}

// Most are along the z axis or across it, or nearly so, since walls and ends are then seen edge on.
fn random_direction(edit rng: Rng, sides: Int) -> Vec3<F64> {
  bearing = [tau * rng.float(), pi * F64(rng.below(8)) / F64(sides)][rng.below(2)]
  tilt = [0.0, 0.0, pi / 2.0, pi][rng.below(4)]
    + [0.0, spread(edit rng, 1e-6, 0.3), -spread(edit rng, 1e-4, 0.3), pi * rng.float()][rng.below(
      4
    )]
  vec3(tilt.sin() * bearing.cos(), tilt.sin() * bearing.sin(), tilt.cos())
}

// Returns a turned solid that may be squashed, tapered and rounded to a grid, with a tolerance of
// up to README.md's limit. Its triangles may be far narrower than that.
pub fn random_sitting(edit rng: Rng) -> Sitting {
  (height, rows) = (spread(edit rng, 0.1, 10.0), [1, how_many(edit rng, 1, 32)][rng.below(2)])
  profile = random_end(edit rng).reversed().map(((radius, z)) => (radius, -z))
    + List.filled_by(rows - 1, row => (1.0, height * F64(row + 1) / F64(rows)))
    + random_end(edit rng).map(((radius, z)) => (radius, height + z))

  sides = [how_many(edit rng, 3, 64), 1500 / profile.size][rng.below(2)]
  squash = [1.0, spread(edit rng, 0.2, 1.0)][rng.below(2)]
  taper = [0.0, spread(edit rng, 1e-5, 0.5)][rng.below(2)] / (height + 1.0)
  var mesh = moved(lathe(profile, sides), p => vec3(p.x, p.y * squash, p.z) / (1.0 + taper * p.z))
  if rng.below(2) == 0 {
    rng.shuffle(edit mesh.triangles)
    wind_at_random(edit mesh, edit rng)
  }

  thickness = min(2.0 * squash, profile[profile.size - 1].1 - profile[0].1)
  tolerance = thickness * spread(edit rng, [1e-6, 1e-4][rng.below(2)], 0.01)
  grain = [0.0, 0.0, 0.06, 0.5][rng.below(4)] * tolerance
  turn = random_turn(edit rng)
  Sitting {
    mesh: moved(mesh, point => on_grid(turn.rotate(point), grain)),
    view: View(turn.rotate(random_direction(edit rng, sides))),
    tolerance,
  }
}

// The plane often goes through a vertex, or only just reaches the solid.
pub fn random_section(sitting: Sitting, edit rng: Rng) -> Section {
  vertices = sitting.mesh.vertices
  axis = vertices[vertices.size - 1] - vertices[0]
  slant = random_vector(edit rng)
  normal = [axis, -axis, slant, slant][rng.below(4)].normalize_or_zero()
  heights = vertices.map(vertex => vertex.dot(normal)).sorted_by(it => it)
  (low, high) = (heights[0], heights[heights.size - 1])
  level = [heights[rng.below(heights.size)], low + (high - low) * rng.float(), high][rng.below(3)]
  sunk = [0.0, 4.0 * rng.float() * sitting.tolerance][rng.below(2)]
  Section { point: normal * (level - sunk), normal, spacing: 0.05 }
}

// Returns a convex solid's true outline, which ends where it starts.
pub fn true_outline(mesh: Mesh, view: View) -> Track {
  points = mesh.vertices.map(vertex => view.project(vertex)).sorted_by(point => (point.x, point.y))
  half_hull(points) + half_hull(points.reversed())[1..]
}

fn half_hull(points: [Vec2<F64>]) -> Track {
  var kept = List<Vec2<F64>>()
  for point in points {
    // A turn that's only rounding mustn't count, or it would shield the points before it.
    while kept is [.., a, b] and (b - a).cross(point - a) <= 1e-13 { _ = kept.pop() }
    kept.push(point)
  }

  kept
}

// Returns the triangles' sides that aren't drawn because they're seen end on.
pub fn end_on_sides(mesh: Mesh, view: View, tolerance: F64) -> List<Track> {
  var found = List<Track>()
  for corners in mesh.triangles {
    for at in 0..3 {
      (a, b) = (mesh.vertices[corners[at]], mesh.vertices[corners[(at + 1) % 3]])
      if view.project(b - a).length() <= min(tolerance, 0.01 * (b - a).length()) {
        found.push([view.project(a), view.project(b)])
      }
    }
  }

  found
}
