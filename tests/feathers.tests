// Sections of solids that have one part which is thinner than the tolerance.

import hiddenline { Mesh, Polyline, Section }
import math { tau }
import vectors { Vec2, Vec3, vec2, vec3 }
import ../demo/solids { moved }
import ./checks { length }
import ./section_checks { checked_section, cut_at, down }

// Stands a profile up from z = 0 to 4. `end` cuts the profile into triangles.
fn upright(profile: [Vec2<F64>], end: [[Int; 3]]) -> Mesh {
  count = profile.size
  vertices = [0.0, 4.0].flat_map(z => profile.map(point => Vec3.of(point, z)))
  var triangles = end + end.map(([a, b, c]) => [count + a, count + b, count + c])
  for a in 0..count {
    b = (a + 1) % count
    triangles.extend([[a, b, count + b], [a, count + b, count + a]])
  }

  Mesh { vertices, triangles }
}

// A Joukowski airfoil, whose trailing edge is a cusp.
fn wing() -> Mesh {
  profile = List.filled_by(200, k => {
    angle = tau * F64(k) / 200.0
    w = vec2(-0.1 + 1.1 * angle.cos(), 1.1 * angle.sin())
    w + vec2(w.x, -w.y) / w.length_squared()
  })

  upper = List.filled_by(99, k => [k, k + 1, 199 - k])
  lower = List.filled_by(99, k => [k + 1, 198 - k, 199 - k])
  upright(profile, upper + lower)
}

fn gusset() -> Mesh {
  angles = List.filled_by(91, degrees => F64(degrees).to_radians())
  arc = angles.map(angle => vec2(4.0 - 4.0 * angle.sin(), 4.0 - 4.0 * angle.cos()))
  upright([vec2(0.0, 0.0)] + arc, List.filled_by(90, i => [0, i + 1, i + 2]))
}

// A block from 0 to 4, whose far side goes to y = `tip` from x = 2 to 2 + `width`. That's a slit if
// the tip is under 4, and otherwise a fin.
fn notched(width: F64, tip: F64) -> Mesh {
  (left, right) = (2.0, 2.0 + width)
  notch = [(right, 4.0), (right, tip), (left, tip), (left, 4.0)]
  profile = [(0.0, 0.0), (4.0, 0.0), (4.0, 4.0)][..] + notch + [(0.0, 4.0)]
  end = if tip < 4.0 {
    [[0, 1, 4], [1, 2, 4], [2, 3, 4], [0, 4, 5], [0, 5, 7], [5, 6, 7]]
  } else {
    [[0, 1, 3], [1, 2, 3], [0, 3, 6], [3, 4, 5], [3, 5, 6], [0, 6, 7]]
  }

  upright(profile.map(((x, y)) => vec2(x, y)), end)
}

fn halved(mesh: Mesh, spacing: F64, tolerance: F64) -> List<Polyline> {
  checked_section([mesh], down, Section { ..cut_at(2.0), spacing }, 30.0, tolerance)
}

// How many hatch lines there are, and how long they are together.
fn hatching(lines: [Polyline]) -> (Int, F64) {
  (lines.count(line => line.kind == :hatching), length(lines, :visible, :hatching).round_to(3))
}

fn shows_only_the_cut(lines: [Polyline]) -> Bool {
  lines.all(line => line.visibility == :hidden or line.kind is :cut_outline | :hatching)
}

test "a wing in F32s has an opaque, hatched cut face" {
  rounded = moved(wing(), point => point.to_f32().to_f64())
  lines = halved(rounded, 0.1, 0.000004)
  expect rounded.triangles.size == 796
  expect hatching(lines) == (29, 11.621) and shows_only_the_cut(lines)
}

test "it's hatched at tolerances from 0.000001 to 0.001" {
  rounded = moved(wing(), point => point.to_f32().to_f64())
  tolerance = 0.000001 * 1000.0.pow(F64(each(0..=20)) / 20.0)
  expect hatching(halved(rounded, 0.1, tolerance)).1.is_near(11.621, 0.116)
}

test "so is a feathered gusset" { expect hatching(halved(gusset(), 0.5, 0.001)) == (11, 6.954) }

test "so is a block with a hairline slit or fin, whether or not the plane meets that" {
  mesh = notched(0.005, each(3.0, 5.0))
  expect hatching(halved(mesh, 0.5, 0.01)).1.is_near(32.22, 0.05)

  across = Section { point: vec3(0.0, 1.0, 0.0), normal: vec3(0.0, -1.0, 0.0), spacing: 0.5 }
  lines = checked_section([mesh], vec3(0.0, 1.0, 0.0), across, 30.0, 0.01)
  expect hatching(lines) == (11, 32.225) and shows_only_the_cut(lines)
}
