// Sections of solids that have one part which is thinner than the tolerance.

import hiddenline { Mesh, Polyline, Section, View, draw_section }
import math { tau }
import random { Rng }
import vectors { Vec2, vec2, vec3 }
import extra/space { Quat }
import ../demo/solids { box, lathe, moved }
import ./helpers/chance { random_vector, spread }
import ./helpers/flaws { loosened }
import ./helpers/measures { Track, far_points, tally, tracks }
import ./helpers/section_checks { checked_section }
import ./helpers/shapes { block, cut_at, down, one_mesh, prism }

// Stands a prism on its end, so that its profile is in x and y.
fn on_end(mesh: Mesh) -> Mesh { moved(mesh, p => vec3(p.x, p.z, p.y)) }

// A Joukowski airfoil, whose trailing edge is a cusp.
fn wing() -> Mesh {
  profile = List.filled_by(200, k => {
    angle = tau * F64(k) / 200.0
    w = vec2(-0.1 + 1.1 * angle.cos(), 1.1 * angle.sin())
    w + vec2(w.x, -w.y) / w.length_squared()
  })

  upper = List.filled_by(99, k => [k, k + 1, 199 - k])
  lower = List.filled_by(99, k => [k + 1, 198 - k, 199 - k])
  on_end(prism(profile.map(point => (point.x, point.y)), upper + lower))
}

fn gusset() -> Mesh {
  angles = List.filled_by(91, degrees => F64(degrees).to_radians())
  arc = angles.map(angle => (4.0 - 4.0 * angle.sin(), 4.0 - 4.0 * angle.cos()))
  on_end(prism([(0.0, 0.0)] + arc))
}

// A block from 0 to 4, whose far side goes to y = `tip` from x = 2 to 2 + `width`. That's a slit if
// the tip is under 4, and otherwise a fin.
fn notched(width: F64, tip: F64) -> Mesh {
  (left, right) = (2.0, 2.0 + width)
  notch = [(right, 4.0), (right, tip), (left, tip), (left, 4.0)]
  profile = [(0.0, 0.0), (4.0, 0.0), (4.0, 4.0)][..] + notch + [(0.0, 4.0)]
  end = if tip < 4.0 {
    [[0, 1, 4], [1, 2, 4], [2, 3, 4], [0, 4, 5], [0, 5, 7], [5, 6, 7]]
  } else {
    [[0, 1, 3], [1, 2, 3], [0, 3, 6], [3, 4, 5], [3, 5, 6], [0, 6, 7]]
  }

  on_end(prism(profile, end))
}

fn halved(mesh: Mesh, spacing: F64, tolerance: F64) -> List<Polyline> {
  checked_section([mesh], down, Section { ..cut_at(2.0), spacing }, 30.0, tolerance)
}

fn shows_only_the_cut(lines: [Polyline]) -> Bool {
  lines.all(line => line.visibility == :hidden or line.kind is :cut_outline | :hatching)
}

test "a wing in F32s has an opaque, hatched cut face" {
  rounded = moved(wing(), point => point.to_f32().to_f64())
  lines = halved(rounded, 0.1, 0.000004)
  expect rounded.triangles.size == 796
  expect tally(lines) == (29, 11.621) and shows_only_the_cut(lines)
}

test "it's hatched at tolerances from 0.000001 to 0.001" {
  rounded = moved(wing(), point => point.to_f32().to_f64())
  tolerance = 0.000001 * 1000.0.pow(F64(each(0..=20)) / 20.0)
  expect tally(halved(rounded, 0.1, tolerance)).1.is_near(11.621, 0.116)
}

test "so is a feathered gusset" { expect tally(halved(gusset(), 0.5, 0.001)) == (11, 6.954) }

test "so is a block with a hairline slit or fin, whether or not the plane meets that" {
  mesh = notched(0.005, each(3.0, 5.0))
  expect tally(halved(mesh, 0.5, 0.01)).1.is_near(32.22, 0.05)

  across = Section { point: vec3(0.0, 1.0, 0.0), normal: vec3(0.0, -1.0, 0.0), spacing: 0.5 }
  lines = checked_section([mesh], vec3(0.0, 1.0, 0.0), across, 30.0, 0.01)
  expect tally(lines) == (11, 32.225) and shows_only_the_cut(lines)
}

type ThinPart = slit | fin | feather_edge | cavity | cup_wall | whole_wall

// Returns a solid that's about 4 across, and has a part that's only `width` thick.
fn with_thin_part(part: ThinPart, width: F64) -> Mesh {
  match part {
    :slit => notched(width, 3.0)
    :fin => notched(width, 5.0)
    :feather_edge => on_end(prism([(0.0, 0.0), (6.0, 0.0), (4.0, width), (0.0, 4.0)]))
    :cavity => one_mesh([block, box(vec3(2.0, 1.0, 1.0), vec3(2.0 + width, 3.0, 3.0))])
    :cup_wall => {
      inside = [(2.0 - width, 4.0), (2.0 - width, 2.0), (0.0, 2.0)]
      moved(
        lathe([(0.0, 0.0), (2.0, 0.0), (2.0, 4.0)][..] + inside, 7),
        p => p + vec3(2.0, 2.0, 0.0),
      )
    }
    :whole_wall =>
      one_mesh([block, moved(block, point => point.map(x => x.clamp(width, 4.0 - width)))])
  }
}

// A repeated triangle or a stray one without area leaves a mesh a solid.
fn add_flaw(edit mesh: Mesh, edit rng: Rng) {
  [a, b, c] = mesh.triangles[rng.below(mesh.triangles.size)]
  match rng.below(4) {
    0 => mesh.triangles.push([a, c, b])
    1 => {
      mesh.triangles.push([a, b, mesh.vertices.size])
      mesh.vertices.push(mesh.vertices[a].mix(mesh.vertices[b], spread(edit rng, 1e-4, 0.5)))
    }
    else => {}
  }

  rng.shuffle(edit mesh.triangles)
}

fn is_enclosed(point: Vec2<F64>, outline: [Track]) -> Bool {
  crossings = outline.sum(track => List.filled_by(track.size - 1, i => i).count(i => {
    (a, b) = (track[i] - point, track[i + 1] - point)
    (a.y < 0.0) != (b.y < 0.0) and a.cross(b) * (b.y - a.y) > 0.0
  }))

  crossings % 2 == 1
}

// Says whether the point of the plane that's at a place on the page is near the plane of a
// triangle.
fn is_blurred(place: Vec2<F64>, mesh: Mesh, section: Section, view: View, blur: F64) -> Bool {
  u = section.normal.unit_perpendicular() else panic("the normal isn't zero")
  v = section.normal.cross(u)
  (page_u, page_v, offset) = (view.project(u), view.project(v), place - view.project(section.point))
  point =
    section.point + (u * offset.cross(page_v) + v * page_u.cross(offset)) / page_u.cross(page_v)
  mesh.triangles.any(corners => {
    [a, b, c] = corners.map(at => mesh.vertices[at]) else panic("there are three")
    across = (b - a).cross(c - a)
    (point - a).dot(across).abs() < blur * across.length()
  })
}

test "however thin one part is, the rest is cut as it is with no tolerance" (seed: u64) {
  set_time_limit(120s)
  var rng = random.new(seed)
  tolerance = spread(edit rng, 1e-5, 0.02)
  width = tolerance * [spread(edit rng, 1e-3, 1.0), 1.0, spread(edit rng, 1.0, 5.0)][rng.below(3)]
  part = each(ThinPart.all)
  var mesh = with_thin_part(part, width)

  // The triangles are loose, and may be apart by rounding, or by a crack that takes a tolerance to
  // close. Such a crack may stay open where vertices are a tolerance apart, and with one, a wall
  // that's thin all over can't be told from a solid whose triangles are all repeated.
  is_cracked = rng.below(3) == 0 and width < tolerance / 2.0 and part != :whole_wall
  if not is_cracked { add_flaw(edit mesh, edit rng) }
  turn = Quat.from_rotation_vector(random_vector(edit rng) * 6.0)
  mesh = moved(mesh, point => turn.rotate(point))
  var loose = loosened(mesh)
  gap = if is_cracked { width / 1000.0 } else { [0.0, 2e-15][rng.below(2)] }
  for edit vertex in loose.vertices { vertex += random_vector(edit rng) * gap }

  // The plane may run along the thin part, and is seen from the side that's removed.
  normal = turn.rotate([vec3(1.0, 0.0, 0.0), random_vector(edit rng)][min(rng.below(4), 1)])
  point = turn.rotate(vec3(2.0 + width * 2.0 * rng.float(), 4.0 * rng.float(), 4.0 * rng.float()))
  section = Section { point, normal, spacing: 0.3 }
  view = View(random_vector(edit rng) - normal.normalize_or_zero())
  exact = draw_section([mesh], view, section, 30.0)
  rough = draw_section([loose], view, section, 30.0, tolerance)

  (expected, found) = (tracks(exact, kind: :hatching), tracks(rough, kind: :hatching))
  edges = rough.filter(line => line.visibility == :visible and not line.sources.is_empty())
  showing_through = far_points(tracks(edges), [], 0.0)
    .filter(place => is_enclosed(place, tracks(exact, kind: :cut_outline)))
  faults = far_points(expected, found, 1e-9) + far_points(found, expected, 1e-9) + showing_through
  expect faults.filter(place => not is_blurred(place, mesh, section, view, 8.0 * tolerance)) == []
}
