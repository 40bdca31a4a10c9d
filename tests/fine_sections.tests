// Sections of convex solids whose triangles may be far narrower than the tolerance.

import hiddenline { Mesh, Section, View, draw, draw_section }
import random
import vectors { Vec2, Vec3, vec2, vec3 }
import ../demo/solids { box, lathe, sphere }
import ./helpers/convex { Sitting, random_section, random_sitting, true_outline }
import ./helpers/measures { Track, all_but, distance_to, far_points, length, parts_by_edge, tracks }
import ./helpers/section_checks { hatch_direction }
import ./helpers/shapes { cut_at, down }

// Returns the outline of the part of a convex solid that's between two heights above the plane.
fn slab(mesh: Mesh, section: Section, low: F64, high: F64, view: View) -> Track {
  heights = mesh.vertices.map(vertex => (vertex - section.point).dot(section.normal))
  var points = List<Vec3<F64>>()
  for [i, j, k] in mesh.triangles {
    for (a, b) in [(i, j), (j, k), (k, i)] {
      if low <= heights[a] <= high { points.push(mesh.vertices[a]) }
      for level in [low, high].filter(level => (heights[a] < level) != (heights[b] < level)) {
        points.push(
          mesh.vertices[a].mix(mesh.vertices[b], (level - heights[a]) / (heights[b] - heights[a]))
        )
      }
    }
  }

  if points.is_empty() { [] } else { true_outline(Mesh { vertices: points, triangles: [] }, view) }
}

// Says whether a point is inside each side of a convex outline by `margin`, which may be negative.
fn is_inside(point: Vec2<F64>, outline: Track, margin: F64) -> Bool {
  for i in 1..outline.size {
    side = outline[i] - outline[i - 1]
    if side.cross(point - outline[i]) < margin * side.length() - 1e-12 { return false }
  }

  outline.size > 3
}

fn expect_solid_cut_face(seed: u64) {
  var rng = random.new(seed)
  sitting = random_sitting(edit rng)
  Sitting { mesh, view, tolerance } = sitting
  section = random_section(sitting, edit rng)
  lines = draw_section([mesh], view, section, 30.0, tolerance)
  hatches = tracks(lines, kind: :hatching)

  blur = 4.0 * tolerance + 1e-9
  outer = slab(mesh, section, -blur, blur, view)
  expect hatches.all(ends => ends.all(end => is_inside(end, outer, -blur)))

  axes = [vec3(1.0, 0.0, 0.0), vec3(0.0, 1.0, 0.0), vec3(0.0, 0.0, 1.0)].map(it => view.project(it))
  toward_viewer = vec3(axes[1].cross(axes[2]), axes[2].cross(axes[0]), axes[0].cross(axes[1]))
  if toward_viewer.dot(section.normal) <= 0.0 {
    expect hatches.is_empty()
    return
  }

  inner = [-blur, blur].map(level => slab(mesh, section, level, level, view))
  expect not tracks(all_but(:hatching, lines), :visible)
    .any(track => track.any(point => inner.all(it => is_inside(point, it, blur))))

  // Within half a degree of edge on, the outline's own roughness may hide some of it.
  if toward_viewer.dot(section.normal) > 0.011 {
    expect lines.all(line => line.kind != :cut_outline or line.visibility == :visible)
  }

  along = hatch_direction(section, 0)
  for _ in 0..min(outer.size, 40) {
    near = outer[rng.below(outer.size)].mix(outer[rng.below(outer.size)], rng.float())
    y = (along.cross(near) / section.spacing).round() * section.spacing
    point = vec2(along.dot(near), y).rotate(along)
    if inner.all(it => is_inside(point, it, blur)) {
      expect hatches.count(ends => distance_to(ends[0], ends[1], point) <= 1e-9) == 1
    }
  }
}

test "a convex solid's cut face is hatched all over, and nothing shows through it" (seed: u64) {
  set_time_limit(120s)
  expect_solid_cut_face(seed)
}

test "not even a crease that slivers have led far from its own faces" {
  expect_solid_cut_face(13656269929867439309)
}

test "a vertex that's just above the plane doesn't hide the outline from a low angle" {
  expect_solid_cut_face(12878913492840646219)
}

test "a fine ball has a whole outline once its case is cut open" (seed: u64) {
  set_time_limit(120s)
  var rng = random.new(seed)
  ball = sphere(1.0, 80)
  view = View(vec3(0.3 * rng.float(), 0.3 * rng.float(), -1.0))
  lid = box(vec3(-3.0, -3.0, 2.0), vec3(3.0, 3.0, 5.0))
  tolerance = 0.02 * rng.float()
  lines = draw_section([ball, lid], view, cut_at(1.5), 30.0, tolerance)
  visible = tracks(all_but(:hatching, lines), :visible)
  expect far_points([true_outline(ball, view)], visible, 4.0 * tolerance).size == 0
}

test "halving a fine ball where it turns away adds no silhouette" (seed: u64) {
  set_time_limit(120s)
  var rng = random.new(seed)
  (ball, tolerance) = (sphere(1.0, 80), 0.01 * rng.float())
  normal = vec3(rng.float(), rng.float(), rng.float()).normalize_or_zero()
  section = Section { point: normal * (0.1 * rng.float() - 0.05), normal, spacing: 0.1 }
  plain = parts_by_edge(draw([ball], View(-normal), 30.0, tolerance))
  lines = draw_section([ball], View(-normal), section, 30.0, tolerance)
  expect parts_by_edge(lines).all((edge, _) => plain.has(edge))
  [outline] = lines.filter(line => line.kind == :cut_outline) else panic("there's one outline")
  expect outline.visibility == :visible and outline.points.first() == outline.points.last()
}

test "a shoulder in the plane isn't hatched, even if it's all slivers" {
  shaft = lathe([(0.0, 0.0), (2.0, 0.0), (2.0, 2.0), (1.0, 2.0), (1.0, 4.0), (0.0, 4.0)], 2000)
  direction = each(down, -down)
  section = Section { ..cut_at(2.0), normal: -direction, spacing: 0.05 }
  lines = draw_section([shaft], View(direction), section, 30.0, 0.01)
  expect length(lines, :visible, :cut_outline).is_near(6.283, 0.01)

  // Those are 39 chords of the circle, and each end may stop within the tolerance of it.
  expect length(lines, :visible, :hatching).is_near(62.57, 0.6)
}
