// The checks that every section has to pass.

import hiddenline { Mesh, Polyline, Section, View, draw_section }
import vectors { Vec2, Vec3, vec2 }
import ./checks { expect_on_sources }
import ./measures { distance_to, parts_by_edge }

pub fn checked_section(
  meshes: [Mesh],
  direction: Vec3<F64>,
  section: Section,
  crease_degrees: F64 = 30.0,
  tolerance: F64 = 0.0,
  up: Vec3<F64>? = none,
) -> List<Polyline> {
  view = View(direction, up)
  lines = draw_section(meshes, view, section, crease_degrees, tolerance)
  for line in lines {
    match line.kind {
      :cut_outline => expect_on_triangles(line, meshes[line.mesh], view, section, tolerance)
      :hatching => expect_ruled(line, section)
      else => expect_on_sources(line, meshes, view, tolerance)
    }
  }

  expect_kept_parts_covered(lines, meshes, section, tolerance)
  lines
}

// A hatch line is at its mesh's angle, and a whole number of spacings from the origin.
fn expect_ruled(line: Polyline, section: Section) {
  expect line.visibility == :visible and line.points.size == 2 and line.points[0] != line.points[1]
  expect line.sources.is_empty()
    and line.triangles.is_empty()
    and not section.left_whole.has(line.mesh)
  along = hatch_direction(section, line.mesh)
  counts = line.points.map(point => along.cross(point) / section.spacing)
  expect counts.all(count => (count - counts[0].round()).abs() <= 1e-7)
}

pub fn hatch_direction(section: Section, mesh: Int) -> Vec2<F64> {
  angle = (section.angles.get(mesh) else [45.0, 135.0][mesh % 2]).floor_mod(360.0).to_radians()
  vec2(angle.cos(), angle.sin())
}

fn height_of(point: Vec3<F64>, section: Section) -> F64 {
  (point - section.point).dot(section.normal.normalize_or_zero())
}

// Each edge's parts follow on from each other. They stop only at its ends or at the plane, and
// never go past that. Joining a vertex to another can move it by a second tolerance.
fn expect_kept_parts_covered(lines: [Polyline], meshes: [Mesh], section: Section, tolerance: F64) {
  for (mesh, a, b), parts in parts_by_edge(lines) {
    expect parts.all(part => part.from < part.to)
    for i in 1..parts.size {
      expect parts[i - 1].to == parts[i].from and parts[i - 1].visibility != parts[i].visibility
    }

    (start, end) = (meshes[mesh].vertices[a], meshes[mesh].vertices[b])
    allowed = 2.0 * tolerance + 1e-11 * max(start.max_abs_component(), end.max_abs_component())
    for fraction in [parts[0].from, parts[parts.size - 1].to] {
      is_at_end = fraction == 0.0 or fraction == 1.0
      height = height_of(start.mix(end, fraction), section)
      if section.left_whole.has(mesh) {
        expect is_at_end
      } else {
        expect height <= allowed and (is_at_end or height >= -allowed)
      }
    }
  }
}

// Each segment of a cut outline is where the plane meets the triangle that it names.
fn expect_on_triangles(line: Polyline, mesh: Mesh, view: View, section: Section, tolerance: F64) {
  expect line.sources.is_empty() and line.points.size == line.triangles.size + 1
  expect not section.left_whole.has(line.mesh)
  for at, triangle in line.triangles {
    corners = mesh.triangles[triangle].map(vertex => mesh.vertices[vertex])
    size = corners.sum(corner => corner.max_abs_component())
    allowed = 2.0 * tolerance + 1e-11 * size
    ends = meeting_points(corners, section, allowed).map(point => view.project(point) / size)
    for point in line.points[at..at + 2] {
      expect ends.any(a => ends.any(b => distance_to(a, b, point / size) <= allowed / size))
    }
  }
}

// Returns the corners of the part of a triangle that's within `reach` of the plane, and the points
// where its sides cross the plane itself.
fn meeting_points(corners: [Vec3<F64>], section: Section, reach: F64) -> List<Vec3<F64>> {
  var points = corners.filter(corner => height_of(corner, section).abs() <= reach)
  for at, start in corners {
    end = corners[(at + 1) % 3]
    for level in [-reach, 0.0, reach] {
      (from, to) = (height_of(start, section) - level, height_of(end, section) - level)
      if (from < 0.0) != (to < 0.0) { points.push(start.mix(end, from / (from - to))) }
    }
  }

  points
}
