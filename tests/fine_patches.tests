// Patches on convex solids whose triangles may be far narrower than the tolerance.

import hiddenline { Mesh, View, draw, draw_section }
import random { Rng }
import vectors { Vec3 }
import ./helpers/chance { random_vector }
import ./helpers/checks { expect_covered_once }
import ./helpers/convex { Sitting, end_on_sides, random_section, random_sitting }
import ./helpers/flaws { with_patches }
import ./helpers/measures { Track, all_but, far_points, tracks }

// Nearly every edge that the outline's mending drops or adds is between two patches here.
test "patch numbers change no other line, in a drawing or a section" (seed: u64) {
  set_time_limit(120s)
  var rng = random.new(seed)
  sitting = random_sitting(edit rng)
  Sitting { mesh, view, tolerance } = sitting
  (patched, crease_degrees) =
    (with_patches([mesh], edit rng), [30.0, 30.0, 0.0, 180.0][rng.below(4)])
  lines = draw(patched, view, crease_degrees, tolerance)
  expect_covered_once(lines)
  expect all_but(:patch_line, lines) == draw([mesh], view, crease_degrees, tolerance)

  section = random_section(sitting, edit rng)
  expect all_but(:patch_line, draw_section(patched, view, section, crease_degrees, tolerance))
    == draw_section([mesh], view, section, crease_degrees, tolerance)
}

// `across` is the triangle's normal times twice its area.
data Facet { corners: List<Vec3<F64>>, patch: Int, across: Vec3<F64>, width: F64 }

// Leaves out the triangles that are only a line, as at a pole.
fn facets_of(mesh: Mesh) -> List<Facet> {
  var facets = List<Facet>()
  for triangle, vertices in mesh.triangles {
    [a, b, c] = vertices.map(at => mesh.vertices[at]) else panic("there are three")
    across = (b - a).cross(c - a)
    width = across.length() / max((b - a).length(), max((c - b).length(), (a - c).length()))
    if width > 1e-12 {
      facets.push(Facet { corners: [a, b, c], patch: mesh.patches[triangle], across, width })
    }
  }

  facets
}

// Returns the sides that two facets share, if those are in different patches and pass a test.
fn boundaries(facets: [Facet], view: View, passes: fn(Facet, Facet) -> Bool) -> List<Track> {
  var found = List<Track>(), first_at = Map<List<List<Int>>, Facet>()
  for facet in facets {
    for at in 0..3 {
      ends = [facet.corners[at], facet.corners[(at + 1) % 3]]
      key = ends.map(p => [p.x, p.y, p.z].map(x => (x * 1e11).round().to_int_clamped())).sorted()
      other = first_at.get_or_insert(key, facet)
      if other.patch != facet.patch and passes(facet, other) {
        found.push(ends.map(end => view.project(end)))
      }
    }
  }

  found
}

// Puts the triangles whose middles are above a random plane in one patch, and the rest in another.
fn halved(mesh: Mesh, edit rng: Rng) -> Mesh {
  normal = random_vector(edit rng)
  heights = mesh.triangles.map(corners => corners.sum(at => mesh.vertices[at].dot(normal)))
  level = heights[rng.below(heights.size)]
  Mesh { ..mesh, patches: heights.map(height => Int(height > level)) }
}

test "there's a line wherever two patches meet at a bend, and no patch line elsewhere" (seed: u64) {
  set_time_limit(120s)
  var rng = random.new(seed)
  Sitting { mesh, view, tolerance } = random_sitting(edit rng)
  patched = halved(mesh, edit rng)
  lines = draw([patched], view, [30.0, 180.0][rng.below(2)], tolerance)
  (facets, reach) = (facets_of(patched), 2.0 * tolerance)

  // Two faces are flat if moving a corner of each by the tolerance would make them so. Joining its
  // corners to others can move it as far again, and take the area from one of up to three
  // tolerances.
  bends = boundaries(facets, view, (a, b) => {
    sine = a.across.cross(b.across).length() / (a.across.length() * b.across.length())
    sine > 2.0 * (tolerance / a.width + tolerance / b.width)
      and min(a.width, b.width) > 3.0 * tolerance
  })

  drawn = tracks(lines) + end_on_sides(mesh, view, tolerance)
  expect far_points(bends, drawn, reach).size == 0

  // Those are in no patch, so the patches around them may meet anywhere across them.
  slivers = facets.filter(facet => facet.width <= 3.0 * tolerance)
  allowed = boundaries(facets, view, (_, _) => true)
    + slivers.map(facet => [0, 1, 2, 0].map(at => view.project(facet.corners[at])))
  patch_lines = tracks(lines, kind: :patch_line)
  expect far_points(patch_lines, allowed, reach).size == 0
}
