// Cuts a quarter of a million triangles, and rules the most hatch lines that are allowed.

import hiddenline { Mesh, Polyline, Section, SectionError, View, draw_section }
import vectors { vec3 }
import ../demo/solids { box, torus }

// Cuts at z = 0, and looks down at level hatch lines.
fn section_of(mesh: Mesh, spacing: F64) -> List<Polyline> {
  (point, normal) = (vec3(0.0, 0.0, 0.0), vec3(0.0, 0.0, 1.0))
  section = Section { point, normal, spacing, angles: Map.of_pairs([(0, 0.0)]) }
  draw_section([mesh], View(-normal), section, 30.0)
}

// Of the 599 lines across the ring, the 199 that cross its hole are in two pieces.
fn hatches_a_ring() -> Bool {
  lines = section_of(torus(2.0, 1.0, 500), 0.01)
  lines.count(line => line.kind == :hatching) == 599 + 199
    and lines.count(line => line.kind == :cut_outline) == 2
}

// Returns none if a strip that `count` lines would cross is refused.
fn hatch_count(count: Int) -> Int? {
  strip = box(vec3(0.0, 0.0, -1.0), vec3(1000.0, F64(count + 1), 1.0))
  lines = section_of(strip, 1.0) catch SectionError.spacing_too_fine { return none }
  lines.count(line => line.kind == :hatching)
}

fn main() -> u8 {
  (is_ring_right, most, over) = (hatches_a_ring(), hatch_count(1_000_000), hatch_count(1_000_001))
  if is_ring_right and most == 1_000_000 and over is none { return 0 }

  Log.line(
    "the ring being right is {is_ring_right}, and the strips have {most else 0} and {over else 0} lines"
  )
  1
}
