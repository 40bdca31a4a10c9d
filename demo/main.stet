// Draws a flanged bearing with a fillet, a ball and a ring beside it, and below that a section of
// them around a shaft. It prints both as one SVG file.

import hiddenline { Mesh, Polyline, Section, View, draw, draw_section }
import markup
import math { tau }
import vectors { Vec2, vec2, vec3 }
import ./solids { box, cylinder, lathe, moved, sphere, torus }

const pixels_per_unit = 60.0
const margin = 20.0
const section_drop = 9.5
const fillet_facets = 8

// Its patch numbers put a thin line along each side of the fillet at the foot of its hub.
fn flange() -> Mesh {
  angles = List.filled_by(fillet_facets + 1, step => tau / 4.0 * F64(step) / F64(fillet_facets))
  fillet = angles.map(angle => (2.05 - 0.35 * angle.sin(), 0.85 - 0.35 * angle.cos()))
  profile = [(1.0, 0.0), (3.2, 0.0), (3.2, 0.5)]
    + fillet
    + [(1.7, 2.8), (1.45, 3.05), (1.0, 3.05), (1.0, 0.0)]
  lathe(profile, 96, patches: [0, 1, 2] + List.filled(fillet_facets, 3) + [4, 5, 6, 7])
}

fn parts() -> List<Mesh> {
  var meshes: List<Mesh> = [
    box(vec3(-4.0, -4.0, -0.6), vec3(7.5, 4.0, 0.0)),
    flange(),
    moved(sphere(1.1, 96), point => point + vec3(5.2, -2.2, 1.1)),
    moved(torus(1.4, 0.45, 128), point => vec3(point.x + 5.0, point.z + 2.0, point.y + 1.85)),
  ]

  for bolt in 0..4 {
    angle = tau * (F64(bolt) + 0.3) / 4.0
    place = vec3(angle.cos(), angle.sin(), 0.0) * 2.5
    meshes.push(moved(cylinder(0.42, 0.5, 0.9, 6), point => point + place))
  }

  meshes
}

// SVG's y runs down the page.
fn pixel(point: Vec2<F64>) -> Vec2<F64> { vec2(point.x, -point.y) * pixels_per_unit }

fn stroke(line: Polyline) -> Html {
  points = line.points.map(pixel).map(at => "{at.x.to_fixed(2)},{at.y.to_fixed(2)}").join(" ")
  if line.visibility == :hidden {
    return "<polyline points='{points}' stroke='#999' stroke-width='0.7' stroke-dasharray='5 4'/>\n"
  }

  width = match line.kind {
    :hatching | :patch_line => 0.6
    :crease => 1.1
    :border | :silhouette | :cut_outline => 2.0
  }

  "<polyline points='{points}' stroke='black' stroke-width='{width}'/>\n"
}

fn picture(lines: [Polyline]) -> Html {
  pixels = lines.flat_map(line => line.points.map(pixel))
  var low = pixels[0], high = pixels[0]
  for at in pixels { (low, high) = (low.min(at - margin), high.max(at + margin)) }

  // Hidden lines go first, so that visible ones are drawn over them.
  strokes = lines.sorted_by(line => line.visibility == :visible).map(stroke)
  frame = [low.x, low.y, high.x - low.x, high.y - low.y].map(n => n.to_fixed(0)).join(" ")
  """
    <svg xmlns="http://www.w3.org/2000/svg" viewBox="{frame}" fill="none" stroke-linecap="round" stroke-linejoin="round">
    {strokes}</svg>
    """
}

fn section(view: View) -> List<Polyline> {
  meshes = parts() + [cylinder(1.0, 0.0, 4.2, 96)]
  through_axis = Section {
    point: vec3(0.0, 0.0, 0.0),
    normal: vec3(-2.2, -5.2, 0.0),  // That takes it through the middle of the ball too.
    spacing: 0.15,
    angles: Map.of_pairs([(2, 120.0)]),
    left_whole: [meshes.size - 1],
  }

  draw_section(meshes, view, through_axis, crease_degrees: 30.0)
}

fn lowered(line: Polyline) -> Polyline {
  Polyline { ..line, points: line.points.map(point => point - vec2(0.0, section_drop)) }
}

fn main() {
  view = View(vec3(-2.0, 3.0, -2.1))
  lines = draw(parts(), view, crease_degrees: 30.0) + section(view).map(lowered)
  Console.print(picture(lines).text())
}
