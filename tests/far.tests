// Parts at survey coordinates, where F64s are rounded far more coarsely than near the origin.

import hiddenline { Mesh, Polyline, Section, View, Visibility, draw, draw_section }
import random { Rng }
import vectors { vec3 }
import ../demo/solids { box, cylinder, moved }
import ./helpers/chance { random_point, random_turn }
import ./helpers/checks { checked_drawing }
import ./helpers/measures { length, listed, parts_by_edge }
import ./helpers/shapes { slanted }

const site = vec3(400_000.0, -6_000_000.0, 300.0)

test "a bar's short edge is hidden right behind its long one" {
  bar = box(vec3(0.0, 0.0, 0.0), vec3(1.0, 2.0, 50.0))
  offset = site * each(0.0, 1.0)
  lines = checked_drawing([moved(bar, p => offset + slanted(p))], vec3(-1.0, 1.0, 0.0))
  expect listed(lines, 0, :hidden) == "0-4 2-6 4-5 4-6 6-7"
}

// Each facet bends from the next by less than rounding could explain.
test "a fine cylinder that's very far from the origin has a silhouette down each side" {
  set_time_limit(120s)
  (center, view) = (vec3(1e8, 0.0, 0.0), View(vec3(1.0, 2.0, -1.0)))
  mesh = moved(cylinder(1.0, 0.0, 2.0, 12_000), p => p + center)
  uprights = parts_by_edge(draw([mesh], view, 30.0))
    .keys()
    .filter(((_, a, b)) => mesh.vertices[a].z != mesh.vertices[b].z)
    .map(((_, a, _)) => view.project(mesh.vertices[a] - center).x)
  expect [-1.0, 1.0].all(side => uprights.any(x => x.is_near(side, 0.001)))
}

// Fills some cells of a grid with boxes, which may have lost some of their sides. A cell is
// from 1 to `most` long in each direction.
fn bars(most: Int, edit rng: Rng) -> List<Mesh> {
  [first, second] = List.filled_by(2, _ => {
    random_point(edit rng, 0, 2).map(x => if x == 0.0 { F64(1 + rng.below(most)) } else { x })
  }) else panic("there are two")

  var meshes = List<Mesh>()
  for _ in 0..1 + rng.below(3) {
    cell = random_point(edit rng, 0, 1)
    var bar = box(cell.times(first), first + cell.times(second))
    if rng.below(3) == 0 { bar.triangles.truncate(2 + 2 * rng.below(5)) }
    if meshes.all(other => other.vertices != bar.vertices) { meshes.push(bar) }
  }

  meshes
}

fn expect_alike(lines: [Polyline], expected: [Polyline]) {
  (edges, expected_edges) = (parts_by_edge(lines), parts_by_edge(expected))
  expect edges.keys().sorted() == expected_edges.keys().sorted()
  for name, parts in edges {
    expect parts.map(it => it.visibility) == expected_edges[name].map(it => it.visibility)
    for at, part in parts { expect part.to.is_near(expected_edges[name][at].to, 1e-4) }
  }

  for visibility in Visibility.all {
    expect length(lines, visibility, :cut_outline)
      .is_near(length(expected, visibility, :cut_outline), 1e-3)
  }
}

// On whole numbers, a line that's right behind another is exactly so.
test "turning and moving a scene changes no line, however unequal its edges are" (seed: u64) {
  set_time_limit(120s)
  var rng = random.new(seed)
  (offset, most) = each((site, 300), (vec3(0.0, 0.0, 0.0), 100_000))
  meshes = bars(most, edit rng)
  [direction, normal] = List.filled_by(2, _ => {
    drawn = random_point(edit rng, -1, 1)
    if drawn.length() > 0.0 { drawn } else { vec3(0.0, 0.0, -1.0) }
  }) else panic("there are two")

  turn = random_turn(edit rng)
  placed = meshes.map(mesh => moved(mesh, p => offset + turn.rotate(p)))
  (view, turned_view) = (View(direction), View(turn.rotate(direction)))
  expect_alike(draw(placed, turned_view, 30.0), draw(meshes, view, 30.0))

  corners = meshes[0].triangles.flat_map(it => it.map(at => meshes[0].vertices[at]))
  point = corners[rng.below(corners.size)].mix(corners[rng.below(corners.size)], 0.5)
  section = Section { point, normal, spacing: F64(most) / 10.0 }
  moved_section = Section {
    ..section,
    point: offset + turn.rotate(point),
    normal: turn.rotate(normal),
  }

  expect_alike(
    draw_section(placed, turned_view, moved_section, 30.0),
    draw_section(meshes, view, section, 30.0),
  )
}
