import math { tau }
import random { Rng }
import vectors { vec3 }
import ../../bench/shapes { rods, washers }
import ../../demo/solids { moved, torus }
import ../cutting/blade { Blade }
import ../cutting/cut { Cut }
import ../cutting/cut_outline { cut_outlines }
import ../cutting/hatching { Hatch, hatch_lines, rule_hatches }
import ../mesh { Mesh }
import ../picking/edges { Picked, pick_edges }
import ../section { Section }
import ../view { View }
import ./hiding { stretches_of }

// Looks down, or off that by `tilt`, with any way up.
fn tilted(tilt: F64, edit rng: Rng) -> View {
  (bearing, turn) = (tau * rng.float(), tau * rng.float())
  View(vec3(tilt * bearing.cos(), tilt * bearing.sin(), -1.0), vec3(turn.cos(), turn.sin(), 0.0))
}

// A stack of washers, with a rod above it and a ring below.
fn random_stack(edit rng: Rng) -> List<Mesh> {
  above = moved(rods(5)[0], point => point + vec3(rng.float(), -2.0, 2.0))
  washers(1 + rng.below(6)) + [above, moved(torus(1.0, 0.2, 8), point => point - 0.5)]
}

// The tilts go down to where the layers of the stack are apart only by rounding.
fn random_view(edit rng: Rng) -> View {
  tilt = [0.0, 1.0, 0.1.pow(14.0 * rng.float())][min(rng.below(5), 2)]
  tilted(tilt, edit rng)
}

fn expect_same_in_both(scene: Scene, hatches: [Hatch], meshes: [Mesh], view: View) {
  Picked { edges, surfaces, .. } = pick_edges(scene, meshes, 0.5)
  (by_place, in_columns) =
    (Occluders(scene, surfaces, :by_place), Occluders(scene, surfaces, :in_columns))
  for edge in edges {
    expect stretches_of(edge, in_columns) == stretches_of(edge, by_place)
  }

  [expected, found] = [by_place, in_columns].map(occluders => {
    cut_outlines(occluders).flat_map(it => it.lines(scene, meshes, view))
      + hatch_lines(hatches, occluders, view)
  }) else panic("there are two layouts")

  expect found == expected
}

test "both layouts give each edge the very same stretches" (seed: u64) {
  set_time_limit(120s)
  var rng = random.new(seed)
  (meshes, view) = (random_stack(edit rng), random_view(edit rng))
  expect_same_in_both(Scene(meshes, view, [0.0, 0.001][rng.below(2)]), [], meshes, view)
}

// The plane may be between two washers or along their axis. What's left whole may hide the cut.
test "and in a section, the very same cut outline and hatching too" (seed: u64) {
  set_time_limit(120s)
  var rng = random.new(seed)
  (meshes, view) = (random_stack(edit rng), random_view(edit rng))
  slant = vec3(rng.float(), rng.float(), rng.float()) - 0.5
  section = Section {
    point: vec3(0.0, 0.0, [0.1, 0.3 * rng.float()][rng.below(2)]),
    normal: [vec3(0.0, 0.0, 1.0), vec3(0.0, 1.0, 0.0), slant, slant][rng.below(4)],
    spacing: 0.2,
    left_whole: List.filled_by(meshes.size, mesh => mesh).filter(_ => rng.below(4) == 0),
  }

  var scene = Scene(meshes, view, [0.0, 0.001][rng.below(2)])
  scene.set_cut(Cut(scene, Blade(section, scene, view), meshes, view))
  expect_same_in_both(scene, rule_hatches(section, scene, view), meshes, view)
}

fn leaves_for_each_edge(meshes: [Mesh], view: View) -> Int {
  scene = Scene(meshes, view, 0.0)
  Picked { edges, surfaces, .. } = pick_edges(scene, meshes, 0.5)
  occluders = Occluders(scene, surfaces, :in_columns)
  edges.sum(edge => leaves_tried(edge, occluders)) / edges.size
}

test "in columns, eight times as many parts add little to the work for an edge" {
  set_time_limit(120s)
  var rng = random.new(1)
  (is_stack, tilt) = each((false, 0.0), (false, 1.0), (true, 0.001), (true, 0.00000004))
  view = tilted(tilt, edit rng)
  [few, many] = [12, 96].map(count => {
    leaves_for_each_edge(if is_stack { washers(count) } else { rods(count) }, view)
  }) else panic("there are two scenes")

  expect many <= 2 * few
}
