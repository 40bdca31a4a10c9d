// Compares drawings with the slow model in helpers/exact.tests.
//
// The scenes are packed onto a tiny grid, so they're full of ties: solids that touch, faces seen
// edge on, and edges right behind other edges. The package gets them turned and moved, so that it
// has to see those ties through rounding.

import hiddenline { Mesh }
import random { Rng }
import vectors { Vec3, vec3 }
import extra/space { Quat }
import ../demo/solids { moved }
import ./helpers/chance { random_point, random_shape, random_turn }
import ./helpers/checks { checked_drawing }
import ./helpers/exact {
  Line, corners_of, exact, line_between, minus, model_edges, model_is_hidden, model_parts, point_at,
  runs_behind, steps,
}
import ./helpers/flaws { wind_at_random, with_flaws, with_patches }
import ./helpers/measures { EdgeName, Part, parts_by_edge }

// Returns the middle of each span that's over `error` long, and on which two edges' parts differ.
fn differences(parts: [Part], others: [Part], error: F64) -> List<F64> {
  parts.flat_map(part => others.filter_map(other => {
    (from, to) = (max(part.from, other.from), min(part.to, other.to))
    if part.visibility != other.visibility and to - from > error { (from + to) / 2.0 } else { none }
  }))
}

// Each shape has its own cell of a 3 by 2 by 2 block, so they may touch but can't intersect.
fn random_scene(edit rng: Rng) -> List<Mesh> {
  var meshes = List<Mesh>()
  for cell in 0..12 {
    corner = vec3(F64(cell % 3), F64(cell / 3 % 2), F64(cell / 6)) * 2.0
    if rng.below(3) > 0 { meshes.push(moved(random_shape(edit rng), p => p + corner)) }
  }

  meshes
}

// `error` is how far rounding may move the end of a stretch, as a fraction of its edge.
table Placing    | error: F64 {
  as_is          | 1e-12
  turned         | 1e-12
  far_away       | 1e-6
  rounded_to_f32 | 2e-4
}

fn placed(point: Vec3<F64>, placing: Placing, turn: Quat<F64>) -> Vec3<F64> {
  match placing {
    :as_is => point
    :turned => turn.rotate(point) * 0.37
    :far_away => turn.rotate(point) + vec3(5e6, -3e6, 100.0)
    :rounded_to_f32 => turn.rotate(point).to_f32().to_f64()
  }
}

fn line_of(name: EdgeName, meshes: [Mesh]) -> Line {
  (number, i, j) = name
  line_between(number, exact(meshes[number].vertices[i]), exact(meshes[number].vertices[j]))
}

fn expect_like_model(meshes: [Mesh], placing: Placing, edit rng: Rng) {
  drawn = random_point(edit rng, -2, 2)
  direction = if drawn.length() == 0.0 { vec3(0.0, 0.0, -1.0) } else { drawn }
  crease_degrees = [0.0, 45.0, 60.0, 90.0, 180.0][rng.below(5)]
  turn = random_turn(edit rng)

  var given = meshes.map(mesh => moved(mesh, point => placed(point, placing, turn)))
  for edit mesh in given { wind_at_random(edit mesh, edit rng) }

  lines = checked_drawing(
    given,
    if placing == :as_is { direction } else { turn.rotate(direction) },
    crease_degrees,
    if placing == :rounded_to_f32 { 8e-6 } else { 0.0 },
  )

  edges = parts_by_edge(lines)
  found = edges.keys().map(name => line_of(name, meshes))
  kinds = model_edges(meshes, exact(direction), crease_degrees)
  expect found.sorted() == kinds.keys().sorted()
  for line in lines {
    expect line.sources.all(
      it => kinds.get(line_of((it.mesh, it.edge.0, it.edge.1), meshes)) == line.kind
    )
  }

  triangles = meshes.flat_map(corners_of)
  ends = edges.map(((number, i, j), _) => [
    exact(meshes[number].vertices[i]),
    exact(meshes[number].vertices[j]),
  ])
  for at, parts in edges.values() {
    [a, b] = ends[at]
    expected = model_parts(triangles, exact(direction), a, b)
    expect parts.size == expected.size or placing == :rounded_to_f32
    for fraction in differences(parts, expected, placing.error) {
      point = point_at(a, b, (fraction * F64(steps)).round().to_int_clamped())
      expect placing == :rounded_to_f32 and runs_behind(ends, exact(direction), point, minus(b, a))
    }

    // The ray caster gives a second opinion, at a few places on each stretch.
    for part in parts {
      first = (part.from * F64(steps)).ceil().to_int_clamped() + 1
      last = (part.to * F64(steps)).floor().to_int_clamped() - 1
      points =
        [first, first + rng.below(max(last - first, 1)), last].map(step => point_at(a, b, step))

      // Rounding to F32 really does move a line that was right behind another to either side of it.
      decided = points.filter(point => {
        placing != :rounded_to_f32 or not runs_behind(ends, exact(direction), point, minus(b, a))
      })

      // Anywhere else, a part that's too short to sample could only be a fault.
      if first >= last {
        expect decided.size < points.size
        continue
      }

      for point in decided {
        expect model_is_hidden(triangles, exact(direction), point) == (part.visibility == :hidden)
      }
    }
  }
}

test "a drawing agrees with the exact model" (seed: u64) {
  set_time_limit(120s)
  var rng = random.new(seed)
  expect_like_model(random_scene(edit rng), each(Placing.all), edit rng)
}

test "so does one with joined solids, doubled faces, repeated vertices and slivers" (seed: u64) {
  set_time_limit(120s)
  var rng = random.new(seed)
  meshes = random_scene(edit rng)
  expect_like_model(with_flaws(meshes, edit rng), each(Placing.all), edit rng)
}

test "so does one with those flaws and patch numbers" (seed: u64) {
  set_time_limit(120s)
  var rng = random.new(seed)
  meshes = with_flaws(random_scene(edit rng), edit rng)
  expect_like_model(with_patches(meshes, edit rng), each(Placing.all), edit rng)
}
