// Puts the flaws of real meshes into the model's scenes, whose coordinates stay whole quarters.

import hiddenline { Mesh }
import random { Rng }
import vectors { Vec3 }
import ./shapes { add_mesh }

// Returns the same solids, with some joined into one mesh, and some faces doubled, split or loose.
// Unless `is_tangled`, none are joined or doubled, so no edge gains a face.
pub fn with_flaws(meshes: [Mesh], edit rng: Rng, is_tangled: Bool = true) -> List<Mesh> {
  var flawed = List<Mesh>()
  for mesh in meshes {
    if flawed.is_empty() or not is_tangled or rng.below(3) == 0 {
      flawed.push(mesh)
    } else {
      add_mesh(edit flawed[flawed.size - 1], mesh)
    }
  }

  for edit mesh in flawed {
    for _ in 0..rng.below(1 + mesh.triangles.size / 2) {
      at = rng.below(mesh.triangles.size)
      rng.shuffle(edit mesh.triangles[at])
      match rng.below(3) {
        0 if is_tangled => mesh.triangles.push(mesh.triangles[at])
        1 => repeat_vertex(edit mesh, at)
        else => add_sliver(edit mesh, at)
      }
    }

    rng.shuffle(edit mesh.triangles)
  }

  flawed
}

// Gives most of the meshes patch numbers at random. They all use the same few.
pub fn with_patches(meshes: [Mesh], edit rng: Rng) -> List<Mesh> {
  meshes.map(mesh => {
    count = if rng.below(4) == 0 { 0 } else { mesh.triangles.size }
    Mesh { ..mesh, patches: List.filled_by(count, _ => rng.below(3) - 1) }
  })
}

fn repeat_vertex(edit mesh: Mesh, triangle: Int) {
  mesh.vertices.push(mesh.vertices[mesh.triangles[triangle][0]])
  mesh.triangles[triangle][0] = mesh.vertices.size - 1
}

// Halves a triangle that has an area, and fills the seam along its first side with one that hasn't.
fn add_sliver(edit mesh: Mesh, triangle: Int) {
  [a, b, apex] = mesh.triangles[triangle]
  (start, end) = (mesh.vertices[a], mesh.vertices[b])
  halfway = start.mix(end, 0.5)
  has_area = (end - start).cross(mesh.vertices[apex] - start).length() > 0.0
  if not has_area or (halfway * 4.0).map(x => x.round()) != halfway * 4.0 { return }

  middle = mesh.vertices.size
  mesh.vertices.push(halfway)
  mesh.triangles[triangle] = [a, middle, apex]
  mesh.triangles.extend([[middle, b, apex], [a, b, middle]])
}

// Gives each triangle vertices of its own, as an STL file does.
pub fn loosened(mesh: Mesh) -> Mesh {
  Mesh {
    ..mesh,
    vertices: mesh.triangles.flat_map(corners => corners.map(at => mesh.vertices[at])),
    triangles: List.filled_by(mesh.triangles.size, i => [3 * i, 3 * i + 1, 3 * i + 2]),
  }
}

pub fn on_grid(point: Vec3<F64>, grain: F64) -> Vec3<F64> {
  if grain > 0.0 { point.map(x => (x / grain).round() * grain) } else { point }
}

pub fn wind_at_random(edit mesh: Mesh, edit rng: Rng) {
  for edit corners in mesh.triangles { rng.shuffle(edit corners) }
}
