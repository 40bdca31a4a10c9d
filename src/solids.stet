// Tells the solids from the open meshes.

import ./blade { Blade }
import ./scene { Scene }
import ./sides { sides_among, were_stacked }

pub type Solids { meshes: Set<Int> }

// Only looks at the meshes that the plane meets, since it makes no difference to the others.
pub fn Solids.new(scene: Scene, blade: Blade) -> Solids {
  var meshes = Set<Int>()
  for face in scene.faces {
    if blade.meets(face.corners) { meshes.add(scene.mesh_of(face)) }
  }

  sides = sides_among(scene, scene.points.map(point => meshes.has(point.mesh)))
  for meeting in sides.chunks_by(side => side.edge()) {
    // Each face around an edge leads into the material or out of it, so they come in pairs.
    if meeting.size % 2 == 1 or were_stacked(meeting, scene) {
      _ = meshes.swap_remove(scene.points[meeting[0].low].mesh)
    }
  }

  Solids { meshes }
}

pub fn Solids.has(self, mesh: Int) -> Bool { @meshes.has(mesh) }
