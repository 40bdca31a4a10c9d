// All that's needed to say what hides a line.

import ../picking/surfaces { Surfaces }
import ../scene { Scene }
import ./tree { Layout, Tree }

// A scene, the surfaces that its faces make up, and a tree for searching those faces.
pub type Occluders {
  pub readonly scene: read Scene,
  pub readonly surfaces: read Surfaces,
  pub readonly tree: Tree,
}
  claim @tree.is_of(@scene)

pub fn Occluders.new(scene: Scene, surfaces: Surfaces, layout: Layout) -> Occluders {
  claim identical(result.scene, scene)

  Occluders { scene, surfaces, tree: Tree(scene, layout) }
}
