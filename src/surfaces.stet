// Gathers the faces into surfaces. A surface carries on across each edge that's flat or has no
// line.

import graph { UnionFind }
import ./scene { Scene }

// For each face, the number of the one that stands for its surface. A sliver is a surface by
// itself.
pub type Surfaces { numbers: List<Size> }

// `joined` has each surface's faces in one set.
pub fn Surfaces.new(scene: Scene, take joined: UnionFind) -> Surfaces {
  Surfaces { numbers: List.filled_by(scene.faces.size, face => joined.find(face)) }
}

// Says whether two faces are in one surface.
pub fn Surfaces.join(self, a: Int, b: Int) -> Bool { @numbers[a] == @numbers[b] }
