// Sees through slivers, which are triangles whose three corners are in a line.
//
// A mesh has one where a vertex lies partway along a side of the face next to it. A sliver has no
// plane to measure a bend against, so that side is split at the vertex instead. Then the faces on
// each side of the sliver meet each other directly.

import ./scene { Scene, are_corners }

// For each side that's split, by its lower and higher point, the point that splits it. Both parts
// are shorter than the side, so splitting them in turn comes to an end.
pub type Splits { middles: Map<(Int, Int), Int> }

pub fn Splits.new(scene: Scene) -> Splits {
  claim result.fit(scene)
  claim if not scene.has_slivers() { result.is_empty() }

  var middles = Map<(Int, Int), Int>(), seen = Set<(Int, Int, Int)>()
  var pending = scene.faces.filter(face => face.is_sliver()).map(face => face.corners)
  while pending.pop() is some(corners) {
    invariant every triple in pending { are_corners(scene.points, triple) }
    invariant Splits { middles }.fit(scene)
    invariant scene.has_slivers() or (pending.is_empty() and middles.is_empty())

    (low, middle, high) = in_line(scene, corners) else continue
    if seen.has((low, middle, high)) { continue }
    seen.add((low, middle, high))

    // If two slivers share their long side, each has to be split at the other's middle too.
    other: Int = middles.get_or_insert((low, high), middle)
    if other != middle {
      pending.extend([[low, other, middle], [other, middle, high]])
    }
  }

  Splits { middles }
}

// Returns the corners with the one that's opposite the longest side in the middle.
fn in_line(scene: Scene, corners: [Int; 3]) -> (Int, Int, Int)? {
  claim if result is some((low, middle, high)) and are_corners(scene.points, corners) {
    are_corners(scene.points, [low, middle, high])
  }

  for at in 0..3 {
    (a, middle, b) = (corners[at], corners[(at + 1) % 3], corners[(at + 2) % 3])
    [start, between, end] = scene.positions([a, middle, b])
    length = (end - start).length()
    if (between - start).length() < length and (end - between).length() < length {
      return (min(a, b), middle, max(a, b))
    }
  }

  none
}

// Returns the point at which the line between two others is split, if it is.
pub fn Splits.middle(self, from: Int, to: Int) -> Int? {
  @middles.get((min(from, to), max(from, to)))
}

pub spec fn Splits.is_empty(self) -> Bool { @middles.is_empty() }

// Each line is split at a point of its own mesh.
pub spec fn Splits.fit(self, scene: Scene) -> Bool {
  every ends, middle in @middles { are_corners(scene.points, [ends.0, middle, ends.1]) }
}
