// Sees through slivers, which are triangles whose three corners are in a line.
//
// A mesh has one where a vertex lies partway along a side of the face next to it. A sliver has no
// plane to measure a bend against, so that side is split at the vertex instead. Then the faces on
// each side of the sliver meet each other directly.

import ./scene { Scene }

// For each side that's split, by its lower and higher point, the point that splits it. Both parts
// are shorter than the side, so splitting them in turn comes to an end.
pub type Splits { middles: Map<(Int, Int), Int> }

pub fn Splits.new(scene: Scene) -> Splits {
  var middles = Map<(Int, Int), Int>(), seen = Set<(Int, Int, Int)>()
  var pending = scene.faces.filter(face => face.is_sliver()).map(face => face.corners)
  while pending.pop() is some(corners) {
    (low, middle, high) = in_line(scene, corners) else continue
    if seen.has((low, middle, high)) { continue }
    seen.add((low, middle, high))

    // If two slivers share their long side, each has to be split at the other's middle too.
    other: Int = middles.get_or_insert((low, high), middle)
    if other != middle {
      pending.extend([[low, other, middle], [other, middle, high]])
    }
  }

  Splits { middles }
}

// Returns the corners with the one that's opposite the longest side in the middle.
fn in_line(scene: Scene, corners: [Int; 3]) -> (Int, Int, Int)? {
  for at in 0..3 {
    (a, middle, b) = (corners[at], corners[(at + 1) % 3], corners[(at + 2) % 3])
    [start, between, end] = scene.positions([a, middle, b])
    length = (end - start).length()
    if (between - start).length() < length and (end - between).length() < length {
      return (min(a, b), middle, max(a, b))
    }
  }

  none
}

// Visits the parts of a side in order, which for nearly every side is just the side itself.
pub fn Splits.each_part(self, from: Int, to: Int, visit: fn(Int, Int)) {
  var start = from, end = to, later_ends = List<Int>()
  loop {
    if @middles.get((min(start, end), max(start, end))) is some(middle) {
      later_ends.push(end)
      end = middle
    } else {
      visit(start, end)
      start = end
      end = later_ends.pop() else return
    }
  }
}
