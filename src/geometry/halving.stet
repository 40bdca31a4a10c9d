// Splits some things into two parts that lie apart, for building a tree of them.

import vectors { Vec3 }
import ./bounds { Bounds }

// Splits the items across their widest spread, and returns how many are in the first part. That's
// the higher part, so a search meets nearer faces sooner. Returns none if they're all in one place.
pub fn halve<T: Plain>(
  edit items: [T],
  tolerance: F64,
  center_of: pure fn(T) -> Vec3<F64>,
) -> Int? {
  claim is_permutation(items, old items)

  var centers = Bounds.empty()
  for item in items { centers.include(center_of(item)) }
  spread = centers.high - centers.low
  axis = spread.dominant_axis()
  if spread.component(axis) <= tolerance { return none }

  middle = centers.center().component(axis)
  put_first(edit items, item => center_of(item).component(axis) > middle)
}

// Moves the items that pass a test ahead of the rest, and returns how many there are.
pub fn put_first<T: Plain>(edit items: [T], passes: pure fn(T) -> Bool) -> Int {
  claim is_permutation(items, old items)

  var split = 0
  for at in 0..items.size {
    is_first = passes(items[at])
    items.swap(at, split)
    split += Int(is_first)
  }

  split
}
