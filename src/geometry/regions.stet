// Finds the parts of a straight line that are inside some closed outlines.
//
// The outlines are given as the line sees them, with x along it and y to its left. A place is
// inside if they go round it an odd number of times, so neither their order nor their winding
// matters.

import vectors { Vec2 }

// One side of an outline.
pub type Chord = (Vec2<F64>, Vec2<F64>)

pub data Interval { from: F64, to: F64 }

// Returns the parts that are inside, in order. One that runs along a chord may or may not count.
pub fn parts_inside(chords: [Chord]) -> List<Interval> {
  crossings = chords.filter_map(crossing_of).sorted_by(x => x)
  List.filled_by(crossings.size / 2, i => Interval {
    from: crossings[2 * i],
    to: crossings[2 * i + 1],
  })
}

// A corner that's on the line counts as being to its right.
fn crossing_of(chord: Chord) -> F64? {
  (right, left) = if chord.0.y < chord.1.y { chord } else { (chord.1, chord.0) }
  if not right.y <= 0.0 < left.y { return none }
  right.x + (left.x - right.x) * (right.y / (right.y - left.y))
}

// Returns the parts that run along a chord.
pub fn parts_along(chords: [Chord]) -> List<Interval> {
  chords
    .filter(((a, b)) => a.y == 0.0 and b.y == 0.0)
    .map(((a, b)) => Interval { from: min(a.x, b.x), to: max(a.x, b.x) })
}

// Returns the parts that are inside and don't run along a chord.
pub fn parts_within(chords: [Chord], tolerance: F64) -> List<Interval> {
  parts_where(
    [parts_inside(chords), parts_along(chords)],
    tolerance,
    is_in => is_in[0] and not is_in[1],
  )
}

// Returns the parts of the line that pass a test, which is told which layers have a part there. A
// gap or a part that's no longer than the tolerance is left out.
pub fn parts_where(
  layers: [List<Interval>],
  tolerance: F64,
  passes: fn([Bool]) -> Bool,
) -> List<Interval> {
  var marks = List<Mark>()
  for layer, parts in layers {
    for part in parts {
      marks.extend([
        Mark { x: part.from, layer, change: 1 },
        Mark { x: part.to, layer, change: -1 },
      ])
    }
  }

  marks.sort_by(mark => mark.x)
  var found = List<Interval>(), depths = List.filled(layers.size, 0)
  for at in 1..marks.size {
    depths[marks[at - 1].layer] += marks[at - 1].change
    (from, to) = (marks[at - 1].x, marks[at].x)
    if from == to or not passes(depths.map(depth => depth > 0)) { continue }
    if found.last() is some(last) and from - last.to <= tolerance {
      found[found.size - 1].to = to
    } else {
      found.push(Interval { from, to })
    }
  }

  found.filter(part => part.to - part.from > tolerance)
}

// Where one of a layer's parts begins or ends.
data Mark { x: F64, layer: Int, change: Int }
