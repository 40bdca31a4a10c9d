// Why stretches that cover an edge's places once also cover its fractions once.

part of drawing

// The last place, up to `most`, whose fraction isn't past `x`.
spec fn last_place(x: F64, most: Place) -> Place {
  decreases most
  claim result <= most
  claim if 0.0 <= x {
    every place in 0..=most { (fraction_at(place) <= x) == (place <= result) }
  }

  if most == 0 or fraction_at(most) <= x { most } else { last_place(x, most - 1) }
}

proof fn one_edge_is_covered_once(stroke: Stroke, stretches: [Stretch], x: F64) {
  require 0.0 <= x < 1.0, every stretch in stretches { stretch.from < stretch.to }
  require every place in 0..whole { times_covered(stretches, place) == 1 }
  claim stretches
      .map(stretch => Segment { stroke, stretch })
      .count(other => other.source().covers(stroke.mesh, stroke.edge(), x))
    == 1

  last = last_place(x, whole)
  place = if stroke.vertices.0 < stroke.vertices.1 { Int(last) } else { whole - 1 - last }
  prove every stretch in stretches {
    Segment { stroke, stretch }.source().covers(stroke.mesh, stroke.edge(), x)
      == (stretch.from <= place < stretch.to)
  }

  prove times_covered(stretches, place) == 1
}

proof fn new_edge_is_covered_once(segments: [Segment], stroke: Stroke, stretches: [Stretch]) {
  require cover_once(segments), every stretch in stretches { stretch.from < stretch.to }
  require every segment in segments {
    segment.stroke.mesh != stroke.mesh or segment.stroke.edge() != stroke.edge()
  }

  require every place in 0..whole { times_covered(stretches, place) == 1 }
  claim cover_once(segments + stretches.map(stretch => Segment { stroke, stretch }))

  added = stretches.map(stretch => Segment { stroke, stretch })
  prove every x: F64 {
    if 0.0 <= x < 1.0 {
      added.count(other => other.source().covers(stroke.mesh, stroke.edge(), x)) == 1
    }
  } by {
    one_edge_is_covered_once(stroke, stretches, x)
  }

  prove every x: F64 {
    segments.count(other => other.source().covers(stroke.mesh, stroke.edge(), x)) == 0
  }

  prove every segment in segments {
    every x: F64 {
      added.count(other => other.source().covers(segment.source().mesh, segment.source().edge, x))
        == 0
    }
  }
}

proof fn joining_keeps_cover(lines: [Polyline], segments: [Segment]) {
  require cover_once(segments), draw_just(lines, segments)
  claim covers_once(lines)
}
