// Why stretches that cover an edge's places once also cover its fractions once.

part of drawing

// The last place, up to `most`, whose fraction isn't past `x`.
spec fn last_place(x: F64, most: Place) -> Place {
  decreases most
  claim result <= most
  claim if 0.0 <= x {
    every place in 0..=most { (fraction_at(place) <= x) == (place <= result) }
  }

  if most == 0 or fraction_at(most) <= x { most } else { last_place(x, most - 1) }
}

proof fn one_edge_is_covered_once(stroke: Stroke, stretches: [Stretch], kept: Span, x: F64) {
  require 0.0 <= x < 1.0, every stretch in stretches { stretch.from < stretch.to }
  require every place in 0..whole {
    times_covered(stretches, place) == Int(kept.from <= place < kept.to)
  }

  claim stretches
      .map(stretch => Segment { stroke, stretch })
      .count(other => other.source().covers(stroke.mesh, stroke.edge(), x))
    == Int(kept.has_fraction(x, is_reversed: stroke.vertices.0 >= stroke.vertices.1))

  last = last_place(x, whole)
  place = if stroke.vertices.0 < stroke.vertices.1 { Int(last) } else { whole - 1 - last }
  prove every stretch in stretches {
    Segment { stroke, stretch }.source().covers(stroke.mesh, stroke.edge(), x)
      == (stretch.from <= place < stretch.to)
  }

  prove times_covered(stretches, place) == Int(kept.from <= place < kept.to)
}

proof fn new_edge_is_covered_once(
  segments: [Segment],
  stroke: Stroke,
  stretches: [Stretch],
  kept: Span,
  scene: Scene,
) {
  require cover_once(segments, scene), every stretch in stretches { stretch.from < stretch.to }
  require every segment in segments {
    segment.stroke.mesh != stroke.mesh or segment.stroke.edge() != stroke.edge()
  }

  require every place in 0..whole {
    times_covered(stretches, place) == Int(kept.from <= place < kept.to)
  }

  require every x: F64 {
    is_kept(scene, stroke.mesh, stroke.edge(), x)
      == kept.has_fraction(x, is_reversed: stroke.vertices.0 >= stroke.vertices.1)
  }

  claim cover_once(segments + stretches.map(stretch => Segment { stroke, stretch }), scene)

  added = stretches.map(stretch => Segment { stroke, stretch })
  prove every x: F64 {
    if 0.0 <= x < 1.0 {
      added.count(other => other.source().covers(stroke.mesh, stroke.edge(), x))
        == Int(is_kept(scene, stroke.mesh, stroke.edge(), x))
    }
  } by {
    one_edge_is_covered_once(stroke, stretches, kept, x)
  }

  prove every x: F64 {
    segments.count(other => other.source().covers(stroke.mesh, stroke.edge(), x)) == 0
  }

  prove every segment in segments {
    every x: F64 {
      added.count(other => other.source().covers(segment.source().mesh, segment.source().edge, x))
        == 0
    }
  }
}

proof fn joining_keeps_cover(lines: [Polyline], segments: [Segment], scene: Scene) {
  require cover_once(segments, scene), draw_just(lines, segments)
  claim covers_kept_once(lines, scene)
}

pub proof fn other_lines_keep_cover(lines: [Polyline], others: [Polyline], scene: Scene) {
  require covers_kept_once(lines, scene), every line in others { line.sources.is_empty() }
  claim covers_kept_once(lines + others, scene)
}

proof fn all_is_kept(lines: [Polyline], scene: Scene) {
  require scene.cut is none, covers_kept_once(lines, scene)
  require every line in lines {
    every source in line.sources {
      scene.point_named(source.mesh, source.edge.0) is not none
        and scene.point_named(source.mesh, source.edge.1) is not none
    }
  }

  claim covers_once(lines)

  prove fraction_at(0) == 0.0 and fraction_at(whole) == 1.0
}
