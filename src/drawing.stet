// Divides each edge into stretches, and joins them all into polylines.

part proofs/drawing

import ./hiding/hiding { stretches_of }
import ./hiding/occluders { Occluders }
import ./hiding/stretches { Place, Span, Stretch, fit_into, fraction_at, times_covered, whole }
import ./mesh { Mesh }
import ./picking/edges { Edge, are_distinct, knows_its_faces }
import ./polylines { Polyline, Segment, Stroke, draw_just, draws, join, times_drawn }
import ./scene { Scene }
import ./view { View }

// Each place along each edge that the lines name is drawn by exactly one segment of one of them.
pub spec fn covers_once(lines: [Polyline]) -> Bool {
  every line in lines {
    every source in line.sources {
      every x: F64 {
        if 0.0 <= x < 1.0 { times_drawn(lines, source.mesh, source.edge, x) == 1 }
      }
    }
  }
}

// The fraction `x` of one of the caller's edges is in the part that the scene keeps.
spec fn is_kept(scene: Scene, mesh: Int, edge: (Int, Int), x: F64) -> Bool {
  a = scene.point_named(mesh, edge.0) else return false
  b = scene.point_named(mesh, edge.1) else return false
  scene.kept_span(min(a, b), max(a, b)).has_fraction(x, is_reversed: a > b)
}

// The same for the kept part of each edge, and nothing draws the rest of it.
pub spec fn covers_kept_once(lines: [Polyline], scene: Scene) -> Bool {
  every line in lines {
    every source in line.sources {
      every x: F64 {
        if 0.0 <= x < 1.0 {
          times_drawn(lines, source.mesh, source.edge, x)
            == Int(is_kept(scene, source.mesh, source.edge, x))
        }
      }
    }
  }
}

// `edges` are those of the occluders' scene, which is of `meshes` and `view`.
pub fn lines_of(
  take edges: List<Edge>,
  take occluders: Occluders,
  meshes: [Mesh],
  view: View,
) -> List<Polyline> {
  spec scene = (old occluders).scene
  proved require scene.is_from(meshes) and are_distinct(edges, scene)
  proved require every edge in edges { knows_its_faces(edge, scene) }
  claim covers_kept_once(result, scene)
  claim if scene.cut is none { covers_once(result) }

  // No edge is left out, and nothing else is drawn.
  claim every edge in old edges {
    any line in result {
      any source in line.sources { source.names(edge, scene) }
    }
  }

  claim every line in result {
    every source in line.sources {
      any edge in old edges { source.names(edge, scene) and line.kind == edge.kind }
    }
  }

  // Each segment is a stretch of its edge, and is in a line of that stretch's visibility.
  claim every line in result {
    every source in line.sources {
      any edge in old edges {
        any stretch in kept_stretches(edge, old occluders) {
          draws(line, source, Segment { stroke: Stroke(edge, scene, meshes, view), stretch })
        }
      }
    }
  }

  segments = segments_of(edges, occluders, meshes, view)

  // These are large, so they're freed before the lines are made.
  _ = take edges
  _ = take occluders

  lines = join(segments)
  proof joining_keeps_cover(lines, segments, scene)
  proof if scene.cut is none { all_is_kept(lines, scene) }
  lines
}

// The same as `covers_kept_once`, for segments that are yet to be joined.
spec fn cover_once(segments: [Segment], scene: Scene) -> Bool {
  opaque
  every segment in segments {
    every x: F64 {
      if 0.0 <= x < 1.0 {
        segments.count(
          other => other.source().covers(segment.source().mesh, segment.source().edge, x)
        ) == Int(is_kept(scene, segment.source().mesh, segment.source().edge, x))
      }
    }
  }
}

fn segments_of(edges: [Edge], occluders: Occluders, meshes: [Mesh], view: View) -> List<Segment> {
  spec scene = occluders.scene
  proved require scene.is_from(meshes) and are_distinct(edges, scene)
  proved require every edge in edges { knows_its_faces(edge, scene) }
  claim cover_once(result, scene)
  claim every segment in result {
    any edge in edges {
      identical(segment.stroke, Stroke(edge, scene, meshes, view))
        and kept_stretches(edge, occluders).has(segment.stretch)
    }
  }

  claim every edge in edges {
    any segment in result { segment.stroke.is_along(edge, scene) }
  }

  claim every segment in result {
    any edge in edges { segment.stroke.is_along(edge, scene) }
  }

  var segments = List<Segment>()
  for at, edge in edges {
    invariant cover_once(segments, scene)
    invariant every past in edges[..at] {
      any segment in segments { segment.stroke.is_along(past, scene) }
    }

    stroke = Stroke(edge, occluders.scene, meshes, view)
    stretches = kept_stretches(edge, occluders)

    proof new_edge_is_covered_once(
      segments,
      stroke,
      stretches,
      scene.kept_span(edge.from, edge.to),
      scene,
    )
    segments.append(stretches.map(stretch => Segment { stroke, stretch }))
  }

  segments
}

// Returns the stretches of an edge's kept part, with places along the whole edge.
fn kept_stretches(edge: Edge, occluders: Occluders) -> List<Stretch> {
  proved require knows_its_faces(edge, occluders.scene)
  spec kept = occluders.scene.kept_span(edge.from, edge.to)
  claim if kept.from == 0 and kept.to == whole { result == stretches_of(edge, occluders) }

  claim not result.is_empty() and every stretch in result { stretch.from < stretch.to }
  claim every place in 0..whole {
    times_covered(result, place) == Int(kept.from <= place < kept.to)
  }

  stretches = fit_into(occluders.scene.kept_span(edge.from, edge.to), stretches_of(edge, occluders))
  prove times_covered(stretches, kept.from) == 1
  stretches
}
