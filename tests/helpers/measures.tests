// Ways to read a drawing, and to measure it on the page.

import hiddenline { Kind, Polyline, Visibility }
import vectors { Vec2 }

pub data Part { from: F64, to: F64, visibility: Visibility }

// A mesh's number, and the two vertices of one of its edges.
pub type EdgeName = (Int, Int, Int)

// Returns each drawn edge's parts in order.
pub fn parts_by_edge(lines: [Polyline]) -> Map<EdgeName, List<Part>> {
  var edges = Map<EdgeName, List<Part>>()
  for line in lines {
    for source in line.sources {
      (from, to) = (min(source.from, source.to), max(source.from, source.to))
      part = Part { from, to, visibility: line.visibility }
      edges.get_or_insert((source.mesh, source.edge.0, source.edge.1), []).push(part)
    }
  }

  for _, edit parts in edges { parts.sort_by(part => part.from) }
  edges
}

// Lists the stretches of one mesh that have a visibility. "2-3" is the whole edge between those
// vertices, and "2-3:0..0.25" its first quarter.
pub fn listed(lines: [Polyline], mesh: Int, visibility: Visibility) -> Text {
  var names = List<Text>()
  for (number, a, b), parts in parts_by_edge(lines) {
    for part in parts.filter(part => number == mesh and part.visibility == visibility) {
      range = "{part.from.round_to(4)}..{part.to.round_to(4)}"
      names.push(if parts.size == 1 { "{a}-{b}" } else { "{a}-{b}:{range}" })
    }
  }

  names.sorted().join(" ")
}

pub fn length(lines: [Polyline], visibility: Visibility, kind: Kind? = none) -> F64 {
  var total = 0.0
  for line in lines {
    if line.visibility != visibility or (kind is not none and kind != line.kind) { continue }
    for i in 1..line.points.size { total += (line.points[i] - line.points[i - 1]).length() }
  }

  total
}

// The length of each cut outline that has this visibility, to three places, shortest first.
pub fn outline_lengths(lines: [Polyline], visibility: Visibility) -> List<F64> {
  lines
    .filter(line => line.kind == :cut_outline and line.visibility == visibility)
    .map(line => length([line], visibility).round_to(3))
    .sorted_by(it => it)
}

pub fn all_but(kind: Kind, lines: [Polyline]) -> List<Polyline> {
  lines.filter(line => line.kind != kind)
}

pub fn hatches(lines: [Polyline], mesh: Int = 0) -> List<Polyline> {
  lines.filter(line => line.kind == :hatching and line.mesh == mesh)
}

// How many hatch lines a mesh has, and how long they are together.
pub fn tally(lines: [Polyline], mesh: Int = 0) -> (Int, F64) {
  (hatches(lines, mesh).size, length(hatches(lines, mesh), :visible).round_to(3))
}

pub type Track = List<Vec2<F64>>

// Returns the points of each line, or of just those with a visibility or a kind.
pub fn tracks(
  lines: [Polyline],
  visibility: Visibility? = none,
  kind: Kind? = none,
) -> List<Track> {
  lines
    .filter(line => visibility is none or visibility == line.visibility)
    .filter(line => kind is none or kind == line.kind)
    .map(line => line.points)
}

// Returns the points along some tracks that are over `reach` from all of the others.
pub fn far_points(paths: [Track], others: [Track], reach: F64) -> List<Vec2<F64>> {
  targets = segments(others)
  segments(paths)
    .flat_map(((start, end)) => List.filled_by(5, step => start.mix(end, F64(step) / 4.0)))
    .filter(point => targets.all(((a, b)) => distance_to(a, b, point) > reach))
}

fn segments(paths: [Track]) -> List<(Vec2<F64>, Vec2<F64>)> {
  paths.flat_map(path => List.filled_by(path.size - 1, i => (path[i], path[i + 1])))
}

// How far a point is from the segment between two others.
pub fn distance_to(a: Vec2<F64>, b: Vec2<F64>, point: Vec2<F64>) -> F64 {
  share = if a == b { 0.0 } else { (point - a).dot(b - a) / (b - a).length_squared() }
  (point - a.mix(b, share.clamp(0.0, 1.0))).length()
}
