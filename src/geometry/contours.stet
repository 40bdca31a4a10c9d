// A tree of boxes around some contours, for finding which parts of a line they enclose.
//
// If a line misses the box around a run of a contour, a shortcut between that run's ends encloses
// the same parts of it. So a search opens only the boxes that the line passes through, however long
// the contours are.

import vectors { Vec3, vec3 }
import ../hiding/sight { Sight, distance_to_line }
import ../hiding/stretches { Span }
import ../scene { scene_diameter }
import ./bounds { Bounds }
import ./halving { halve }
import ./regions { Chord, parts_along, parts_inside }

// A path through two or more points. A closed one ends on the point that it starts on, and is a
// hole if it's inside another with the same owner.
pub data Contour { owner: Int, points: List<Vec3<F64>> } where points.size >= 2

// A straight line between two points of a contour.
data Link { owner: Int, start: Vec3<F64>, end: Vec3<F64> }

// The part of a contour between two of its points.
data Run { contour: Int, first: Int, last: Int }

// Nodes are stored depth first, so a node's descendants are the ones after it, up to `next`. One
// that has no run holds several whole contours.
data Node { bounds: Bounds, next: Int, run: Run? }

// Contours are gathered by where they start.
data Start { contour: Int, point: Vec3<F64> }

pub type Contours { pub readonly all: List<Contour>, nodes: List<Node> = [] }

pub fn Contours.new(take all: List<Contour>) -> Contours {
  var starts = List.filled_by(all.size, contour => Start { contour, point: all[contour].points[0] })
  var contours = Contours { all }
  if not starts.is_empty() { _ = contours.add_group(edit starts) }
  contours
}

// Adds a node for some whole contours, and returns its box.
// allow(may-not-terminate): Each level has fewer of them, and halves their spread or their count.
fn Contours.add_group(edit self, edit starts: [Start]) -> Bounds {
  if starts is [Start { contour, .. }] {
    return @add_run(Run { contour, first: 0, last: @all[contour].points.size - 1 })
  }

  split = halve(edit starts, F64.epsilon(), start => start.point) else starts.size / 2
  at = @open_node(none)
  first = @add_group(edit starts[..split])
  second = @add_group(edit starts[split..])
  @close_node(at, first.joined(second))
}

// allow(may-not-terminate): Each level halves the run.
fn Contours.add_run(edit self, run: Run) -> Bounds {
  at = @open_node(run)
  if run.last == run.first + 1 {
    (start, end) = (@all[run.contour].points[run.first], @all[run.contour].points[run.last])
    return @close_node(at, Bounds.near(start, end, 0.0, 0.0))
  }

  middle = (run.first + run.last) / 2
  first = @add_run(Run { ..run, last: middle })
  second = @add_run(Run { ..run, first: middle })
  @close_node(at, first.joined(second))
}

fn Contours.open_node(edit self, run: Run?) -> Int {
  @nodes.push(Node { bounds: Bounds.empty(), next: @nodes.size + 1, run })
  @nodes.size - 1
}

fn Contours.close_node(edit self, at: Int, bounds: Bounds) -> Bounds {
  @nodes[at] = Node { ..@nodes[at], bounds, next: @nodes.size }
  bounds
}

// Returns the contours that a line may pass within `reach` of, with shortcuts wherever it doesn't.
fn Contours.links_near(self, sight: Sight, reach: F64) -> List<Link> {
  var links = List<Link>(), at = 0
  while @nodes.get(at) is some(node) {
    // Only the page matters, so the box is as deep as the scene.
    bounds = Bounds.near(node.bounds.low, node.bounds.high, reach, scene_diameter)
    if node.next > at + 1 and sight.may_pass_behind(bounds) {
      at += 1
      continue
    }

    if node.run is some(run) {
      Contour { owner, points } = @all[run.contour]
      links.push(Link { owner, start: points[run.first], end: points[run.last] })
    }

    at = node.next
  }

  links
}

// Returns some owners, with chords that enclose the same parts of a line as their contours do.
// Those have to be closed. Any other owner's enclose none of it.
pub fn Contours.chords_near(self, sight: Sight) -> List<(Int, List<Chord>)> {
  var links = @links_near(sight, 0.0)
  links.sort_by(link => link.owner)
  links.chunks_by(link => link.owner).map(own => {
    (own[0].owner, own.flat_map(link => sight.chords_of(link.start, link.end)))
  })
}

// The same for one owner.
pub fn Contours.chords_of(self, owner: Int, sight: Sight) -> List<Chord> {
  @chords_near(sight).filter(own => own.0 == owner).flat_map(own => own.1)
}

// Returns the parts of a line that are inside or along any owner's closed contours on the page.
pub fn Contours.parts_enclosed(self, sight: Sight) -> List<Span> {
  @chords_near(sight)
    .flat_map(((_, chords)) => parts_inside(chords) + parts_along(chords))
    .filter_map(part => Span.between(part.from, part.to))
}

// Returns the parts of a line that have a contour within `reach` of them on the page, if its owner
// passes a test.
pub fn Contours.parts_beside(
  self,
  sight: Sight,
  reach: F64,
  passes: fn(Int) -> Bool,
) -> List<Span> {
  @links_near(sight, reach)
    .filter(link => passes(link.owner))
    .filter_map(link => sight.part_beside(link.start, link.end, reach))
}

// Returns the owner of each piece of contour that's within `reach` of a line on the page.
pub fn Contours.owners_beside(self, sight: Sight, reach: F64) -> List<Int> {
  @links_near(sight, reach)
    .filter(link => sight.part_beside(link.start, link.end, reach) is not none)
    .map(link => link.owner)
}

// Says whether a contour is within `reach` of a point, in space or on the page, and its owner
// passes a test.
pub fn Contours.any_near(
  self,
  point: Vec3<F64>,
  reach: F64,
  is_on_page: Bool,
  passes: fn(Int) -> Bool,
) -> Bool {
  bounds = Bounds.near(point, point, reach, if is_on_page { scene_diameter } else { reach })
  scale = vec3(1.0, 1.0, if is_on_page { 0.0 } else { 1.0 })
  var at = 0
  while @nodes.get(at) is some(node) {
    if not node.bounds.overlaps(bounds) {
      at = node.next
      continue
    }

    if node.next == at + 1 and node.run is some(run) {
      Contour { owner, points } = @all[run.contour]
      (start, end) = (points[run.first].times(scale), points[run.last].times(scale))
      if distance_to_line(start, end, point.times(scale)) <= reach and passes(owner) { return true }
    }

    at += 1
  }

  false
}
