// Sees through slivers, which are triangles whose three corners are in a line.
//
// A mesh has one where a vertex lies partway along a side of the face next to it. A sliver has no
// plane to measure a bend against, so that side is split at the vertex instead. Then the faces on
// each side of the sliver meet each other directly.

import ../scene { Face, Scene, in_one_mesh }

// Joining vertices leaves the needles of a fine curve with a side of up to this many tolerances.
const needle_tolerances = 4.0

// Says whether a face is a sliver that fills a seam. The others are needles, which may add up to a
// wide surface.
pub fn is_filler(face: Face, scene: Scene) -> Bool {
  if not face.is_sliver() { return false }
  [a, b, c] = scene.positions(face.corners)
  [b - a, c - b, a - c].all(side => side.length() > needle_tolerances * scene.tolerance)
}

// For each side that's split, by its lower and higher point, the path that it takes between them.
// Each step of that ranks below the side, so splitting those in turn comes to an end.
pub type Splits { paths: Map<(Int, Int), List<Int>> }

// Each sliver leaves a gap between the other faces, which is given as the ring of points around it.
// A gap is closed by splitting its longest side, and that may leave smaller gaps. Only the slivers
// that pass a test are seen through.
pub fn Splits.new(scene: Scene, passes: pure fn(Face) -> Bool) -> Splits {
  claim result.fit(scene)
  claim if not scene.has_slivers() { result.is_empty() }

  var paths = Map<(Int, Int), List<Int>>()
  var gaps =
    scene.faces.filter(face => face.is_sliver() and passes(face)).map(face => copy face.corners[..])
  while gaps.pop() is some(ring) {
    invariant every gap in gaps { are_in_one_mesh(scene, gap) }
    invariant Splits { paths }.fit(scene)
    invariant scene.has_slivers() or (gaps.is_empty() and paths.is_empty())

    if ring.size < 3 { continue }
    if find_pinch(ring) is some((first, again)) {
      gaps.push(ring[first..again])
      gaps.push(ring[again..] + ring[..first])
      continue
    }

    around = around_longest(scene, ring)
    (low, high) = (around[0], around[around.size - 1])
    if paths.get((low, high)) is some(taken) {
      // Another gap shares this side, so what's left is between their two paths.
      gaps.push(around[1..] + taken.reversed()[1..])
    } else if find_middle(scene, around) is some(at) {
      paths[(low, high)] = [low, around[at], high]
      gaps.push(around[..at + 1])
      gaps.push(around[at..])
    } else {
      // Slivers that lie side by side can add up to a gap that's as wide as it's long.
      paths[(low, high)] = around
    }
  }

  Splits { paths }
}

// Returns two places at which a ring has the same point.
fn find_pinch(ring: [Int]) -> (Int, Int)? {
  var places = Map<Int, Int>()
  for at, point in ring {
    if places.get(point) is some(first) { return (first, at) }
    places[point] = at
  }

  none
}

// Orders lines by their length, and those of one length by their points, so that no two tie.
fn rank(scene: Scene, from: Int, to: Int) -> (F64, Int, Int) {
  run = scene.points[to].position - scene.points[from].position
  (run.length_squared(), min(from, to), max(from, to))
}

// Returns the other way around a ring, from the lower end of its longest side to the higher.
fn around_longest(scene: Scene, ring: [Int]) -> List<Int> {
  ranks = List.filled_by(ring.size, at => rank(scene, ring[at], ring[(at + 1) % ring.size]))
  after = 1 + (ranks.find_max_by(it => it) else panic("a ring has sides"))
  path = ring[after..] + ring[..after]
  if path[0] < path[path.size - 1] { path } else { path.reversed() }
}

// Returns the place of a point on a path that's nearer to both ends than they are to each other.
fn find_middle(scene: Scene, path: [Int]) -> Int? {
  (low, high) = (path[0], path[path.size - 1])

  // Each end scores the rank of the whole line, so the first wins if no other point does better.
  at = path.find_min_by(point => max(rank(scene, low, point), rank(scene, point, high)))
  if at == 0 { none } else { at }
}

// Returns the path that takes the place of the line between two points, from the lower of them.
pub fn Splits.path(self, from: Int, to: Int) -> read List<Int>? {
  @paths.get((min(from, to), max(from, to)))
}

pub spec fn Splits.is_empty(self) -> Bool { @paths.is_empty() }

spec fn are_in_one_mesh(scene: Scene, points: [Int]) -> Bool {
  every point in points { in_one_mesh(scene.points, points[0], point) }
}

// Each line is split at points of its own mesh.
pub spec fn Splits.fit(self, scene: Scene) -> Bool {
  every ends, path in @paths {
    every point in path { in_one_mesh(scene.points, ends.0, point) }
  }
}
