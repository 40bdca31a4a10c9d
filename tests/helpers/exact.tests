// A slow model of a drawing in exact integers, which shares no code with the package.

import hiddenline { Kind, Mesh, Visibility }
import vectors { Vec3 }
import ./measures { Part }

pub type Exact3 = [Int; 3]

fn map3<T: Plain, U: Plain>(items: [T; 3], f: fn(T) -> U) -> [U; 3] {
  [f(items[0]), f(items[1]), f(items[2])]
}

// The model counts in quarters.
pub fn exact(v: Vec3<F64>) -> Exact3 {
  map3([v.x, v.y, v.z], x => (x * 4.0).to_int() else panic("small"))
}

pub fn minus(a: Exact3, b: Exact3) -> Exact3 { [a[0] - b[0], a[1] - b[1], a[2] - b[2]] }
fn scaled(a: Exact3, k: Int) -> Exact3 { [a[0] * k, a[1] * k, a[2] * k] }
fn dot(a: Exact3, b: Exact3) -> Int { a[0] * b[0] + a[1] * b[1] + a[2] * b[2] }

fn cross(a: Exact3, b: Exact3) -> Exact3 {
  [a[1] * b[2] - a[2] * b[1], a[2] * b[0] - a[0] * b[2], a[0] * b[1] - a[1] * b[0]]
}

// A mesh's number and the two ends of a line, the lesser first. Vertices in one place count as one.
pub type Line = (Int, Exact3, Exact3)

pub fn line_between(mesh: Int, a: Exact3, b: Exact3) -> Line { (mesh, min(a, b), max(a, b)) }

pub fn corners_of(mesh: Mesh) -> List<[Exact3; 3]> {
  mesh.triangles.map(corners => map3(corners, at => exact(mesh.vertices[at])))
}

// Cuts a side wherever a triangle without area has a corner partway along it.
fn model_pieces(triangles: [[Exact3; 3]], a: Exact3, b: Exact3) -> List<(Exact3, Exact3)> {
  max_depth 8

  for middle in triangles.filter(corners => corners.has(a) and corners.has(b)).flat_map(it => it) {
    (back, on) = (minus(a, middle), minus(b, middle))
    if cross(back, on) == [0, 0, 0] and dot(back, on) < 0 {
      return model_pieces(triangles, a, middle) + model_pieces(triangles, middle, b)
    }
  }

  [(a, b)]
}

pub fn model_edges(meshes: [Mesh], direction: Exact3, crease_degrees: F64) -> Map<Line, Kind> {
  var tips = Map<Line, List<(Exact3, Int?)>>()
  for number, mesh in meshes {
    triangles = corners_of(mesh)
    for triangle, [a, b, c] in triangles {
      patch: Int? = mesh.patches.get(triangle)
      if cross(minus(b, a), minus(c, a)) == [0, 0, 0] { continue }
      for (from, to, tip) in [(a, b, c), (b, c, a), (c, a, b)] {
        for (start, end) in model_pieces(triangles, from, to) {
          tips.get_or_insert(line_between(number, start, end), []).push((tip, patch))
        }
      }
    }
  }

  var kinds = Map<Line, Kind>()
  for line, around in tips {
    (_, a, b) = line
    if cross(minus(b, a), direction) == [0, 0, 0] { continue }

    // Faces that leave the edge the same way count as one, and the first gives the patch.
    var normals = List<Exact3>(), patches = List<Int?>()
    for (tip, patch) in around {
      n = cross(minus(b, a), minus(tip, a))
      if normals.any(m => cross(m, n) == [0, 0, 0] and dot(m, n) > 0) { continue }
      normals.push(n)
      patches.push(patch)
    }

    if model_kind(normals, direction, crease_degrees) is some(kind) {
      kinds[line] = kind
    } else if patches[0] != patches[1] and cross(normals[0], normals[1]) != [0, 0, 0] {
      kinds[line] = :patch_line
    }
  }

  kinds
}

// Each normal is the edge crossed with the way that a face leaves it.
fn model_kind(normals: [Exact3], direction: Exact3, crease_degrees: F64) -> Kind? {
  [m, n, ..] = normals else return :border
  if normals.size == 2 and cross(m, n) == [0, 0, 0] { return none }
  sides = normals.map(normal => dot(normal, direction).sign())
  if not sides.has(1) or not sides.has(-1) { return :silhouette }
  cosine = -F64(dot(m, n)) / F64(dot(m, m) * dot(n, n)).sqrt()
  if normals.size > 2 or cosine <= crease_degrees.to_radians().cos() + 1e-9 {
    :crease
  } else {
    none
  }
}

// Returns the numbers of the triangles that enclose a mesh's material, or none if it's open.
pub fn model_skin(mesh: Mesh) -> List<Int>? {
  if model_edges([mesh], [101, 103, 107], 180.0).any((_, kind) => kind == :border) { return none }

  corners = corners_of(mesh).map(it => it.sorted())
  sides = corners.map(it => [(it[0], it[1]), (it[0], it[2]), (it[1], it[2])])
  for counts_repeats in [false, true] {
    var skin = List.filled_by(sides.size, at => at)
    skin.retain(at => counts_repeats or corners.find(corners[at]) == at)
    loop {
      uses = skin.flat_map(at => sides[at]).group_by(side => side)
      if uses.all((_, same) => same.size % 2 == 0) { return skin }

      stray = skin.find_where(at => {
        [a, b, c] = corners[at] else panic("there are three")
        cross(minus(b, a), minus(c, a)) == [0, 0, 0] and sides[at].any(side => uses[side].size == 1)
      })

      _ = skin.remove(stray else break)
    }
  }

  none
}

// Edges are sampled at multiples of 1 / steps. It's a prime, and larger than the denominator of any
// place where visibility can change.
pub const steps = 10_007

pub fn point_at(a: Exact3, b: Exact3, step: Int) -> Exact3 {
  minus(scaled(a, steps), scaled(minus(a, b), step))
}

// Casts a ray to the viewer from a point, which is given times `steps`.
pub fn model_is_hidden(triangles: [[Exact3; 3]], direction: Exact3, point: Exact3) -> Bool {
  triangles.any(triangle => {
    [a, b, c] = map3(triangle, corner => minus(scaled(corner, steps), point))
    turns = map3([cross(a, b), cross(b, c), cross(c, a)], n => dot(n, direction))
    is_inside = turns.all(turn => turn >= 0) or turns.all(turn => turn <= 0)
    is_inside and dot(a, cross(b, c)).sign() * turns.sum().sign() < 0
  })
}

// Returns the fractions of the edge from `a` to `b` between which a triangle hides it. Each is one
// division of small integers, so they're equal just if the exact fractions are.
fn model_shadow(triangle: [Exact3; 3], direction: Exact3, a: Exact3, b: Exact3) -> (F64, F64)? {
  (at_a, at_b) = (clearances(triangle, direction, a), clearances(triangle, direction, b))
  if at_a[3] <= 0 and at_b[3] <= 0 { return none }

  var from = 0.0, to = 1.0
  for i in 0..4 {
    if at_a[i] < 0 and at_b[i] < 0 { return none }
    crossing = F64(at_a[i]) / F64(at_a[i] - at_b[i])
    if at_a[i] < 0 { from = max(from, crossing) }
    if at_b[i] < 0 { to = min(to, crossing) }
  }

  if from < to { (from, to) } else { none }
}

// How far a point is inside each of a triangle's sides on the page, and then how far behind it.
fn clearances(triangle: [Exact3; 3], direction: Exact3, point: Exact3) -> [Int; 4] {
  [a, b, c] = map3(triangle, corner => minus(corner, point))
  turns = map3([cross(a, b), cross(b, c), cross(c, a)], n => dot(n, direction))
  sign = turns.sum().sign()
  [turns[0] * sign, turns[1] * sign, turns[2] * sign, -dot(a, cross(b, c)) * sign]
}

// Returns all of an edge's stretches.
pub fn model_parts(
  triangles: [[Exact3; 3]],
  direction: Exact3,
  a: Exact3,
  b: Exact3,
) -> List<Part> {
  shadows = triangles.filter_map(triangle => model_shadow(triangle, direction, a, b))
  var marks = (shadows.flat_map(((from, to)) => [from, to]) + [0.0, 1.0]).sorted_by(mark => mark)
  marks.dedup()

  var parts = List<Part>()
  for i in 1..marks.size {
    is_hidden = shadows.any(((from, to)) => from <= marks[i - 1] and marks[i] <= to)
    visibility: Visibility = if is_hidden { :hidden } else { :visible }
    if parts.last()?.visibility == visibility {
      parts[parts.size - 1].to = marks[i]
    } else {
      parts.push(Part { from: marks[i - 1], to: marks[i], visibility })
    }
  }

  parts
}

// Says whether a point, given times `steps`, of an edge that runs `along` is right behind one of
// the `others` that runs the same way on the page.
pub fn runs_behind(others: [[Exact3; 2]], direction: Exact3, point: Exact3, along: Exact3) -> Bool {
  across = cross(along, direction)
  sideways = cross(direction, across)
  others.any(other => {
    (c, d) = (minus(scaled(other[0], steps), point), minus(scaled(other[1], steps), point))
    (from, to) = (dot(c, sideways), dot(d, sideways))
    is_in_line = dot(c, across) == 0 and dot(d, across) == 0 and from.sign() != to.sign()
    is_in_line and (dot(c, direction) * to - dot(d, direction) * from).sign() == (from - to).sign()
  })
}
