// Compares sections with a slow model that casts rays, and shares no code with the package.
//
// The scenes and planes are on a tiny grid, so they're full of ties. Anything that isn't a tie is
// far wider than `tie`, so the model's floats are as good as exact.

import hiddenline { Kind, Mesh, Polyline, Section, View }
import random { Rng }
import vectors { Vec2, Vec3, vec2, vec3 }
import extra/space { Quat }
import ../demo/solids { box, moved }
import ./helpers/chance { random_point, random_shape, random_turn }
import ./helpers/checks { checked_drawing }
import ./helpers/exact { model_skin }
import ./helpers/flaws { wind_at_random, with_flaws, with_patches }
import ./helpers/measures { EdgeName, distance_to, parts_by_edge }
import ./helpers/section_checks { checked_section, hatch_direction }
import ./helpers/shapes { add_mesh, one_mesh, step }

const tie = 1e-9

type Point = Vec3<F64>

data Triangle { corners: [Point; 3] }

data Body { triangles: List<Triangle>, is_cut: Bool, is_solid: Bool, skin: List<Triangle> }

data Model {
  bodies: List<Body>,
  section: Section,
  direction: Point,
  view: View,

  // Shells of one mesh touch, so that an outline may be doubled or run between two cut faces.
  is_joined: Bool,

  // The vertices were rounded, which moves a line that's right behind another to either side.
  is_rounded: Bool,
}

fn height(point: Point, section: Section) -> F64 { (point - section.point).dot(section.normal) }

// Returns how many steps a ray takes to meet the triangle or its outline.
fn Triangle.steps_from(self, point: Point, ray: Point, slack: F64) -> F64? {
  (a, b, c) = (@corners[0] - point, @corners[1] - point, @corners[2] - point)
  turns = [a.cross(b).dot(ray), b.cross(c).dot(ray), c.cross(a).dot(ray)]
  total = turns[0] + turns[1] + turns[2]
  if total.abs() <= tie or turns.any(turn => turn / total < -slack) { return none }
  a.dot(b.cross(c)) / total
}

fn Triangle.has(self, point: Point) -> Bool {
  (a, b, c) = (@corners[0] - point, @corners[1] - point, @corners[2] - point)
  parts = a.cross(b).length() + b.cross(c).length() + c.cross(a).length()
  a.dot(b.cross(c)).abs() <= tie
    and parts <= (b - a).cross(c - a).length() + tie
    and min(a.dot(b), min(b.dot(c), c.dot(a))) <= 0.0
}

fn Body.has_material(self, point: Point) -> Bool {
  ray = vec3(0.5381, 0.7193, 0.4397)
  @skin.count(it => it.steps_from(point, ray, 0.0) is some(steps) and steps > 0.0) % 2 == 1
}

fn Body.new(mesh: Mesh, is_cut: Bool) -> Body {
  triangles = mesh.triangles.map(([a, b, c]) => Triangle {
    corners: [mesh.vertices[a], mesh.vertices[b], mesh.vertices[c]],
  })

  skin = model_skin(mesh)
  Body {
    triangles,
    is_cut,
    is_solid: skin is not none,
    skin: (skin else []).map(at => triangles[at]),
  }
}

// Whether a triangle has any area that's kept, and any that's removed.
data Fate { stays: Bool, goes: Bool }

// Returns a triangle's fate close to a point where it meets the plane.
fn Body.fate_at(self, triangle: Triangle, point: Point, section: Section) -> Fate {
  [a, b, c] = triangle.corners
  if (b - a).cross(c - a).length() == 0.0 { return Fate { stays: false, goes: false } }
  heights = triangle.corners.map(corner => height(corner, section))
  if heights.any(it => it != 0.0) {
    return Fate { stays: heights.any(it => it < 0.0), goes: heights.any(it => it > 0.0) }
  }

  inside = point.mix(a * 0.2713 + b * 0.3391 + c * 0.3896, 1e-5)
  stays = not @is_solid or @has_material(inside - section.normal * 1e-11)
  Fate { stays, goes: not stays }
}

fn Body.fates_around(self, point: Point, section: Section) -> List<Fate> {
  @triangles.filter(it => it.has(point)).map(it => @fate_at(it, point, section))
}

// Tries the plane on two sides of one of its points, and returns how many of those are cut face.
fn Body.sides_cut(self, point: Point, section: Section) -> Int {
  if not @is_cut or not @is_solid { return 0 }
  (aside, lift) =
    (section.normal.cross(vec3(0.8147, 0.3571, 0.1279)) * 1e-6, section.normal * 1e-11)
  [point + aside, point - aside].count(it => @has_material(it + lift) and @has_material(it - lift))
}

fn Model.is_edge_on(self) -> Bool { @direction.dot(@section.normal) == 0.0 }

fn Model.is_hidden(self, point: Point) -> Bool {
  to_plane = height(point, @section) / @direction.dot(@section.normal)
  @bodies.any(body => {
    body.triangles.any(triangle => {
      steps = triangle.steps_from(point, -@direction, tie) else return false
      hit = point - @direction * steps
      above = if body.is_cut { height(hit, @section) } else { -1.0 }
      steps > tie
        and (above < -tie or (above <= tie and body.fate_at(triangle, hit, @section).stays))
    })
      or (not @is_edge_on()
        and to_plane > tie
        and body.sides_cut(point - @direction * to_plane, @section) > 0)
  })
}

fn Model.expect_visibility(self, point: Point, is_hidden: Bool) {
  if @is_hidden(point) == is_hidden { return }

  // Only an outline that passes right in front of the point can excuse that.
  expect @is_rounded and @bodies.any(body => body.triangles.any(triangle => {
    [a, b, c] = triangle.corners
    (@level_lines(triangle) + [(a, b), (b, c), (c, a)]).any(((start, end)) => {
      distance_to(@view.project(start), @view.project(end), @view.project(point)) <= 1e-4
        and (start - point).cross(end - point).length() > tie
        and min(start.dot(@direction), end.dot(@direction)) < point.dot(@direction) + 1e-4
    })
  }))
}

// Returns the line in which the plane meets a triangle, or the sides of one that lies in it.
fn Model.level_lines(self, triangle: Triangle) -> List<(Point, Point)> {
  var points = List<Point>()
  for at, start in triangle.corners {
    end = triangle.corners[(at + 1) % 3]
    (from, to) = (height(start, @section), height(end, @section))
    if from == 0.0 { points.push(start) }
    if from * to < 0.0 { points.push(start.mix(end, from / (from - to))) }
  }

  match points {
    [a, b] => [(a, b)]
    [a, b, c] => [(a, b), (b, c), (c, a)]
    else => []
  }
}

// Says whether a point of the plane is on a body's cut outline, or returns none if it may be.
fn Model.is_outline(self, body: Body, point: Point) -> Bool? {
  if not body.is_cut { return false }
  touching = body.fates_around(point, @section)
  if body.sides_cut(point, @section) == 1 or touching.any(it => it.stays and it.goes) {
    return true
  }

  is_parted = touching.any(it => it.stays) and touching.any(it => it.goes)
  if is_parted and @is_joined { none } else { is_parted and not body.is_solid }
}

// Lines are sampled at these fractions, which are far from any simple ones.
const samples = [0.0137129, 0.4371913, 0.9817331]

fn kinds_by_edge(lines: [Polyline]) -> Map<EdgeName, Kind> {
  Map.of_pairs(
    lines.flat_map(line => line.sources.map(it => ((it.mesh, it.edge.0, it.edge.1), line.kind)))
  )
}

// The edges are those of the plain drawing that are kept, and aren't along the cut outline.
fn Model.expect_edges(self, lines: [Polyline], plain: [Polyline], meshes: [Mesh]) {
  var kinds = kinds_by_edge(plain)
  kinds.retain(((mesh, a, b), _) => {
    (body, start, end) = (@bodies[mesh], meshes[mesh].vertices[a], meshes[mesh].vertices[b])
    heights = [height(start, @section), height(end, @section)]
    if not body.is_cut or heights.any(it => it < 0.0) { return true }
    if heights.any(it => it > 0.0) { return false }

    outlined = samples.map(at => @is_outline(body, start.mix(end, at)))
    around = body.fates_around(start.mix(end, samples[1]), @section)
    if outlined.all(it => it == true) { return false }
    if @is_joined and around.any(it => it.stays) and around.any(it => it.goes) {
      return kinds_by_edge(lines).has((mesh, a, b))
    }

    around.any(it => it.stays)
  })

  expect kinds_by_edge(lines) == kinds
  for (mesh, a, b), parts in parts_by_edge(lines) {
    (start, end) = (meshes[mesh].vertices[a], meshes[mesh].vertices[b])
    for part in parts {
      for at in samples {
        @expect_visibility(
          start.mix(end, part.from + (part.to - part.from) * at),
          part.visibility == :hidden,
        )
      }
    }
  }
}

fn Model.expect_outline(self, lines: [Polyline], body: Body) {
  for (start, end) in body.triangles.flat_map(triangle => @level_lines(triangle)) {
    if (end - start).cross(@direction).length() <= tie { continue }
    for point in samples.map(at => start.mix(end, at)) {
      // Rounding can end a stretch anywhere along a line that's right behind another.
      ends = lines.flat_map(line => [line.points[0], line.points[line.points.size - 1]])
      if @is_rounded and ends.any(it => (it - @view.project(point)).length() <= 2e-5) { continue }

      var found = List<Bool>()
      for line in lines {
        for at, triangle in line.triangles {
          is_over = distance_to(line.points[at], line.points[at + 1], @view.project(point)) <= 1e-5
          if is_over and body.triangles[triangle].has(point) {
            found.push(line.visibility == :hidden)
          }
        }
      }

      // Seen edge on, the sides of a triangle in the plane can't be told apart on the page.
      is_clear = not @is_edge_on()
        or not body.triangles.any(it => it.has(point) and @level_lines(it).size == 3)
      is_outline = @is_outline(body, point)
      if is_outline == true { expect not found.is_empty() }
      if not is_clear { continue }
      if is_outline == false { expect found.is_empty() }
      expect found.size <= 1 or @is_joined
      for is_hidden in found { @expect_visibility(point, is_hidden) }
    }
  }
}

// Returns the point of the plane that's at a place on the page.
fn Model.point_over(self, place: Vec2<F64>) -> Point {
  axes = [vec3(1.0, 0.0, 0.0), vec3(0.0, 1.0, 0.0), vec3(0.0, 0.0, 1.0)]
  [x, y, z] = axes.map(axis => @view.project(axis).dot(place)) else panic("there are three")
  vec3(x, y, z) - @direction * (height(vec3(x, y, z), @section) / @direction.dot(@section.normal))
}

// Each line is tried at even steps across the body, and on both sides of each end that was drawn.
fn Model.expect_hatching(self, lines: [Polyline], body: Body, along: Vec2<F64>) {
  corners = body.triangles
    .flat_map(it => @level_lines(it))
    .flat_map(((a, b)) => [@view.project(a), @view.project(b)])
  if @is_edge_on() or corners.is_empty() {
    expect lines.is_empty()
    return
  }

  xs = corners.map(corner => along.dot(corner)).sorted_by(x => x)
  ys = corners
    .map(corner => (along.cross(corner) / @section.spacing).round().to_int_clamped())
    .sorted()
  var places = lines.flat_map(line => line.points.flat_map(end => [
    end + along * 1.37e-3,
    end - along * 1.37e-3,
  ]))
  for y in ys[0]..=ys[ys.size - 1] {
    for at in 0..6 {
      x = xs[0] + (xs[xs.size - 1] - xs[0]) * (F64(at) + samples[1]) / 6.0
      places.push(vec2(x, F64(y) * @section.spacing).rotate(along))
    }
  }

  for place in places {
    // `sides_cut` is too coarse for a place that happens to be right at an end.
    if lines.any(line => line.points.any(end => (end - place).length() <= 1e-4)) { continue }
    point = @point_over(place)
    count = lines.count(line => distance_to(line.points[0], line.points[1], place) <= tie)

    // From the kept side, the bottom of a groove may be in the plane, but that shows no cut face.
    is_groove = @direction.dot(@section.normal) > 0.0 and body.triangles.any(it => it.has(point))
    if body.sides_cut(point, @section) < 2 or @is_outline(body, point) == true or is_groove {
      expect count == 0
    } else if @is_outline(body, point) == false {
      expect count <= 1
      @expect_visibility(point, count == 0)
    }
  }
}

// Returns a solid whose top is crumpled, with ridges, grooves and level faces.
fn random_hill(edit rng: Rng) -> Mesh {
  top = List.filled_by(9, i => vec3(F64(i % 3), F64(i / 3), F64(1 + rng.below(2))))
  var hill = Mesh { vertices: top + top.map(p => vec3(p.x, p.y, 0.0)), triangles: [] }
  for i in [0, 1, 3, 4, 9, 10, 12, 13] {
    hill.triangles.extend([[i, i + 1, i + 4], [i, i + 4, i + 3]])
  }

  rim = [0, 1, 2, 5, 8, 7, 6, 3, 0]
  for at in 0..8 {
    (a, b) = (rim[at], rim[at + 1])
    hill.triangles.extend([[a, b, b + 9], [a, b + 9, a + 9]])
  }

  hill
}

fn random_body(edit rng: Rng) -> Mesh {
  cell = box(vec3(0.0, 0.0, 0.0), vec3(2.0, 2.0, 2.0))
  match rng.below(8) {
    0 | 1 => random_hill(edit rng)
    2 => moved(step, p => vec3(p.x, p.y, p.z + 1.0) / 2.0)
    3 => one_mesh([cell, moved(cell, p => p / 4.0 + 0.5)])
    else => random_shape(edit rng)
  }
}

// Each body has its own cell of a 2 by 2 by 2 block, so they may touch but can't intersect.
fn random_assembly(edit rng: Rng, is_joined: Bool) -> List<Mesh> {
  var meshes = List<Mesh>()
  for cell in 0..8 {
    if rng.below(2) == 0 { continue }
    corner = vec3(F64(cell % 2), F64(cell / 2 % 2), F64(cell / 4)) * 2.0
    body = moved(random_body(edit rng), p => p + corner)
    if is_joined and not meshes.is_empty() and rng.below(3) > 0 {
      add_mesh(edit meshes[meshes.size - 1], body)
    } else {
      meshes.push(body)
    }
  }

  meshes
}

// A third of these are along z, like the bodies' level faces.
fn random_direction(edit rng: Rng, most: Int) -> Point {
  drawn = random_point(edit rng, -most, most)
  if drawn.length() > 0.0 and rng.below(3) > 0 {
    drawn
  } else {
    vec3(0.0, 0.0, [1.0, -1.0][rng.below(2)])
  }
}

fn random_section(edit rng: Rng, mesh_count: Int) -> Section {
  point = random_point(edit rng, 1, 3) + vec3(1.0, 1.0, 1.0) * [0.0, 0.0, 0.5][rng.below(3)]
  most = 1 + rng.below(2)
  var section = Section { point, normal: random_direction(edit rng, most), spacing: 0.5 }
  for mesh in 0..mesh_count {
    if rng.below(6) == 0 { section.left_whole.push(mesh) }
    if rng.below(2) == 0 { section.angles[mesh] = [0.0, 90.0, -30.0][rng.below(3)] }
  }

  section
}

type Placing = as_is | turned | rounded_to_f32

fn expect_like_model(meshes: [Mesh], is_joined: Bool, placing: Placing, edit rng: Rng) {
  section = random_section(edit rng, meshes.size)
  drawn = random_direction(edit rng, 2)
  direction = if drawn.dot(section.normal) > 0.0 and rng.below(2) == 0 { -drawn } else { drawn }
  up = if direction.xy().length() == 0.0 { vec3(0.0, 1.0, 0.0) } else { vec3(0.0, 0.0, 1.0) }
  crease_degrees = [0.0, 45.0, 90.0, 180.0][rng.below(4)]
  any_turn = random_turn(edit rng)
  turn = if placing == :as_is { Quat<F64>.identity() } else { any_turn }

  is_rounded = placing == :rounded_to_f32
  var given = meshes.map(mesh => moved(mesh, p => turn.rotate(p)))
  for edit mesh in given {
    if is_rounded { mesh = moved(mesh, p => p.to_f32().to_f64()) }
    wind_at_random(edit mesh, edit rng)
  }

  tolerance = if is_rounded { 8e-6 } else { 0.0 }
  turned = Section {
    ..section,
    point: turn.rotate(section.point),
    normal: turn.rotate(section.normal),
  }

  lines = checked_section(
    given,
    turn.rotate(direction),
    turned,
    crease_degrees,
    tolerance,
    turn.rotate(up),
  )
  plain = checked_drawing(given, turn.rotate(direction), crease_degrees, tolerance)

  bodies = List.filled_by(meshes.size, at => Body(meshes[at], not section.left_whole.has(at)))
  model = Model { bodies, section, direction, view: View(direction, up), is_joined, is_rounded }
  model.expect_edges(lines, plain, meshes)
  for mesh, body in bodies {
    own = lines.filter(line => line.mesh == mesh)
    model.expect_outline(own.filter(line => line.kind == :cut_outline), body)
    model.expect_hatching(
      own.filter(line => line.kind == :hatching),
      body,
      hatch_direction(section, mesh),
    )
  }
}

fn try_seed(seed: u64, placing: Placing) {
  var rng = random.new(seed)
  is_joined = rng.below(3) == 0
  expect_like_model(random_assembly(edit rng, is_joined), is_joined, placing, edit rng)
}

test "a section agrees with the model" (seed: u64) {
  set_time_limit(120s)
  try_seed(seed, each(Placing.all))
}

// In the first, two shells partly overlap in the plane. In the second, a top face's middle is level
// with a corner of the outline around it.
test "so do two that once didn't" { try_seed(each(589824, 4659340546895592965), :as_is) }

test "so does one with repeated vertices and slivers, and perhaps doubled faces" (seed: u64) {
  set_time_limit(120s)
  var rng = random.new(seed)
  is_tangled = rng.below(3) == 0
  meshes = with_flaws(random_assembly(edit rng, false), edit rng, is_tangled)
  expect_like_model(meshes, is_tangled, each(Placing.all), edit rng)
}

test "so does one with patch numbers" (seed: u64) {
  set_time_limit(120s)
  var rng = random.new(seed)
  is_tangled = rng.below(3) == 0
  meshes = with_flaws(random_assembly(edit rng, false), edit rng, is_tangled)
  expect_like_model(with_patches(meshes, edit rng), is_tangled, each(Placing.all), edit rng)
}
