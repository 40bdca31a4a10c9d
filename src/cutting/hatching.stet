// Rules the cut faces with hatch lines.

import vectors { Vec2, vec2 }
import ../geometry/contours { Contour }
import ../geometry/regions { Chord, parts_within }
import ../hiding/hiding { stretches_along }
import ../hiding/occluders { Occluders }
import ../hiding/sight { Sight }
import ../polylines { Polyline, point_between }
import ../scene { Scene, slight_angle }
import ../section { Section, SectionError, max_hatch_lines }
import ../view { View }
import ./blade { Blade }

// A line from one side of a cut face to the next, on the scene's page.
pub data Hatch { mesh: Int, start: Vec2<F64>, end: Vec2<F64> }

// One mesh's cut faces, turned so that x runs `along` its hatch lines.
data Field { mesh: Int, along: Vec2<F64>, chords: List<Chord> }

// Returns all of the hatch lines, before anything hides them.
pub fn rule_hatches(section: Section, scene: Scene, view: View) -> List<Hatch> fails SectionError {
  claim if succeeds { result.size <= 1_000_000 }

  cut = scene.cut else return []
  fields = cut.face_contours.all
    .sorted_by(contour => contour.owner)
    .chunks_by(contour => contour.owner)
    .filter(contours => not is_edge_on(contours, cut.blade, scene))
    .map(contours => Field(contours, section.angle_of(contours[0].owner)))

  // At a spacing that's too wide for an F64, only the line through the origin can be in the scene.
  spacing = min(section.spacing.ldexp(-scene.exponent), F64.max_value())
  if fields.sum(field => field.fewest_lines(spacing)) > F64(max_hatch_lines) {
    fail :spacing_too_fine
  }

  origin = -view.project(scene.center.map(x => x.ldexp(-scene.exponent)))
  hatches = fields.flat_map(field => field.rule(origin, spacing, scene.tolerance))
  if hatches.size > max_hatch_lines { fail :spacing_too_fine }
  hatches
}

// This is the rule for a triangle: it's nearly edge on, and no wider on the page than the
// tolerance.
fn is_edge_on(contours: [Contour], blade: Blade, scene: Scene) -> Bool {
  tilt = blade.normal.z.abs()
  depths = contours.flat_map(contour => contour.points.map(point => point.z))
  tilt <= slight_angle and tilt * spread_of(depths) <= scene.tolerance
}

fn spread_of(values: [F64]) -> F64 {
  var low = values[0], high = values[0]
  for value in values { (low, high) = (min(low, value), max(high, value)) }
  high - low
}

fn Field.new(contours: [Contour], degrees: F64) -> Field {
  angle = degrees.floor_mod(180.0).to_radians()
  along = vec2(angle.cos(), angle.sin())
  chords = contours.flat_map(contour => {
    turned = contour.points.map(point => vec2(along.dot(point.xy()), along.cross(point.xy())))
    List.filled_by(turned.size - 1, at => (turned[at], turned[at + 1]))
  })

  Field { mesh: contours[0].owner, along, chords }
}

// Counts the lines without making them. It may miss one of their ends on each chord.
fn Field.fewest_lines(self, spacing: F64) -> F64 {
  @chords.sum(((a, b)) => if a.y == b.y { 0.0 } else { ((a.y - b.y).abs() / spacing).floor() })
    / 2.0
}

// A chord, and the numbers of the first and last lines that may touch it.
data Reach { chord: Chord, first: Int, last: Int }

// `origin` is the origin of the caller's page.
fn Field.rule(self, origin: Vec2<F64>, spacing: F64, tolerance: F64) -> List<Hatch> {
  // Any line across so narrow a field would run along its outline.
  if @chords.sum(((a, b)) => (a.y - b.y).abs()) <= 2.0 * tolerance { return [] }

  // The lines are numbered from one that's near the field, since the origin may be very far away.
  origin_y = @along.cross(origin)
  base = origin_y + ((@chords[0].0.y - origin_y) / spacing).round() * spacing
  var waiting = @chords.map(((a, b)) => Reach {
    chord: (a, b),
    first: line_number(((min(a.y, b.y) - 2.0 * tolerance - base) / spacing).ceil()),
    last: line_number(((max(a.y, b.y) + 2.0 * tolerance - base) / spacing).floor()),
  })

  waiting.retain(reach => reach.first <= reach.last)
  waiting.sort_by_int(reach => -reach.first)

  var hatches = List<Hatch>(), near = List<Reach>(), line = 0
  loop {
    if near.is_empty() { line = waiting.last()?.first else return hatches }
    while waiting.last()?.first == line { near.push(waiting.remove(waiting.size - 1)) }

    y = base + F64(line) * spacing
    chords = near.map(
      reach => (seen_from(y, reach.chord.0, tolerance), seen_from(y, reach.chord.1, tolerance))
    )
    for part in parts_within(chords, tolerance) {
      (start, end) = (vec2(part.from, y).rotate(@along), vec2(part.to, y).rotate(@along))
      hatches.push(Hatch { mesh: @mesh, start, end })
    }

    line += 1
    near.retain(reach => reach.last >= line)
  }
}

fn line_number(count: F64) -> Int { count.to_int() else panic("a finer spacing is refused") }

// A corner that's within the tolerance of the line at `y` is on it.
fn seen_from(y: F64, corner: Vec2<F64>, tolerance: F64) -> Vec2<F64> {
  vec2(corner.x, if (corner.y - y).abs() <= tolerance { 0.0 } else { corner.y - y })
}

// Returns the visible stretches of the hatches.
pub fn hatch_lines(hatches: [Hatch], occluders: Occluders, view: View) -> List<Polyline> {
  claim every line in result {
    line.kind == :hatching
      and line.visibility == :visible
      and line.points.size == 2
      and line.sources.is_empty()
  }

  scene = occluders.scene
  cut = scene.cut else return []

  // From the kept side, each cut face is behind its own solid.
  if cut.blade.normal.z < 0.0 { return [] }

  var lines = List<Polyline>()
  for hatch in hatches {
    sight = Sight.on_cut(
      cut.blade.point_over(hatch.start),
      cut.blade.point_over(hatch.end),
      scene.rounding,
      scene.tolerance,
    )
    ends = (on_page(hatch.start, scene, view), on_page(hatch.end, scene, view))
    for stretch in stretches_along(sight, [], occluders) {
      if stretch.visibility == :hidden { continue }
      points = [point_between(ends, stretch.from), point_between(ends, stretch.to)]
      lines.push(Polyline {
        visibility: :visible,
        kind: :hatching,
        points,
        sources: [],
        mesh: hatch.mesh,
      })
    }
  }

  lines
}

// Takes a point from the scene's page to the caller's.
fn on_page(point: Vec2<F64>, scene: Scene, view: View) -> Vec2<F64> {
  view.project(scene.center) + point.map(x => x.ldexp(scene.exponent))
}
