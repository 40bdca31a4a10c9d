// Finds where a face that goes was resting on one of the same solid that stays.
//
// That happens if the plane runs between two shells that touch. There's material on both sides of
// it where they overlap, so that's a cut face, and its corners needn't be vertices of either.

import vectors { vec2 }
import ../geometry/regions { Chord, Interval, parts_inside, parts_where }
import ../geometry/weld { Welder }
import ../hiding/stretches { Span, fraction_at }
import ../picking/sides { Side }
import ../scene { Scene }
import ./blade { Blade, Corner }
import ./cut_segments { CutSegment, flat_contours, segments_along }
import ./fates { Fate }

// Returns the segments around each overlap. `level_sides` are from `Sheets`.
pub fn contact_segments(
  level_sides: [Side],
  fates: [Fate],
  scene: Scene,
  blade: Blade,
) -> List<CutSegment> {
  floors = borders_of(:intact, level_sides, fates, scene, blade)
  var segments = List<CutSegment>()
  for mesh, ceiling in borders_of(:removed, level_sides, fates, scene, blade) {
    floor = floors.get(mesh) else continue
    segments.append(closed_up(overlap_of(floor, ceiling, scene, blade), scene))
  }

  segments
}

// For each mesh, returns the segments around its faces that lie in the plane and have one fate.
fn borders_of(
  fate: Fate,
  level_sides: [Side],
  fates: [Fate],
  scene: Scene,
  blade: Blade,
) -> Map<Int, List<CutSegment>> {
  segments = segments_along(level_sides, scene, segment => {
    segment.face_numbers.count(
      face => fates[face] == fate and blade.holds(scene.faces[face].corners)
    ) % 2 == 1
  })

  segments.group_by(segment => segment.mesh)
}

// Returns the parts of two borders that go round what's inside both.
fn overlap_of(
  floor: [CutSegment],
  ceiling: [CutSegment],
  scene: Scene,
  blade: Blade,
) -> List<CutSegment> {
  regions = [flat_contours(floor, scene, blade), flat_contours(ceiling, scene, blade)]
  var segments = List<CutSegment>()
  for at, segment in floor + ceiling {
    sight = segment.flat_sight(scene.tolerance, scene, blade) else continue
    layers = regions.flat_map(region => parts_on_each_side(region.chords_of(segment.mesh, sight)))
    parts = parts_where(layers, fraction_at(sight.slack()), is_in => {
      // Where the two borders run together, the floor's is taken.
      is_floor_border = is_in[0] != is_in[1]
      is_floor_border == (at < floor.size) and (is_in[0] and is_in[2]) != (is_in[1] and is_in[3])
    })

    (from, to) = (segment.ends.0.from, segment.ends.1.from)
    for span in parts.filter_map(part => Span.between(part.from, part.to)) {
      ends = (Corner { from, to, place: span.from }, Corner { from, to, place: span.to })
      if span.to - span.from > sight.slack() { segments.push(CutSegment { ..segment, ends }) }
    }
  }

  segments
}

// Returns the parts of a line that have the inside on their left, and those with it on their right.
fn parts_on_each_side(chords: [Chord]) -> List<List<Interval>> {
  mirrored = chords.map(((a, b)) => (vec2(a.x, -a.y), vec2(b.x, -b.y)))
  [parts_inside(chords), parts_inside(mirrored)]
}

// Gives segments that end within the tolerance of each other the same corner. If that leaves a
// loose end, the overlap is only a blur at the tolerance, and encloses nothing.
fn closed_up(take segments: List<CutSegment>, scene: Scene) -> List<CutSegment> {
  var welder = Welder(scene.tolerance), corners = List<Corner>(), uses = Map<Int, Int>()
  for edit segment in segments {
    joints = [segment.ends.0, segment.ends.1].map(corner => {
      joint = welder.number(corner.position(scene))
      if joint == corners.size { corners.push(corner) }
      uses.increment(joint)
      joint
    })

    segment.ends = (corners[joints[0]], corners[joints[1]])
  }

  if uses.all((_, count) => count % 2 == 0) { segments } else { [] }
}
