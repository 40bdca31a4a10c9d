// Draws the segments of a cut, as visible and hidden polylines.

import vectors { Vec2, Vec3 }
import ../geometry/chains { Piece, Step, chains }
import ../geometry/contours { Contour, Contours }
import ../geometry/weld { Welder }
import ../hiding/hiding { stretches_along }
import ../hiding/occluders { Occluders }
import ../hiding/sight { Sight }
import ../hiding/stretches { Stretch, Visibility, fraction_at, whole }
import ../mesh { Mesh }
import ../picking/edges { is_seen_end_on }
import ../polylines { Polyline, point_between }
import ../scene { Scene }
import ../view { View }
import ./blade { Corner }
import ./cut_segments { CutSegment }

// One mesh's cut outline.
pub type CutOutline {
  mesh: Int,

  // Corners that are within the tolerance of each other make one joint, which is at the first. So
  // the line carries on across a sliver.
  joints: List<Corner>,
  dashes: List<Dash>,
}

// One stretch of a segment, which runs between two of the outline's joints.
data Dash { joints: (Int, Int), triangle: Int, stretch: Stretch }

pub fn cut_outlines(occluders: Occluders) -> List<CutOutline> {
  cut = occluders.scene.cut else return []
  cut.segments.chunks_by(segment => segment.mesh).map(segments => CutOutline(segments, occluders))
}

fn CutOutline.new(segments: [CutSegment], occluders: Occluders) -> CutOutline {
  scene = occluders.scene
  var outline = CutOutline { mesh: segments[0].mesh, joints: [], dashes: [] }
  var welder = Welder(scene.tolerance), drawn = Set<(Int, Int)>()
  for segment in segments {
    (start, end) = (segment.ends.0.position(scene), segment.ends.1.position(scene))
    from = outline.joint_for(segment.ends.0, start, edit welder)
    to = outline.joint_for(segment.ends.1, end, edit welder)

    // Faces that lie on top of each other have one line between them.
    pair = (min(from, to), max(from, to))
    if from == to or drawn.has(pair) or is_seen_end_on(scene, end - start) { continue }
    drawn.add(pair)

    sight = Sight.on_cut(start, end, scene.rounding, scene.tolerance)
    for stretch in stretches_along(sight, segment.face_numbers, occluders) {
      outline.dashes.push(Dash { joints: (from, to), triangle: segment.triangle(scene), stretch })
    }
  }

  outline
}

fn CutOutline.joint_for(
  edit self,
  corner: Corner,
  position: Vec3<F64>,
  edit welder: Welder,
) -> Int {
  joint = welder.number(position)
  if joint == @joints.size { @joints.push(corner) }
  joint
}

pub fn visible_contours(outlines: [CutOutline], scene: Scene) -> Contours {
  var contours = List<Contour>()
  for outline in outlines {
    for Dash { joints, stretch, .. } in outline.dashes {
      if stretch.visibility == :hidden { continue }
      (start, end) =
        (outline.joints[joints.0].position(scene), outline.joints[joints.1].position(scene))
      points = [stretch.from, stretch.to].map(place => start.mix(end, fraction_at(place)))
      contours.push(Contour { owner: outline.mesh, points })
    }
  }

  Contours(contours)
}

// The scene is of `meshes` and `view`.
pub fn CutOutline.lines(self, scene: Scene, meshes: [Mesh], view: View) -> List<Polyline> {
  claim every line in result { line.sources.is_empty() }

  // A joint is placed as a trimmed edge's end is, so the two meet exactly on the page.
  vertices = meshes[@mesh].vertices
  places = @joints.map(corner => {
    (from, to) =
      (vertices[scene.points[corner.from].vertex], vertices[scene.points[corner.to].vertex])
    point_between((view.project(from), view.project(to)), corner.place)
  })

  chains(@dashes.map(dash => dash.piece())).map(chain => @polyline_of(chain, places))
}

fn Dash.piece(self) -> Piece {
  (count, visibility) = (Visibility.all.size, Int(@stretch.visibility))
  Piece {
    start: if @stretch.from == 0 { @joints.0 * count + visibility } else { none },
    end: if @stretch.to == whole { @joints.1 * count + visibility } else { none },
  }
}

// `places` says where each joint is on the page.
fn CutOutline.polyline_of(self, chain: [Step], places: [Vec2<F64>]) -> Polyline {
  claim result.sources.is_empty() and result.points.size == result.triangles.size + 1

  var points = List<Vec2<F64>>()
  for at, step in chain {
    invariant points.size == if at == 0 { 0 } else { at + 1 }

    Dash { joints, stretch, .. } = @dashes[step.piece]
    ends = (places[joints.0], places[joints.1])
    (from, to) = stretch.ends(step.is_reversed)
    if points.is_empty() { points.push(point_between(ends, from)) }
    points.push(point_between(ends, to))
  }

  Polyline {
    visibility: @dashes[chain[0].piece].stretch.visibility,
    kind: :cut_outline,
    points,
    sources: [],
    mesh: @mesh,
    triangles: chain.map(step => @dashes[step.piece].triangle),
  }
}
