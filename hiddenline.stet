// Turns opaque triangle meshes into line art for a parallel view. `draw` finds the creases, open
// borders, silhouettes and lines where patches meet, and splits each into visible and hidden
// stretches. `draw_section` cuts the meshes open first.

pub module

import ./src/cutting/blade { Blade }
import ./src/cutting/cut { Cut }
import ./src/cutting/cut_outline { cut_outlines }
import ./src/cutting/hatching { Hatch, hatch_lines, rule_hatches }
import ./src/drawing { covers_kept_once, covers_once, lines_of, other_lines_keep_cover }
import ./src/hiding/layouts { occluders_for }
import ./src/hiding/stretches
import ./src/mesh { check_patches }
import ./src/picking/edges { Picked, pick_edges, with_others }
import ./src/picking/kinds
import ./src/picking/patches { run_between_patches }
import ./src/polylines
import ./src/repair/fine_lines { with_fine_lines }
import ./src/repair/outlines { mend_outlines }
import ./src/scene { Scene }
import ./src/section as sections
import ./src/view as views

pub type Mesh = mesh.Mesh
pub type View = views.View
pub type Section = sections.Section

pub type Polyline = polylines.Polyline
pub type Source = polylines.Source
pub type Kind = kinds.Kind
pub type Visibility = stretches.Visibility

pub type BadIndex = mesh.BadIndex
pub type BadVertex = mesh.BadVertex
pub type BadPatches = mesh.BadPatches
pub type ViewError = views.ViewError
pub type SectionError = sections.SectionError
pub type SettingError = bad_crease_angle | bad_tolerance

pub SettingError is Shown {
  fn text(self) -> Text {
    match self {
      :bad_crease_angle => "the crease angle must be from 0 to 180 degrees"
      :bad_tolerance => "the tolerance must be finite and not negative"
    }
  }
}

// Returns the line drawing of some meshes, which may touch but shouldn't intersect.
//
// An edge is a crease if the surface bends there by `crease_degrees` or more, where flat is 0. Any
// gentler bend between two of a mesh's patches is a patch line.
//
// Things that are within `tolerance` of each other, in the model's units, count as touching, and
// two faces count as flat if they fit between planes that far apart. The rounding of F64s is always
// allowed for, so only give one for coarser data, such as a millionth of the largest coordinate for
// F32s. A convex solid keeps its whole outline up to a hundredth of its thickness.
pub fn draw(meshes: [Mesh], view: View, crease_degrees: F64, tolerance: F64 = 0.0) -> List<Polyline>
    fails BadIndex | BadVertex | BadPatches | SettingError {
  // The visible and hidden stretches of each drawn edge cover it exactly once.
  claim if succeeds { covers_once(result) }

  // A patch line runs only where two patches of one mesh meet.
  claim if succeeds {
    run_between_patches(result, Scene(meshes, view, tolerance), meshes)
  }

  check_settings(crease_degrees, tolerance)
  check_patches(meshes)

  draw_scene(Scene(meshes, view, tolerance), meshes, view, crease_degrees, hatches: [])
}

// Returns the drawing of what a section leaves of some meshes, with its cut outline and hatching.
// The other arguments are as for `draw`.
pub fn draw_section(
  meshes: [Mesh],
  view: View,
  section: Section,
  crease_degrees: F64,
  tolerance: F64 = 0.0,
) -> List<Polyline> fails BadIndex | BadVertex | BadPatches | SettingError | SectionError {
  // The stretches of each drawn edge cover its kept part exactly once, and none of its removed
  // part.
  claim if succeeds {
    covers_kept_once(result, cut_scene(meshes, view, section, tolerance))
  }

  claim if succeeds {
    run_between_patches(result, cut_scene(meshes, view, section, tolerance), meshes)
  }

  check_settings(crease_degrees, tolerance)
  check_patches(meshes)
  section.check(meshes.size)

  scene = cut_scene(meshes, view, section, tolerance)
  draw_scene(scene, meshes, view, crease_degrees, rule_hatches(section, scene, view))
}

fn cut_scene(meshes: [Mesh], view: View, section: Section, tolerance: F64) -> Scene {
  claim if succeeds { result.is_from(meshes) }

  var scene = Scene(meshes, view, tolerance)
  scene.set_cut(Cut(scene, Blade(section, scene, view), meshes, view))
  scene
}

// Takes the steps of every drawing. Those for a cut do nothing if the scene has none.
fn draw_scene(
  scene: Scene,
  meshes: [Mesh],
  view: View,
  crease_degrees: F64,
  take hatches: List<Hatch>,
) -> List<Polyline> {
  proved require scene.is_from(meshes)
  claim covers_kept_once(result, scene)
  claim if scene.cut is none { covers_once(result) }
  claim run_between_patches(result, scene, meshes)

  crease_angle = crease_degrees.to_radians()
  Picked { edges, patch_edges, surfaces } = pick_edges(scene, meshes, crease_angle)
  occluders = occluders_for(edges, scene, surfaces)
  hatching = hatch_lines(hatches, occluders, view)
  _ = take hatches  // There may be a million, so they're freed now.
  outlines = cut_outlines(occluders)

  mended = mend_outlines(edges, occluders, outlines)
  repaired = with_fine_lines(mended, occluders, outlines, meshes, view, crease_angle)
  complete = with_others(repaired, patch_edges, scene)

  edge_lines = lines_of(complete, occluders, meshes, view)
  if scene.cut is none { return edge_lines }

  cut_lines = outlines.flat_map(outline => outline.lines(scene, meshes, view)) + hatching
  proof other_lines_keep_cover(edge_lines, cut_lines, scene)
  edge_lines + cut_lines
}

fn check_settings(crease_degrees: F64, tolerance: F64) fails SettingError {
  if not 0.0 <= crease_degrees <= 180.0 { fail :bad_crease_angle }
  if not tolerance.is_finite() or tolerance < 0.0 { fail :bad_tolerance }
}
