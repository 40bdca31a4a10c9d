// The section that a caller asks for, and what can be wrong with it.

import vectors { Vec3 }

pub const max_hatch_lines = 1_000_000

pub data Section {
  // The plane goes through `point`, and `normal` points to the side that's removed.
  point: Vec3<F64>,
  normal: Vec3<F64>,

  // How far apart the hatch lines are on the page.
  spacing: F64,

  // Hatch angles by mesh number, in degrees counterclockwise from the page's x axis. Any other mesh
  // gets 45 if its number is even, and 135 if it's odd.
  angles: Map<Int, F64> = Map(),

  // The numbers of the meshes that aren't cut.
  left_whole: List<Int> = [],
}

pub type SectionError =
  | bad_point
  | bad_normal
  | zero_normal
  | bad_spacing
  | spacing_too_fine
  // Each of these holds a mesh's number.
  | bad_angle(Int)
  | no_mesh_to_hatch(Int)
  | no_mesh_to_leave_whole(Int)

pub SectionError is Shown {
  fn text(self) -> Text {
    match self {
      :bad_point => "the plane's point must be finite"
      :bad_normal => "the plane's normal must be finite"
      :zero_normal => "the plane's normal must not be zero"
      :bad_spacing => "the hatch spacing must be finite and positive"
      :spacing_too_fine => "the hatch spacing is so fine that it gives over a million lines"
      :bad_angle(mesh) => "the hatch angle of mesh {mesh} must be finite"
      :no_mesh_to_hatch(mesh) => "mesh {mesh} has a hatch angle, but doesn't exist"
      :no_mesh_to_leave_whole(mesh) => "mesh {mesh} is to be left whole, but doesn't exist"
    }
  }
}

pub fn Section.check(self, mesh_count: Int) fails SectionError {
  claim succeeds
    == (@point.is_finite()
      and @normal.is_finite()
      and @normal != Vec3<F64>.zero()
      and 0.0 < @spacing < F64.infinity()
      and (every mesh, degrees in @angles { 0 <= mesh < mesh_count and degrees.is_finite() })
      and every mesh in @left_whole { 0 <= mesh < mesh_count })

  if not @point.is_finite() { fail :bad_point }
  if not @normal.is_finite() { fail :bad_normal }
  if @normal == Vec3<F64>.zero() { fail :zero_normal }
  if not @spacing.is_finite() or @spacing <= 0.0 { fail :bad_spacing }
  for mesh, degrees in @angles {
    if not 0 <= mesh < mesh_count { fail :no_mesh_to_hatch(mesh) }
    if not degrees.is_finite() { fail :bad_angle(mesh) }
  }

  for mesh in @left_whole {
    if not 0 <= mesh < mesh_count { fail :no_mesh_to_leave_whole(mesh) }
  }
}

pub fn Section.angle_of(self, mesh: Int) -> F64 {
  @angles.get(mesh) else if mesh % 2 == 0 { 45.0 } else { 135.0 }
}
