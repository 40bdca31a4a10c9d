import vectors { vec3 }
import ../mesh { Mesh }

// Cuts an upright triangle, whose points are at z = 0, 2 and 4, with a tolerance of 0.1.
fn blade_at(z: F64, normal_length: F64 = 1.0, left_whole: List<Int> = []) -> Blade {
  vertices = [vec3(0.0, 0.0, 0.0), vec3(3.0, 0.0, 2.0), vec3(0.0, 0.0, 4.0)]
  view = View(vec3(0.0, 1.0, 0.0))
  scene = Scene([Mesh { vertices, triangles: [[0, 1, 2]] }], view, 0.1)
  normal = vec3(0.0, 0.0, normal_length)
  Blade(Section { point: vec3(0.0, 0.0, z), normal, spacing: 1.0, left_whole }, scene, view)
}

fn Blade.corners(self) -> List<(Int, Int)> { @trim([0, 1, 2]).map(it => (it.from, it.to)) }

test "an edge is kept up to the plane, however long the normal is" {
  blade = blade_at(1.0, each(1.0, 5e-324, 1e308))
  expect blade.kept_span(0, 2) == Span { from: 0, to: whole / 4 }
  expect blade.kept_span(1, 0) == Span { from: whole / 2, to: whole }
  expect blade.kept_span(1, 2) is none
}

test "a vertex within the tolerance is on the plane" {
  expect blade_at(1.89).corners() == [(0, 0), (0, 1), (0, 2)]
  expect blade_at(each(1.91, 2.0, 2.09)).corners() == [(0, 0), (1, 1), (0, 2)]
  expect blade_at(2.11).corners() == [(0, 0), (1, 1), (1, 2), (0, 2)]
}

test "a distant plane keeps all or nothing, except of a mesh that's left whole" {
  expect blade_at(F64.max_value()).corners().size == 3
  expect blade_at(-F64.max_value()).corners().is_empty()
  expect blade_at(-F64.max_value(), left_whole: [0]).corners().size == 3
}
