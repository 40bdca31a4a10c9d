import vectors { vec3 }

const from_above = View(vec3(0.0, 0.0, -1.0)) catch _ { panic("the view is valid") }

// Two triangles with vertices of their own, and a crack of the given width between them.
fn cracked_square(crack: F64, size: F64 = 1.0) -> Mesh {
  places = [(0.0, 0.0), (1.0, 0.0), (1.0, 1.0), (0.0, crack), (1.0, 1.0 + crack), (0.0, 1.0)]
  Mesh {
    vertices: places.map(((x, y)) => vec3(x, y, 0.0) * size),
    triangles: [[0, 1, 2], [3, 4, 5]],
  }
}

test "vertices that differ only by rounding are joined, at any scale" {
  scene = Scene([cracked_square(each(0.0, 3e-16), each(1e-300, 1.0, 1e300))], from_above, 0.0)
  expect scene.faces.map(face => face.corners) == [[0, 1, 2], [0, 2, 3]]
  expect scene.points.map(point => point.vertex) == [0, 1, 2, 5]
  expect scene.faces.all(face => face.plane.normal == vec3(0.0, 0.0, 1.0) and not face.is_sliver())
}

test "a wider crack is closed only by a tolerance in the model's units" {
  expect Scene([cracked_square(1e-6, 1000.0)], from_above, 0.0009).points.size == 6
  expect Scene([cracked_square(1e-6, 1000.0)], from_above, 0.0011).points.size == 4
}

test "one mesh is never joined to another" {
  scene = Scene([cracked_square(0.0), cracked_square(0.0)], from_above, 0.0)
  expect scene.points.map(point => point.mesh) == [0, 0, 0, 0, 1, 1, 1, 1]
}

test "a triangle without area is a sliver, or nothing if two corners are one" {
  vertices = [vec3(0.0, 0.0, 0.0), vec3(0.1, 0.2, 0.3), vec3(0.3, 0.6, 0.9)]
  mesh = Mesh { vertices, triangles: [[0, 0, 0], [0, 1, 1], [0, 1, 2]] }
  expect Scene([mesh], from_above, 0.0).faces.map(face => (face.triangle, face.is_sliver()))
    == [(2, true)]
  expect Scene([], from_above, 0.0).faces.is_empty()
}
