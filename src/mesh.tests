import vectors { vec3 }

const corner = [vec3(0.0, 0.0, 5.0), vec3(1.0, 0.0, 5.0), vec3(0.0, 2.0, 5.0)]
const good = Mesh { vertices: corner, triangles: [[0, 1, 2]] }

test "a triangle that names a missing vertex is refused" {
  index = each(-1, 3, Int.max_value())
  bad = Mesh { vertices: corner, triangles: [[0, 1, 2], [0, index, 2]] }
  expect checked_bounds([good, bad]) fails BadIndex { mesh: 1, triangle: 1, .. }
}

test "a vertex that can't be projected is refused, unless no triangle uses it" {
  var mesh = good
  mesh.vertices.push(vec3(0.0, each(F64.nan(), -F64.infinity(), F64.max_value()), 0.0))
  expect checked_bounds([mesh]) == Bounds { low: vec3(0.0, 0.0, 5.0), high: vec3(1.0, 2.0, 5.0) }

  mesh.triangles.push([0, 1, 3])
  expect checked_bounds([mesh]) fails BadVertex { mesh: 0, vertex: 3 }
}
