import vectors { vec3 }

// The edge runs along x. Each face leaves it at an angle in degrees, from y toward the viewer.
fn kind(angles: [F64], crease_degrees: F64 = 30.0) -> Kind? {
  wings = angles.map(degrees => {
    angle = degrees.to_radians()
    lean = if angle.cos().abs() <= 1e-12 { 0 } else if angle.cos() > 0.0 { 1 } else { -1 }
    plane = Plane { normal: vec3(0.0, -angle.sin(), angle.cos()), wobble: 1e-12 }
    Wing { own: plane, guide: plane, lean, is_edge_on: lean == 0 }
  })

  classify(wings, crease_degrees.to_radians())
}

test "an edge with a face on only one side is a border" {
  expect kind([10.0]) == :border
  expect kind([10.0, 10.0]) == :border
}

test "flat faces have no line between them, even edge on or at a crease angle of 0" {
  angle = F64(each(0..24) * 15)
  expect kind([angle, angle + 180.0], 0.0) is none
  expect kind([angle, angle, angle + 180.0, angle + 180.0], 0.0) is none
}

test "faces in one plane have no line between them, whatever leans they inherited" {
  plane = Plane { normal: vec3(0.0, 1.0, 0.0), wobble: 0.01 }
  wings = [plane, plane.flipped()].map(own => Wing {
    own,
    guide: own,
    lean: each(-1, 0, 1),
    is_edge_on: true,
  })

  expect classify(wings, 0.0) is none
}

test "a bend of the crease angle or more is a crease, whether it's a ridge or a valley" {
  way = each(1.0, -1.0)
  expect kind([0.0, 180.0 + way * 29.999]) is none
  expect kind([0.0, 180.0 + way * 30.0]) == :crease
  expect kind([0.0, 180.0 + way * 80.0]) == :crease
  expect kind([0.0, 180.0 + way * 1e-6], 0.0) == :crease
}

test "a surface that turns away has a silhouette, however gently it bends" {
  expect kind([89.0, 271.0], 180.0) == :silhouette
  expect kind([91.0, 269.0], 180.0) == :silhouette
  expect kind([10.0, 10.001], 180.0) == :silhouette
  expect kind([89.0, 270.0], 180.0) == :silhouette
  expect kind([89.0, 269.5], 180.0) is none
}

test "an edge where three faces part is always drawn" {
  expect kind([0.0, 180.0, 70.0], 180.0) == :crease
  expect kind([0.0, 20.0, 70.0], 180.0) == :silhouette
}
