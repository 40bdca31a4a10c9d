import vectors { vec3 }
import ./stretches { fraction_at }

// The edge runs along x from 0 to 8. Returns the x at each end of the triangle's shadow.
fn covered(triangle: [(F64, F64, F64); 3]) -> (F64, F64)? {
  [a, b, c] = triangle.map(((x, y, z)) => vec3(x, y, z)) else panic("there are three corners")
  sight = Sight(vec3(0.0, 0.0, 0.0), vec3(8.0, 0.0, 0.0), 1e-12, 1e-12)
  shadow = try sight.shadow([a, b, c], try (b - a).cross(c - a).normalize())
  (8.0 * fraction_at(shadow.from), 8.0 * fraction_at(shadow.to))
}

test "a nearer triangle covers the part of the edge that's inside it" {
  expect covered([(1.0, -1.0, 1.0), (5.0, -1.0, 1.0), (3.0, 1.0, 1.0)]) == (2.0, 4.0)
  expect covered([(3.0, 1.0, 1.0), (5.0, -1.0, 1.0), (1.0, -1.0, 1.0)]) == (2.0, 4.0)
  expect covered([(-9.0, -1.0, 1.0), (30.0, -1.0, 1.0), (0.0, 9.0, 1.0)]) == (0.0, 8.0)
}

test "a triangle that's farther, to one side or past the end covers nothing" {
  expect covered([(1.0, -1.0, -1.0), (5.0, -1.0, -1.0), (3.0, 1.0, -1.0)]) is none
  expect covered([(1.0, 1.0, 1.0), (5.0, 1.0, 1.0), (3.0, 0.0, 1.0)]) is none
  expect covered([(8.0, -1.0, 1.0), (8.0, 1.0, 1.0), (9.0, 0.0, 1.0)]) is none
}

test "a triangle's side covers what's right behind it, despite rounding" {
  off = each(0.0, 1e-15, -1e-15)
  expect covered([(2.0, off, 1.0), (6.0, -off, 1.0), (3.0, each(1.0, -1.0), 1.0)]) == (2.0, 6.0)
}

test "a triangle that the edge lies on doesn't cover it, however steep it is" {
  slope = each(0.0, 1.0, 1e6)
  expect covered([(1.0, -1.0, -slope), (5.0, -1.0, -slope), (3.0, 1.0 - 1e-13, slope)]) is none
}

test "an edge is hidden all the way from a corner that it goes behind" {
  expect covered([(0.0, 0.0, 0.0), (4.0, -1.0, 1.0), (4.0, 1.0, 1.0)]) == (0.0, 4.0)
}

test "an edge that pierces a triangle is hidden on the far side" {
  expect covered([(0.0, 0.0, -1.0), (4.0, -1.0, 1.0), (4.0, 1.0, 1.0)]) == (2.0, 4.0)
  expect covered([(0.0, 0.0, 1.0), (4.0, -1.0, -1.0), (4.0, 1.0, -1.0)]) == (0.0, 2.0)
}
