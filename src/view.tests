const point = vec3(1.0, 2.0, 3.0)

test "z is up, unless the view is along z" {
  expect View(vec3(0.0, 1.0, 0.0)).turn(point) == vec3(1.0, 3.0, -2.0)
  expect View(vec3(-1.0, 0.0, 0.0)).turn(point) == vec3(2.0, 3.0, 1.0)
  expect View(vec3(0.0, 0.0, -1.0)).turn(point) == vec3(1.0, 2.0, 3.0)
  expect View(vec3(0.0, 0.0, 1.0)).turn(point) == vec3(-1.0, 2.0, -3.0)
}

test "the caller can choose which way is up" {
  expect View(vec3(0.0, 0.0, -1.0), vec3(5.0, 0.0, 7.0)).project(point) == vec2(-2.0, 1.0)
}

test "the length of the direction doesn't matter" {
  expect View(vec3(0.0, each(5e-324, 1e-200, 1e308), 0.0)).project(point) == vec2(1.0, 3.0)
}

test "a direction or an up that points nowhere is refused" {
  nowhere = vec3(each(0.0, F64.nan(), F64.infinity()), 0.0, 0.0)
  expect View(nowhere) fails :bad_direction
  expect View(point, nowhere) fails :bad_up
  expect View(point, point * each(0.1, -3.0)) fails :bad_up
}

test "a view neither stretches nor mirrors the model" (x: i8, y: i8, z: i8) {
  direction = vec3(F64(x), F64(y), F64(z) + 0.5)
  view = View(direction, direction + vec3(each(1.0, 1e-6), 0.0, 0.0))
  expect view.turn(point).length().is_near(point.length(), 1e-14)
  expect (view.right.cross(view.up) - view.toward_viewer).length() < 1e-14
  expect (view.turn(direction) - vec3(0.0, 0.0, -direction.length())).length() < 1e-12
}
