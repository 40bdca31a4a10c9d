import vectors { vec3 }

type Near = Int where 12 <= it <= 20  // A cell's wall is at 16.

test "a point gets an earlier number exactly if a kept point is near" (places: List<[Near; 3]>) {
  var welder = Welder(1.0), kept = List<Vec3<F64>>()
  for [x, y, z] in places {
    point = vec3(F64(x), F64(y), -F64(z))
    number = welder.number(point)
    if kept.any(other => (other - point).length() <= 1.0) {
      expect (kept[number] - point).length() <= 1.0
    } else {
      expect number == kept.size
      kept.push(point)
    }
  }
}

test "a point gets the same number, whatever has been added since" (places: List<[Near; 3]>) {
  var welder = Welder(1.0)
  points = places.map(([x, y, z]) => vec3(F64(x), F64(y), F64(z)) / 4.0 + 12.0)
  numbers = points.map(point => welder.number(point))
  expect points.map(point => welder.number(point)) == numbers
}

test "points are joined across the corner of a cell" {
  var welder = Welder(1.0)
  expect welder.number(vec3(15.8, 15.8, 15.8)) == 0
  expect welder.number(vec3(0.0, 0.0, 0.0)) == 1
  expect welder.number(vec3(16.2, 16.2, 16.2)) == 0
  expect welder.number(vec3(-0.0, 0.0, 0.0)) == 1
}
