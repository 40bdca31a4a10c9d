import vectors { Vec3, vec3 }
import ../view { View }

// A low pyramid on a square, whose apex is vertex 4. Its slopes meet at about 16 degrees.
const pyramid = Mesh {
  vertices: [
    vec3(-1.0, -1.0, 0.0),
    vec3(1.0, -1.0, 0.0),
    vec3(1.0, 1.0, 0.0),
    vec3(-1.0, 1.0, 0.0),
    vec3(0.0, 0.0, 0.2),
  ],
  triangles: [[0, 1, 4], [1, 2, 4], [2, 3, 4], [3, 0, 4], [0, 2, 1], [0, 3, 2]],
}

const down = vec3(0.0, 0.0, -1.0)

// Lists the drawn edges of one kind, each as the digits of its two vertices.
fn listed(mesh: Mesh, direction: Vec3<F64>, crease_degrees: F64, kind: Kind) -> Text {
  scene = Scene([mesh], View(direction), 0.0)
  edges =
    pick_edges(scene, [mesh], crease_degrees.to_radians()).edges.filter(edge => edge.kind == kind)
  names = edges.map(edge => {
    (a, b) = (scene.points[edge.from].vertex, scene.points[edge.to].vertex)
    "{min(a, b)}{max(a, b)}"
  })

  names.sorted().join(" ")
}

test "a solid has silhouettes and creases, however its triangles are wound" {
  var mesh = pyramid
  for edit corners in mesh.triangles {
    if each(false, true) { corners.swap(0, 1) }
  }

  expect listed(mesh, down, 15.0, :silhouette) == "01 03 12 23"
  expect listed(mesh, down, each(0.0, 15.0), :crease) == "04 14 24 34"
  expect listed(mesh, down, 17.0, :crease) == ""
  expect listed(mesh, down, 15.0, :border) == ""
}

test "an edge lists all of the faces that meet along it" {
  var mesh = pyramid
  mesh.vertices.push(vec3(0.0, -2.0, 0.1))
  mesh.triangles.push([1, 0, 5])
  edges = pick_edges(Scene([mesh], View(down), 0.0), [mesh], 0.0).edges
  expect (edges[0].from, edges[0].to, edges[0].face_numbers) == (0, 1, [0, 4, 6])
  expect edges.map(edge => edge.face_numbers.size).sorted() == [1, 1, 2, 2, 2, 2, 2, 2, 2, 3]
}

test "an open surface has borders" {
  var mesh = pyramid
  mesh.triangles.truncate(3)
  expect listed(mesh, down, 30.0, :border) == "01 04 12 23 34"
}

test "an edge that's seen end on isn't drawn" {
  expect listed(pyramid, vec3(0.0, 1.0, 0.0), 30.0, :silhouette) == "01 04 14 23 24 34"
}
