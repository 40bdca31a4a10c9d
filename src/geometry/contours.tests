import random { Rng }
import vectors { vec3 }
import ../hiding/stretches { Stretch, divide, fraction_at }

fn closed(owner: Int, points: [Vec3<F64>]) -> Contour {
  Contour { owner, points: points + [points[0]] }
}

fn square(owner: Int, low: F64, high: F64) -> Contour {
  closed(
    owner,
    [(low, low), (high, low), (high, high), (low, high)].map(((x, y)) => vec3(x, y, 0.0)),
  )
}

fn stretches_in(contours: [Contour], sight: Sight) -> List<Stretch> {
  divide(Contours(contours).parts_enclosed(sight), sight.slack())
}

// The line runs along x from 0 to 8. Returns the x at each end of each part that's enclosed.
fn enclosed(contours: [Contour], y: F64) -> List<F64> {
  stretches_in(contours, Sight(vec3(0.0, y, 0.0), vec3(8.0, y, 0.0), 1e-12, 1e-12))
    .filter(stretch => stretch.visibility == :hidden)
    .flat_map(stretch => [8.0 * fraction_at(stretch.from), 8.0 * fraction_at(stretch.to)])
}

test "a contour inside another of the same owner is a hole" {
  expect enclosed([square(0, 1.0, 7.0), square(0, 3.0, 5.0)], 4.0) == [1.0, 3.0, 5.0, 7.0]
  expect enclosed([square(0, 1.0, 7.0), square(1, 3.0, 5.0)], 4.0) == [1.0, 7.0]
  expect enclosed([square(0, -9.0, 9.0)], 4.0) == [0.0, 8.0]
  expect enclosed([], 4.0).is_empty()
}

test "a contour encloses what runs along either side of it, despite rounding" {
  expect enclosed([square(0, 1.0, 7.0)], each(1.0, 7.0) + each(0.0, 1e-14, -1e-14)) == [1.0, 7.0]
}

fn grid_point(edit rng: Rng, size: Int) -> Vec3<F64> {
  vec3(F64(rng.below(size)), F64(rng.below(size)), 0.0)
}

test "the shortcuts enclose what a look at every link does" (seed: u64) {
  var rng = random.new(seed)
  contours = List.filled_by(6, _ => {
    corner = grid_point(edit rng, 6)
    closed(0, List.filled_by(3 + rng.below(12), _ => corner + grid_point(edit rng, 7)))
  })

  start = grid_point(edit rng, 10)
  sight = Sight(start, start + grid_point(edit rng, 4) - vec3(0.5, 1.0, 0.0), 1e-12, 1e-12)
  chords = contours.flat_map(contour => {
    located = contour.points.map(point => sight.locate(point))
    List.filled_by(located.size - 1, i => (located[i], located[i + 1]))
  })

  spans =
    (parts_inside(chords) + parts_along(chords)).filter_map(it => Span.between(it.from, it.to))
  expect stretches_in(contours, sight) == divide(spans, sight.slack())
}
