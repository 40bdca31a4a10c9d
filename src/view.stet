// Where the viewer stands, and how the model is laid onto the page.

import vectors { Vec2, Vec3, vec2, vec3 }

// A parallel view. Its three axes have length 1, and are at right angles to each other.
pub type View { right: Vec3<F64>, up: Vec3<F64>, toward_viewer: Vec3<F64> }

pub type ViewError = bad_direction | bad_up

pub ViewError is Shown {
  fn text(self) -> Text {
    match self {
      :bad_direction => "the viewing direction must be finite and not zero"
      :bad_up => "up must be finite, not zero and not along the viewing direction"
    }
  }
}

// Below this sine of the angle between two directions, rounding would decide which way is up.
const parallel_sine = 1e-12

// Returns the view of someone who looks along `direction`, with `up` pointing up the page. Neither
// one's length matters. Without an `up`, the z axis is up, or y in a view along z.
pub fn View.new(direction: Vec3<F64>, up: Vec3<F64>? = none) -> View fails ViewError {
  forward = unit(direction) else fail ViewError.bad_direction
  side = match up {
    some(chosen) => rightward(forward, chosen) else fail ViewError.bad_up
    none => rightward(forward, vec3(0.0, 0.0, 1.0)) else forward.cross(vec3(0.0, 1.0, 0.0))
  }

  // Rounding tilts `side` when up is close to the direction, so the axes are squared up again.
  page_up = unit(side.cross(forward)) else panic("side is across the direction")
  View { right: forward.cross(page_up), up: page_up, toward_viewer: -forward }
}

fn rightward(forward: Vec3<F64>, up: Vec3<F64>) -> Vec3<F64>? {
  side = forward.cross(try unit(up))
  if side.length() < parallel_sine { none } else { side }
}

fn unit(direction: Vec3<F64>) -> Vec3<F64>? {
  largest = direction.max_abs_component()
  if not direction.is_finite() or largest == 0.0 { return none }

  // Dividing first keeps the squares in the length from overflowing or vanishing.
  scaled = direction / largest
  scaled / scaled.length()
}

// Returns where a point of the model lands on the page, in the model's units. There x runs to the
// right and y up, and the model's origin is at (0, 0).
pub fn View.project(self, point: Vec3<F64>) -> Vec2<F64> { vec2(point.dot(@right), point.dot(@up)) }

// Returns a point's place on the page as x and y, with a z that's larger for a nearer point.
internal fn View.turn(self, point: Vec3<F64>) -> Vec3<F64> {
  Vec3.of(@project(point), point.dot(@toward_viewer))
}
