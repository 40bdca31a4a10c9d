// Boxes whose sides are square to the axes.

import vectors { Vec3, vec3 }

pub data Bounds { low: Vec3<F64>, high: Vec3<F64> }

// Returns a box with nothing in it, which becomes the box around whatever is included.
pub fn Bounds.empty() -> Bounds {
  far = vec3(F64.max_value(), F64.max_value(), F64.max_value())
  Bounds { low: far, high: -far }
}

pub fn Bounds.include(edit self, point: Vec3<F64>) {
  @low = @low.min(point)
  @high = @high.max(point)
}

pub fn Bounds.center(self) -> Vec3<F64> { (@low + @high) / 2.0 }

pub fn Bounds.include_box(edit self, other: Bounds) {
  @low = @low.min(other.low)
  @high = @high.max(other.high)
}
