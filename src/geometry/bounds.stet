// Boxes whose sides are square to the axes.

import vectors { Vec3, vec3 }

pub data Bounds { low: Vec3<F64>, high: Vec3<F64> }

// Returns a box with nothing in it, which becomes the box around whatever is included.
pub fn Bounds.empty() -> Bounds {
  far = vec3(F64.max_value(), F64.max_value(), F64.max_value())
  Bounds { low: far, high: -far }
}

pub fn Bounds.include(edit self, point: Vec3<F64>) {
  @low = @low.min(point)
  @high = @high.max(point)
}

pub fn Bounds.center(self) -> Vec3<F64> { (@low + @high) / 2.0 }

pub fn Bounds.widest_span(self) -> F64 { (@high - @low).max_abs_component() }

// Returns the box around two points, widened by `across` in x and y, and by `deep` in z.
pub fn Bounds.near(a: Vec3<F64>, b: Vec3<F64>, across: F64, deep: F64) -> Bounds {
  margin = vec3(across, across, deep)
  Bounds { low: a.min(b) - margin, high: a.max(b) + margin }
}

pub fn Bounds.overlaps(self, other: Bounds) -> Bool {
  shared = @high.min(other.high) - @low.max(other.low)
  shared.x >= 0.0 and shared.y >= 0.0 and shared.z >= 0.0
}

// No corner of the triangle is outside the box.
pub spec fn Bounds.holds(self, corners: [Vec3<F64>; 3]) -> Bool {
  opaque
  every p in corners {
    not (p.x < @low.x
      or p.y < @low.y
      or p.z < @low.z
      or p.x > @high.x
      or p.y > @high.y
      or p.z > @high.z)
  }
}

pub fn Bounds.around(corners: [Vec3<F64>; 3]) -> Bounds {
  claim result.holds(corners)

  [a, b, c] = corners
  Bounds { low: lowest(lowest(a, b), c), high: highest(highest(a, b), c) }
}

pub fn Bounds.joined(self, other: Bounds) -> Bounds {
  claim every corners: [Vec3<F64>; 3] {
    if @holds(corners) or other.holds(corners) { result.holds(corners) }
  }

  Bounds { low: lowest(@low, other.low), high: highest(@high, other.high) }
}

// Unlike a vector's own `min` and `max`, these keep a NaN, so the claims hold for any input.
fn lowest(a: Vec3<F64>, b: Vec3<F64>) -> Vec3<F64> {
  vec3(min(a.x, b.x), min(a.y, b.y), min(a.z, b.z))
}

fn highest(a: Vec3<F64>, b: Vec3<F64>) -> Vec3<F64> {
  vec3(max(a.x, b.x), max(a.y, b.y), max(a.z, b.z))
}
