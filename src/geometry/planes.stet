// The way that something flat is tilted, as far as that's known.

import vectors { Vec3 }

// A tilt of less than this, in radians, is put down to the rounding of F64s.
pub const least_tilt = 1e-9

// `normal` is a unit normal, or the part of one that's across an edge. `wobble` is how far off it
// may be, in radians.
pub data Plane { normal: Vec3<F64>, wobble: F64 }

pub fn Plane.flipped(self) -> Plane { Plane { normal: -@normal, wobble: @wobble } }

// The sine of the angle between two planes.
pub fn Plane.sine_to(self, other: Plane) -> F64 { @normal.cross(other.normal).length() }

pub fn Plane.is_parallel(self, other: Plane) -> Bool { @sine_to(other) <= least_tilt }

pub fn Plane.may_be_parallel(self, other: Plane) -> Bool {
  @sine_to(other) <= @wobble + other.wobble
}

// Returns the other plane, turned to face the same way as this one, if it's the better known.
pub fn Plane.narrowed_by(self, other: Plane) -> Plane {
  if other.wobble >= @wobble { return self }
  if other.normal.dot(@normal) < 0.0 { other.flipped() } else { other }
}
