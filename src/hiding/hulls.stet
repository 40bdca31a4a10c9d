// Convex shapes on the page, which fit closely round triangles that lie alike.

import arrays
import vectors { Vec2, Vec3 }
import ./sight { Sight }
import ./stretches { Span }

// The points whose distance along the unit vector `across` is from `low` to `high`.
data Band { across: Vec2<F64>, low: F64, high: F64 }

fn Band.empty(across: Vec2<F64>) -> Band {
  Band { across, low: F64.infinity(), high: -F64.infinity() }
}

spec fn Band.holds(self, corners: [Vec3<F64>; 3]) -> Bool {
  every corner in corners {
    not (@across.dot(corner.xy()) < @low or @across.dot(corner.xy()) > @high)
  }
}

fn Band.including(self, corners: [Vec3<F64>; 3]) -> Band {
  claim result.holds(corners)
  claim every other: [Vec3<F64>; 3] {
    if @holds(other) { result.holds(other) }
  }

  [a, b, c] = corners
  (i, j, k) = (@across.dot(a.xy()), @across.dot(b.xy()), @across.dot(c.xy()))
  Band { ..self, low: min(min(@low, i), min(j, k)), high: max(max(@high, i), max(j, k)) }
}

// What's inside all of its bands.
pub type Hull { bands: [Band; 4] }

// Returns an empty hull, whose sides will run the way that a triangle's do. The fourth band closes
// the ends of one that's only a line on the page.
pub fn Hull.shaped_like(corners: [Vec3<F64>; 3]) -> Hull {
  [a, b, c] = sides_of(corners)
  normals = [a.perpendicular(), b.perpendicular(), c.perpendicular(), longest_side(corners)]
  Hull { bands: arrays.map(normals, normal => Band.empty(normal.normalize_or_zero())) }
}

// Returns a triangle's sides as they lie on the page.
pub fn sides_of(corners: [Vec3<F64>; 3]) -> [Vec2<F64>; 3] {
  [a, b, c] = corners
  [(b - a).xy(), (c - b).xy(), (a - c).xy()]
}

pub fn longest_side(corners: [Vec3<F64>; 3]) -> Vec2<F64> {
  sides_of(corners).max_by(side => side.length_squared()) else panic("there are three")
}

// No corner of the triangle is outside the hull.
pub spec fn Hull.holds(self, corners: [Vec3<F64>; 3]) -> Bool {
  opaque
  every band in @bands { band.holds(corners) }
}

pub fn Hull.include(edit self, corners: [Vec3<F64>; 3]) {
  claim @holds(corners)
  claim every other: [Vec3<F64>; 3] {
    if (old self).holds(other) { @holds(other) }
  }

  [a, b, c, d] = @bands
  @bands = [a.including(corners), b.including(corners), c.including(corners), d.including(corners)]
}

// Says whether the hull is no more than half as wide again as a triangle, across each of its bands.
pub fn Hull.fits_closely(self, corners: [Vec3<F64>; 3]) -> Bool {
  @bands.all(band => {
    own = Band.empty(band.across).including(corners)
    band.high - band.low <= 1.5 * (own.high - own.low)
  })
}

// Returns false only if nothing in the hull can cover any of this part of an edge.
pub inline fn Hull.may_cover(self, sight: Sight, part: Span) -> Bool {
  (start, end, margin) = (sight.on_page(part.from), sight.on_page(part.to), sight.margin_on_page())
  var enters = 0.0, leaves = 1.0
  for band in @bands {
    (at_start, at_end) = (band.across.dot(start), band.across.dot(end))
    (first, last) = if at_start < at_end { (at_start, at_end) } else { (at_end, at_start) }
    (low, high) = (band.low - margin, band.high + margin)
    if last < low or first > high { return false }
    if low <= first and last <= high { continue }

    // An edge can miss a corner of the hull, and still reach into each band.
    rate = 1.0 / (at_end - at_start)
    (a, b) = ((low - at_start) * rate, (high - at_start) * rate)
    (near, far) = if a < b { (a, b) } else { (b, a) }
    if near > enters { enters = near }
    if far < leaves { leaves = far }
  }

  enters <= leaves
}
