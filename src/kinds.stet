// Decides whether an edge is drawn, and as what, from the faces that meet along it.

import ./planes { Plane }

// An edge that's both a silhouette and a crease is a silhouette.
pub type Kind = border | silhouette | crease

// A face as it leaves an edge.
pub data Wing {
  // Its normal is the edge's direction crossed with the way that the face leaves, whatever the
  // face's winding.
  own: Plane,

  // The same for a wider face that a thin one is flat with, or else for the face itself.
  guide: Plane,

  // 1 if the face lies to the left of the edge on the page, and -1 if to the right. A face that's
  // seen edge on has the lean that it inherited, or else 0.
  lean: Int,
  is_edge_on: Bool,
}

// Returns none for an edge that isn't drawn. `crease_angle` is in radians.
pub fn classify(wings: [Wing], crease_angle: F64) -> Kind? {
  require not wings.is_empty()

  // Faces that lie on top of each other, as in a two-sided sheet, count as one.
  first = wings[0]
  second = wings.first_where(wing => not coincide(first, wing)) else return :border
  is_junction = wings.any(wing => not coincide(first, wing) and not coincide(second, wing))

  // A curve can be so gentle that its faces lie flat, and still turn away.
  if not is_junction and lie_flat(first, second) {
    is_curved = not first.own.is_parallel(second.own)
    return if is_curved and first.lean * second.lean > 0 { :silhouette } else { none }
  }

  if turn_away(wings) { return :silhouette }
  if is_junction or bend_by(first, second, crease_angle) { :crease } else { none }
}

fn coincide(a: Wing, b: Wing) -> Bool { a.own.normal.dot(b.own.normal) > 0.0 and share_plane(a, b) }

pub fn lie_flat(a: Wing, b: Wing) -> Bool {
  a.own.normal.dot(b.own.normal) <= 0.0 and share_plane(a, b)
}

// Thin faces are held to their guides' wobble. A bend has to show both between the faces and
// between their guides, since rounding can tilt a thin face, and a curve can lead away from its
// guide.
fn share_plane(a: Wing, b: Wing) -> Bool {
  a.own.may_be_parallel(b.own)
    and (a.own.sine_to(b.own) <= a.guide.wobble + b.guide.wobble
      or a.guide.may_be_parallel(b.guide))
}

// Says whether the surface bends by at least `angle`.
fn bend_by(a: Wing, b: Wing, angle: F64) -> Bool {
  most_bend(a.own, b.own) >= angle and most_bend(a.guide, b.guide) >= angle
}

// The wobble settles a tie, so that a shape's equal bends are all drawn.
fn most_bend(a: Plane, b: Plane) -> F64 {
  a.sine_to(b).atan2(-a.normal.dot(b.normal)) + a.wobble + b.wobble
}

// The surface turns away at an edge unless it carries on to both sides of it on the page. A face
// that's seen edge on is on neither side.
fn turn_away(wings: [Wing]) -> Bool {
  has_left = wings.any(wing => wing.lean > 0 and not wing.is_edge_on)
  has_right = wings.any(wing => wing.lean < 0 and not wing.is_edge_on)
  not (has_left and has_right)
}
