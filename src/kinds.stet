// Decides whether an edge is drawn, and as what, from the faces that meet along it.

import vectors { Vec3 }

// An edge that's both a silhouette and a crease is a silhouette.
pub type Kind = border | silhouette | crease

// A face as it leaves an edge.
pub data Wing {
  // The edge's direction crossed with the way that the face leaves, whatever its winding.
  normal: Vec3<F64>,

  // How far off the normal may be, in radians.
  wobble: F64,

  // 1 if the face lies to the left of the edge on the page, and -1 if to the right. A face that's
  // seen edge on has the lean that it inherited, or else 0.
  lean: Int,
  is_edge_on: Bool,
}

// Returns none for an edge that isn't drawn. `crease_angle` is in radians.
pub fn classify(wings: [Wing], crease_angle: F64) -> Kind? {
  require not wings.is_empty()

  // Faces that lie on top of each other, as in a two-sided sheet, count as one.
  first = wings[0]
  second = wings.first_where(wing => not coincide(first, wing)) else return :border
  is_junction = wings.any(wing => not coincide(first, wing) and not coincide(second, wing))

  // Faces that are truly flat never lean the same way, but those of a very gentle curve can.
  if not is_junction and lie_flat(first, second) {
    return if first.lean * second.lean > 0 { :silhouette } else { none }
  }

  if turn_away(wings) { return :silhouette }
  if is_junction or bend_by(first, second, crease_angle) { :crease } else { none }
}

fn coincide(a: Wing, b: Wing) -> Bool { a.normal.dot(b.normal) > 0.0 and share_plane(a, b) }

pub fn lie_flat(a: Wing, b: Wing) -> Bool { a.normal.dot(b.normal) <= 0.0 and share_plane(a, b) }

fn share_plane(a: Wing, b: Wing) -> Bool {
  a.normal.cross(b.normal).length() <= a.wobble + b.wobble
}

// Says whether the surface bends by at least `angle`. The wobble settles a tie, so that a shape's
// equal bends are all drawn.
fn bend_by(a: Wing, b: Wing, angle: F64) -> Bool {
  bend = a.normal.cross(b.normal).length().atan2(-a.normal.dot(b.normal))
  bend + a.wobble + b.wobble >= angle
}

// The surface turns away at an edge unless it carries on to both sides of it on the page. A face
// that's seen edge on is on neither side.
fn turn_away(wings: [Wing]) -> Bool {
  has_left = wings.any(wing => wing.lean > 0 and not wing.is_edge_on)
  has_right = wings.any(wing => wing.lean < 0 and not wing.is_edge_on)
  not (has_left and has_right)
}
