// Why rounding can't make `classify` see a bend between faces that are in one plane.

part of kinds

proof fn product_is_near(a: F64, b: F64, x: F64, y: F64) {
  require x.abs() <= 1.01, y.abs() <= 1.01, (a - x).abs() <= 1e-13, (b - y).abs() <= 1e-13
  claim (a * b - x * y).abs() <= 2.2e-13
}

proof fn square_is_near(a: F64, b: F64, x: F64, is_opposite: Bool) {
  require x.abs() <= 1.01, (a - x).abs() <= 1e-13
  require (b - if is_opposite { -x } else { x }).abs() <= 1e-13
  claim if is_opposite { -1.1 <= a * b <= 0.01 } else { -0.01 <= a * b <= 1.1 }
  claim if x.abs() >= 0.5 { (a * b).abs() >= 0.2 }
}

// One part of the cross product of (a, b) and (c, d), which are near (x, y) and (u, v).
proof fn cross_is_small(a: F64, b: F64, c: F64, d: F64, x: F64, y: F64, is_opposite: Bool) {
  require x.abs() <= 1.01, y.abs() <= 1.01, (a - x).abs() <= 1e-13, (b - y).abs() <= 1e-13
  require if is_opposite {
    (c - -x).abs() <= 1e-13 and (d - -y).abs() <= 1e-13
  } else {
    (c - x).abs() <= 1e-13 and (d - y).abs() <= 1e-13
  }

  claim (a * d - b * c).abs() <= 4.6e-13

  if is_opposite { product_is_near(a, d, x, -y) } else { product_is_near(a, d, x, y) }
}

proof fn sine_is_small(a: Wing, b: Wing, n: Vec3<F64>, is_opposite: Bool) {
  require is_about_unit(n), lies_along(a, n), lies_along(b, if is_opposite { -n } else { n })
  claim a.own.sine_to(b.own) <= 1e-12

  (p, q) = (a.own.normal, b.own.normal)
  cross_is_small(p.y, p.z, q.y, q.z, n.y, n.z, is_opposite)
  cross_is_small(p.z, p.x, q.z, q.x, n.z, n.x, is_opposite)
  cross_is_small(p.x, p.y, q.x, q.y, n.x, n.y, is_opposite)
}

proof fn same_side(a: Wing, b: Wing, n: Vec3<F64>) {
  require is_about_unit(n), lies_along(a, n), lies_along(b, n)
  claim coincide(a, b)

  sine_is_small(a, b, n, false)
  (p, q) = (a.own.normal, b.own.normal)
  square_is_near(p.x, q.x, n.x, false)
  square_is_near(p.y, q.y, n.y, false)
  square_is_near(p.z, q.z, n.z, false)
}

proof fn opposite_sides(a: Wing, b: Wing, n: Vec3<F64>) {
  require is_about_unit(n), lies_along(a, n), lies_along(b, -n)
  claim lie_flat(a, b) and not coincide(a, b) and a.own.is_parallel(b.own)

  sine_is_small(a, b, n, true)
  (p, q) = (a.own.normal, b.own.normal)
  square_is_near(p.x, q.x, n.x, true)
  square_is_near(p.y, q.y, n.y, true)
  square_is_near(p.z, q.z, n.z, true)
}

proof fn flat_wings_pair_off(wings: [Wing]) {
  require are_flat(wings)
  claim coincide(wings[0], wings[0]) and any wing in wings { not coincide(wings[0], wing) }
  claim every second in wings {
    if not coincide(wings[0], second) {
      lie_flat(wings[0], second)
        and wings[0].own.is_parallel(second.own)
        and every wing in wings { coincide(wings[0], wing) or coincide(second, wing) }
    }
  }

  n = wings[0].own.normal
  prove every wing in wings {
    if lies_along(wing, n) { coincide(wings[0], wing) }
  } by {
    same_side(wings[0], wing, n)
  }

  prove every wing in wings {
    if lies_along(wing, -n) {
      lie_flat(wings[0], wing)
        and not coincide(wings[0], wing)
        and wings[0].own.is_parallel(wing.own)
    }
  } by {
    opposite_sides(wings[0], wing, n)
  }

  prove every second in wings {
    every wing in wings {
      if lies_along(second, -n) and lies_along(wing, -n) { coincide(second, wing) }
    }
  } by {
    same_side(second, wing, -n)
  }
}
