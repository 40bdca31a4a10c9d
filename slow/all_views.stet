// Draws large scenes from all round, and checks that no view is slow. It takes a minute or two:
// `stet build slow/all_views.stet -o tmp/all_views && tmp/all_views`.

import hiddenline { View }
import math { tau }
import vectors { Vec3, vec3 }
import ../bench/shapes { askew, rods, sheet, washers }
import ../bench/timing { are_quick }

const down = vec3(0.0, 0.0, -1.0)
const along_y = vec3(0.0, 1.0, 0.0)

// Returns level unit vectors that are evenly spaced.
fn bearings(count: Int) -> List<Vec3<F64>> {
  List.filled_by(count, step => {
    angle = tau * F64(step) / F64(count)
    vec3(angle.cos(), angle.sin(), 0.0)
  })
}

fn main() -> u8 {
  turned = bearings(11).map(up => View(down, up))
  slanting = bearings(7).map(bearing => View(down + bearing))

  // These are off the axis by each power of ten, down to the narrow range that README.md names as
  // slow.
  tilted = List.filled_by(11, power => View(down + bearings(11)[power] * 0.1.powi(power), along_y))

  // README.md names the views of the sheet from behind its bent part as slow too.
  edge_on = bearings(12).filter(bearing => bearing.x > -0.8).map(bearing => View(askew(bearing)))
  from_behind =
    bearings(12).filter(bearing => bearing.x <= -0.8).map(bearing => View(askew(bearing)))
  askance = View(askew(vec3(-1.0, 1.0, -1.0)))

  results = [
    are_quick(rods(4000), View(down, along_y), turned + slanting, 6),
    are_quick(washers(1000), View(down, along_y), tilted, 25),
    are_quick([sheet(700)], askance, edge_on, 6, 0.000001),
    are_quick([sheet(700)], askance, from_behind, 20, 0.000001),
  ]

  if results.has(false) { 1 } else { 0 }
}
