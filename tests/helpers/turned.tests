// Makes turned parts at random, with features of twenty tolerances or more, cut to any fineness.

import hiddenline { Mesh, View }
import math { tau }
import random { Rng }
import vectors { Vec2, vec2, vec3 }
import ../../demo/solids { lathe, moved }
import ./chance { random_turn, spread }
import ./flaws { on_grid, wind_at_random }

// `coarse` is the same part in facets that need no tolerance. Lengths are in tolerances.
pub data Turned { fine: Mesh, coarse: Mesh, view: View }

fn random_profile(edit rng: Rng) -> List<(F64, F64)> {
  (bore, step) = (spread(edit rng, 10.0, 40.0), spread(edit rng, 20.0, 40.0))
  (outer, top) = (bore + step + spread(edit rng, 20.0, 40.0), spread(edit rng, 100.0, 150.0))
  (ledge, low) = (bore + step, top - step)
  slope = (35.0 + 25.0 * rng.float()).to_radians().tan()
  ending = match rng.below(6) {
    // An open tube, and one with a flare.
    0 => return [(bore, 0.0), (bore, step)]
    1 => return [(bore, 0.0), (bore, step), (ledge, step + step / slope)]

    // A plain bore, a counterbore, a countersink, and a boss with no bore.
    2 => [(bore, top), (bore, 0.0)][..]
    3 => [(ledge, top), (ledge, low), (bore, low), (bore, 0.0)]
    4 => [(ledge, top), (bore, top - step * slope), (bore, 0.0)]
    else => [(bore, top), (bore, top + step), (0.0, top + step), (0.0, 0.0)]
  }

  [ending[ending.size - 1], (outer, 0.0), (outer, top)] + ending
}

// Cuts each side of a profile into rows, of which `count` at each end are `pitch` apart.
fn in_rows(profile: [(F64, F64)], count: Int, pitch: F64) -> List<(F64, F64)> {
  var rows: List<Vec2<F64>> = [vec2(profile[0].0, profile[0].1)]
  for (radius, z) in profile[1..] {
    (start, end) = (rows[rows.size - 1], vec2(radius, z))
    shares = List
      .filled_by(count, row => F64(row + 1) * pitch / (end - start).length())
      .filter(share => share < 0.49)
    for share in shares + shares.reversed().map(share => 1.0 - share) + [1.0] {
      rows.push(start.mix(end, share))
    }
  }

  rows.map(row => (row.x, row.y))
}

// The fine mesh has up to about `most` triangles. They may be shuffled, and rounded to a grid.
pub fn random_turned(most: Int, edit rng: Rng) -> Turned {
  profile = random_profile(edit rng)
  rows = in_rows(profile, [0, rng.below(most / 4000)][rng.below(2)], spread(edit rng, 0.3, 4.0))
  sides = spread(edit rng, 100.0, F64(max(100, most / 2 / rows.size))).to_int_clamped()
  var fine = lathe(rows, sides)
  if rng.below(2) == 0 {
    rng.shuffle(edit fine.triangles)
    wind_at_random(edit fine, edit rng)
  }

  grain = [0.0, 0.0, 0.06, 0.3][rng.below(4)]
  turn = random_turn(edit rng)
  (bearing, tilt) =
    (tau * rng.float(), [0.0, tau / 4.0, tau / 2.0 * rng.float()][min(rng.below(8), 2)])
  Turned {
    fine: moved(fine, point => on_grid(turn.rotate(point), grain)),
    coarse: moved(lathe(profile, 100), point => turn.rotate(point)),
    view: View(
      turn.rotate(vec3(tilt.sin() * bearing.cos(), tilt.sin() * bearing.sin(), tilt.cos()))
    ),
  }
}
