// Draws large scenes from the views that are hardest for them, and checks that none is slow.

import hiddenline { View, draw }
import vectors { vec3 }
import ../bench/shapes { askew, rods, sheet, washers }
import ../bench/timing { are_quick }

const down = vec3(0.0, 0.0, -1.0)
const along_y = vec3(0.0, 1.0, 0.0)
const slant = vec3(-1.0, 1.0, -1.0)

fn rods_are_quick() -> Bool {
  are_quick(rods(4000), View(down, along_y), [View(down, vec3(1.0, 1.0, 0.0)), View(slant)], 6)
}

fn rods_only_turn() -> Bool {
  [upright, turned] = [along_y, vec3(1.0, 1.0, 0.0)].map(up => {
    draw(rods(4000), View(down, up), 30.0).map(line => (line.visibility, line.kind, line.sources))
  }) else panic("there are two drawings")

  if upright.size == 12_000 and turned == upright { return true }
  Log.line("the rods have {upright.size} lines, and {turned.size} others when they're turned")
  false
}

fn washers_are_quick() -> Bool {
  views = [0.001, 0.00000004].map(tilt => View(vec3(tilt, 0.0, -1.0), along_y))
  are_quick(washers(1000), View(down, along_y), views, 25)
}

fn sheet_is_quick() -> Bool {
  are_quick([sheet(700)], View(askew(slant)), [View(askew(vec3(1.0, 0.0, 0.0)))], 6, 0.000001)
}

fn main() -> u8 {
  results = [rods_are_quick(), rods_only_turn(), washers_are_quick(), sheet_is_quick()]
  if results.has(false) { 1 } else { 0 }
}
