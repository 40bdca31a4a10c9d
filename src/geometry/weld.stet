// Finds the vertices that are in the same place, so that their triangles count as joined.

import vectors { Vec3 }

// A cell is this many tolerances wide, so that most searches look in only one.
const cell_tolerances = 32.0

// Numbers the distinct points that it's given, and keeps them in a grid of cells. Each cell is a
// chain through `earlier_in_cell`, from the last point that was added to it.
pub type Welder {
  tolerance: F64,
  points: List<Vec3<F64>> = [],
  earlier_in_cell: List<Int?> = [],
  last_in_cell: Map<(Int, Int, Int), Int> = Map(),
}

pub fn Welder.new(tolerance: F64) -> Welder { Welder { tolerance } }

pub spec fn Welder.count(self) -> Int { @points.size }

// Returns the number of the earliest point that's within the tolerance, or else the next new
// number. So a point gets the same number each time that it's given.
pub fn Welder.number(edit self, point: Vec3<F64>) -> Int {
  claim 0 <= result < @count() and @count() == max((old self).count(), result + 1)
  claim result <= (old self).count()

  if @find(point) is some(found) { return found }

  number = @points.size
  cell = (@cell_at(point.x), @cell_at(point.y), @cell_at(point.z))
  @points.push(point)
  @earlier_in_cell.push(@last_in_cell.get(cell))
  @last_in_cell[cell] = number
  number
}

fn Welder.find(self, point: Vec3<F64>) -> Int? {
  claim if result is some(found) { 0 <= found < @points.size }

  var earliest: Int? = none
  for x in @cell_at(point.x - @tolerance)..=@cell_at(point.x + @tolerance) {
    for y in @cell_at(point.y - @tolerance)..=@cell_at(point.y + @tolerance) {
      for z in @cell_at(point.z - @tolerance)..=@cell_at(point.z + @tolerance) {
        var next: Int? = @last_in_cell.get((x, y, z))
        while next is some(number) {
          if (@points[number] - point).length() <= @tolerance {
            earliest = min(number, earliest else number)
          }

          next = @earlier_in_cell[number]
        }
      }
    }
  }

  earliest
}

// Rounding to the nearest puts round coordinates in the middle of a cell, and not on its wall.
fn Welder.cell_at(self, coordinate: F64) -> Int {
  cell = (coordinate / (@tolerance * cell_tolerances)).round()
  cell.to_int() else panic("the tolerance isn't far below the coordinates' rounding")
}
