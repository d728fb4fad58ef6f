// The sunbeam. Each hour it's a bundle of parallel rays, and each ray carries one unit of light.
import math { tau }
import ./calendar { Hour, days_per_year, hours_per_day }
import ./shaft { Cell, height, middle }

// Distances here are in hundredths of a cell, with x to the east and y to the south.
const cell_size = 100

type Distance = Int where -10_000 <= it <= 10_000
data Offset { x: Distance, y: Distance }

// A ray starts in the opening, and has moved sideways by `drift` when it's level with the floor.
pub type Ray { start: Offset, drift: Offset }

// The opening is a disc of 21 cells, and four rays pass through each.
const ray_starts: List<Offset> = list_ray_starts()
pub const rays_per_hour = 84

fn list_ray_starts() -> List<Offset> {
  var starts = List<Offset>()
  for y in -2..=2 {
    for x in -2..=2 {
      if x * x + y * y > 5 { continue }
      for (east, south) in [(-25, -25), (25, -25), (-25, 25), (25, 25)] {
        starts.push(Offset { x: x * cell_size + east, y: y * cell_size + south })
      }
    }
  }

  starts
}

// The high sun of midsummer throws the beam furthest south, and midwinter's furthest north.
const noon_drifts: List<Int> = List.filled_by(days_per_year, day => {
  equinox = 3
  swing = 520.0 * (tau * F64(day - equinox) / F64(days_per_year)).sin()
  swing.round().to_int() else panic("a sine is small")
})

// The beam crosses from west to east each day, in an arc that's furthest south at noon.
fn drift(hour: Hour) -> Offset {
  after_noon = calendar.hour_of_day(hour) - hours_per_day / 2
  noon = noon_drifts[calendar.day_of_year(hour)]
  Offset { x: 180 * after_noon, y: noon - 8 * after_noon * after_noon }
}

pub fn rays(hour: Hour) -> List<Ray> {
  claim result.size == rays_per_hour
  claim never panics

  ray_starts.map(start => Ray { start, drift: drift(hour) })
}

// The line down the middle of the beam.
pub fn axis(hour: Hour) -> Ray { Ray { start: Offset { x: 0, y: 0 }, drift: drift(hour) } }

// The last level that a ray can get to is the rock under the floor.
pub type RayLevel = Int where -1 <= it < height

// A ray meets one cell on each level.
pub fn Ray.cell_at(self, level: RayLevel) -> Cell {
  claim result.level == level

  depth = height - level
  Cell {
    x: nearest_cell(@start.x + @drift.x * depth / height),
    y: nearest_cell(@start.y + @drift.y * depth / height),
    level,
  }
}

fn nearest_cell(distance: Int) -> Int { middle + (distance + cell_size / 2).floor_div(cell_size) }

// Returns the cell that absorbs the ray. `leaves` has a key for each cell that holds a leaf.
pub fn Ray.landing<T>(self, leaves: Map<Cell, T>) -> Cell {
  // It's a leaf or a rock on the ray's path, and the ray met no other before it.
  claim -1 <= result.level < height and result == @cell_at(result.level)
  claim leaves.has(result) or result.is_rock()
  claim every level in result.level + 1..height {
    not leaves.has(@cell_at(level)) and not @cell_at(level).is_rock()
  }

  for level in reverse 0..height {
    cell = @cell_at(level)
    if cell.is_rock() or leaves.has(cell) { return cell }
  }

  @cell_at(-1)
}
