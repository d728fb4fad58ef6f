// Works out the garden's light slowly and plainly. It takes only the rock and the rays' paths from
// the real code, so that it doesn't share a mistake with the canopy or the almanac.
import ./calendar { Hour }
import ./plants { Plant }
import ./shaft { Cell }
import ./sun { Ray }

pub fn cells_of(plant: Plant) -> List<Cell> { plant.shoots.values().map(shoot => shoot.cell) }

pub fn leaves_of(living: [Plant]) -> Set<Cell> { Set.of(living.flat_map(plant => cells_of(plant))) }

// The plants that haven't died of old age once the hours from `from` to just before `to` have
// passed.
pub fn survivors(living: [Plant], from: Hour, to: Hour) -> List<Plant> {
  var nights = 0
  for hour in from..to {
    if calendar.clock_time(hour) == "16:00" { nights += 1 }
  }

  living.filter(
    plant => plant.age + nights < match plant.species {
      :fern => 56
      :vine => 84
      :tree => 112
    }
  )
}

// The cells that a ray lights, from the top down. It ends at a leaf, or just short of the rock.
pub fn lit_by(ray: Ray, leaves: Set<Cell>) -> List<Cell> {
  var lit = List<Cell>()
  for level in reverse 0..shaft.height {
    cell = ray.cell_at(level)
    if cell.is_rock() { break }
    lit.push(cell)
    if leaves.has(cell) { break }
  }

  lit
}

// The units that get to each cell in those hours, if nothing grows.
pub fn light_by_cell(living: [Plant], from: Hour, hours: Size) -> Map<Cell, Int> {
  leaves = leaves_of(living)
  var units = Map<Cell, Int>()
  for hour in from..from + hours {
    for ray in sun.rays(hour) {
      for cell in lit_by(ray, leaves) { units.increment(cell) }
    }
  }

  units
}
