// Where all the garden's leaves are.
import ./plants { Plant, ShootId }
import ./shaft { Cell }

// `plant` is a position in the list that the canopy was made from.
pub data Leaf { plant: Size, shoot: ShootId }
pub type Canopy = Map<Cell, Leaf>

pub fn of(plants: [Plant]) -> Canopy {
  // It has every leaf, each under its own plant, and nothing else.
  claim every plant in plants {
    every _, shoot in plant.shoots { result.has(shoot.cell) }
  }

  claim every cell, leaf in result {
    leaf.plant < plants.size and plants[leaf.plant].shoots.get(leaf.shoot)?.cell == cell
  }

  var canopy: Canopy = Map()
  for position, plant in plants {
    for id, shoot in plant.shoots { canopy[shoot.cell] = Leaf { plant: position, shoot: id } }
  }

  canopy
}
