// Where all the garden's leaves are.
import ./plants { Plant, ShootId }
import ./shaft { Cell }

// `plant` is a position in the list that the canopy was made from.
pub data Leaf { plant: Size, shoot: ShootId }
pub type Canopy = Map<Cell, Leaf>

pub fn of(plants: [Plant]) -> Canopy {
  // It has every leaf, each under its own plant, and nothing else.
  claim every plant in plants {
    every _, shoot in plant.shoots { result.has(shoot.cell) }
  }

  claim every cell, leaf in result {
    leaf.plant < plants.size and plants[leaf.plant].shoots.get(leaf.shoot)?.cell == cell
  }

  var canopy: Canopy = Map()
  for position, plant in plants {
    for id, shoot in plant.shoots { canopy[shoot.cell] = Leaf { plant: position, shoot: id } }
  }

  canopy
}

pub spec fn is_in_air(living: [Plant]) -> Bool {
  every plant in living {
    every _, shoot in plant.shoots { not shoot.cell.is_rock() }
  }
}

pub spec fn is_apart(living: [Plant]) -> Bool {
  every i, plant in living {
    every j, other in living {
      every a, shoot in plant.shoots {
        every b, rival in other.shoots {
          if shoot.cell == rival.cell { i == j and a == b }
        }
      }
    }
  }
}

// The canopy has one leaf in each cell, so shoots that all have their own entries are apart.
pub spec fn is_canopy_of(living: [Plant], leaves: Canopy) -> Bool {
  (every cell, leaf in leaves {
    leaf.plant < living.size and living[leaf.plant].shoots.get(leaf.shoot)?.cell == cell
  })
    and every i, plant in living {
      every id, shoot in plant.shoots {
        leaves.get(shoot.cell) is some(leaf) and leaf.plant == i and leaf.shoot == id
      }
    }
}
