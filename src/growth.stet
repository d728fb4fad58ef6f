// Decides where each plant grows next.
import ./canopy { Canopy, Leaf }
import ./plants { Plant, ShootId }
import ./shaft { Cell, height, middle }

// A place for a new shoot.
data Bud { parent: ShootId, cell: Cell }

// A point that a plant reaches for, in hundredths of a cell.
data Aim { x: Int, y: Int, level: Int }

// Each plant that can afford it grows one shoot. The earlier plant gets a cell that two want.
pub fn grow(edit garden: List<Plant>) {
  claim garden.size == old garden.size
  claim every i in 0..garden.size { has_paid_for_growth((old garden)[i], garden[i]) }

  // Nothing grows into rock, or into a cell that's taken, even by a shoot of this same hour.
  claim if is_in_air(old garden) { is_in_air(garden) }
  claim if is_apart(old garden) { is_apart(garden) }

  var leaves = canopy.of(garden)
  for position in 0..garden.size {
    invariant if is_apart(old garden) { is_mapped(garden, leaves) }

    plant = garden[position]
    if not plant.can_sprout() { continue }
    aim = (stake_top(plant) else best_light(plant)) else continue
    bud = nearest_bud(plant, aim, garden, leaves) else continue
    shoot = garden[position].sprout(bud.parent, bud.cell)
    leaves[bud.cell] = Leaf { plant: position, shoot }
  }
}

spec fn is_in_air(garden: [Plant]) -> Bool {
  every plant in garden {
    every _, shoot in plant.shoots { not shoot.cell.is_rock() }
  }
}

spec fn is_apart(garden: [Plant]) -> Bool {
  every i, plant in garden {
    every j, other in garden {
      every a, shoot in plant.shoots {
        every b, rival in other.shoots {
          if shoot.cell == rival.cell { i == j and a == b }
        }
      }
    }
  }
}

// The canopy has one leaf in each cell, so shoots that all have their own entries are apart.
spec fn is_mapped(garden: [Plant], leaves: Canopy) -> Bool {
  every i, plant in garden {
    every id, shoot in plant.shoots {
      leaves.get(shoot.cell) is some(leaf) and leaf.plant == i and leaf.shoot == id
    }
  }
}

spec fn has_paid_for_growth(before: Plant, after: Plant) -> Bool {
  (after.shoots.size == before.shoots.size and after.energy == before.energy)
    or (after.shoots.size == before.shoots.size + 1
      and after.energy == before.energy - before.species.cost)
}

fn stake_top(plant: Plant) -> Aim? {
  top = try plant.stake
  Aim { x: 100 * top.x, y: 100 * top.y, level: 100 * top.level }
}

// Returns the point two levels up the beam from the leaf that has lately caught the most, or none
// if the plant has been in the dark.
fn best_light(plant: Plant) -> Aim? {
  best = (try plant.shoots.entry_list().max_by(it => (it.value.recent_light, it.key))).value
  if best.recent_light == 0 { return none }
  depth = height - best.cell.level
  Aim {
    x: 100 * best.cell.x + 200 * (middle - best.cell.x) / depth,
    y: 100 * best.cell.y + 200 * (middle - best.cell.y) / depth,
    level: 100 * best.cell.level + 200,
  }
}

fn Aim.squared_distance(self, cell: Cell) -> Int {
  (100 * cell.x - @x).pow(2) + (100 * cell.y - @y).pow(2) + (100 * cell.level - @level).pow(2)
}

// Of equally near buds, this returns the one on the oldest shoot.
fn nearest_bud(plant: Plant, aim: Aim, garden: [Plant], leaves: Canopy) -> Bud? {
  claim if result is some(bud) {
    plant.shoots.has(bud.parent) and not leaves.has(bud.cell) and not bud.cell.is_rock()
  }

  var best: Bud? = none
  for parent, shoot in plant.shoots {
    for cell in shoot.cell.neighbors() {
      if best is some(bud) and aim.squared_distance(bud.cell) <= aim.squared_distance(cell) {
        continue
      }

      if cell.is_rock() or leaves.has(cell) or not plant.can_reach(cell) { continue }
      if plant.species is :vine and not has_support(plant, cell, garden, leaves) { continue }
      best = Bud { parent, cell }
    }
  }

  best
}

// A vine has to touch rock, a tree or its own stake.
fn has_support(vine: Plant, cell: Cell, garden: [Plant], leaves: Canopy) -> Bool {
  cell.neighbors().any(near => {
    near.is_rock()
      or (leaves.get(near) is some(leaf) and garden[leaf.plant].species is :tree)
      or (vine.stake is some(top) and near.spot() == top.spot() and near.level <= top.level)
  })
}
