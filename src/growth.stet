// Decides where each plant grows next.
import ./canopy { Canopy, Leaf }
import ./plants { Plant, ShootId }
import ./shaft { Cell, height, middle }

// A place for a new shoot.
data Bud { parent: ShootId, cell: Cell }

// A point that a plant reaches for, in hundredths of a cell.
data Aim { x: Int, y: Int, level: Int }

// Each plant that can afford it grows one shoot. The earlier plant gets a cell that two want.
pub fn grow(edit garden: List<Plant>) {
  claim garden.size == old garden.size

  // A plant stays as it was, or keeps its shoots and pays for one more, in a place that it can get
  // to.
  claim every i in 0..garden.size { is_fair_growth((old garden)[i], garden[i]) }

  // A vine's new shoot touches rock, a tree or the vine's own stake.
  claim every i in 0..garden.size {
    if garden[i].species is :vine and new_cell((old garden)[i], garden[i]) is some(cell) {
      is_held(garden[i].stake, cell, garden)
    }
  }

  // Nothing grows into rock, or into a cell that's taken, even by a shoot of this same hour.
  claim if is_in_air(old garden) { is_in_air(garden) }
  claim if is_apart(old garden) { is_apart(garden) }

  var leaves = canopy.of(garden)
  for position in 0..garden.size {
    invariant if is_apart(old garden) { is_mapped(garden, leaves) }
    invariant has_only_leaves(garden, leaves)

    plant = garden[position]
    if not plant.can_sprout() { continue }
    aim = (stake_top(plant) else best_light(plant)) else continue
    bud = nearest_bud(plant, aim, garden, leaves) else continue
    shoot = garden[position].sprout(bud.parent, bud.cell)
    leaves[bud.cell] = Leaf { plant: position, shoot }
  }
}

spec fn is_in_air(garden: [Plant]) -> Bool {
  every plant in garden {
    every _, shoot in plant.shoots { not shoot.cell.is_rock() }
  }
}

spec fn is_apart(garden: [Plant]) -> Bool {
  every i, plant in garden {
    every j, other in garden {
      every a, shoot in plant.shoots {
        every b, rival in other.shoots {
          if shoot.cell == rival.cell { i == j and a == b }
        }
      }
    }
  }
}

// The canopy has one leaf in each cell, so shoots that all have their own entries are apart.
spec fn is_mapped(garden: [Plant], leaves: Canopy) -> Bool {
  every i, plant in garden {
    every id, shoot in plant.shoots {
      leaves.get(shoot.cell) is some(leaf) and leaf.plant == i and leaf.shoot == id
    }
  }
}

spec fn has_only_leaves(garden: [Plant], leaves: Canopy) -> Bool {
  every cell, leaf in leaves {
    leaf.plant < garden.size and garden[leaf.plant].shoots.get(leaf.shoot)?.cell == cell
  }
}

spec fn new_cell(before: Plant, after: Plant) -> Cell? {
  after.shoots.get(before.last_shoot + 1)?.cell
}

spec fn is_held(stake: Cell?, cell: Cell, garden: [Plant]) -> Bool {
  any near: Cell {
    cell.touches(near) and (near.is_rock() or is_on_pole(near, stake) or is_in_tree(near, garden))
  }
}

spec fn is_on_pole(cell: Cell, stake: Cell?) -> Bool {
  stake is some(top) and cell.x == top.x and cell.y == top.y and cell.level <= top.level
}

spec fn is_in_tree(cell: Cell, garden: [Plant]) -> Bool {
  any plant in garden {
    plant.species is :tree and any _, shoot in plant.shoots { shoot.cell == cell }
  }
}

pub spec fn is_fair_growth(before: Plant, after: Plant) -> Bool {
  identical(after, before)
    or (plants.has_sprouted(before, after)
      and after.shoots.get(after.last_shoot) is some(shoot)
      and shoot.parent is some(parent)
      and can_get_to(before, parent, shoot.cell))
}

// The cell is in the air beside that shoot, and within the plant's spread, rise and droop.
pub spec fn can_get_to(plant: Plant, parent: ShootId, cell: Cell) -> Bool {
  (east, south) = (cell.x - plant.root.x, cell.y - plant.root.y)
  plant.shoots.get(parent) is some(shoot)
    and shoot.cell.touches(cell)
    and not cell.is_rock()
    and east * east + south * south <= plant.species.spread * plant.species.spread
    and plant.root.level - plant.species.droop <= cell.level
    and cell.level <= min(plant.root.level + plant.species.rise, 14)
}

fn stake_top(plant: Plant) -> Aim? {
  top = try plant.stake
  Aim { x: 100 * top.x, y: 100 * top.y, level: 100 * top.level }
}

// Returns the point two levels up the beam from the leaf that has lately caught the most, or none
// if the plant has been in the dark.
fn best_light(plant: Plant) -> Aim? {
  best = (try plant.shoots.entry_list().max_by(it => (it.value.recent_light, it.key))).value
  if best.recent_light == 0 { return none }
  depth = height - best.cell.level
  Aim {
    x: 100 * best.cell.x + 200 * (middle - best.cell.x) / depth,
    y: 100 * best.cell.y + 200 * (middle - best.cell.y) / depth,
    level: 100 * best.cell.level + 200,
  }
}

fn Aim.squared_distance(self, cell: Cell) -> Int {
  (100 * cell.x - @x).pow(2) + (100 * cell.y - @y).pow(2) + (100 * cell.level - @level).pow(2)
}

// Of equally near buds, this returns the one on the oldest shoot.
fn nearest_bud(plant: Plant, aim: Aim, garden: [Plant], leaves: Canopy) -> Bud? {
  claim if result is some(bud) {
    can_get_to(plant, bud.parent, bud.cell) and not leaves.has(bud.cell)
  }

  claim if result is some(bud) and plant.species is :vine and has_only_leaves(garden, leaves) {
    is_held(plant.stake, bud.cell, garden)
  }

  var best: Bud? = none
  for parent, shoot in plant.shoots {
    for cell in shoot.cell.neighbors() {
      if best is some(bud) and aim.squared_distance(bud.cell) <= aim.squared_distance(cell) {
        continue
      }

      if cell.is_rock() or leaves.has(cell) or not plant.can_reach(cell) { continue }
      if plant.species is :vine and not has_support(plant, cell, garden, leaves) { continue }
      best = Bud { parent, cell }
    }
  }

  best
}

// A vine has to touch rock, a tree or its own stake.
fn has_support(vine: Plant, cell: Cell, garden: [Plant], leaves: Canopy) -> Bool {
  claim if result and has_only_leaves(garden, leaves) { is_held(vine.stake, cell, garden) }

  cell.neighbors().any(near => {
    near.is_rock()
      or (leaves.get(near) is some(leaf) and garden[leaf.plant].species is :tree)
      or (vine.stake is some(top) and near.spot() == top.spot() and near.level <= top.level)
  })
}
