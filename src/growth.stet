// Decides where each plant grows next.
part proofs/growth

import ./canopy { Canopy, Leaf }
import ./plants { Plant, Shoot, ShootId }
import ./shaft { Cell, height, middle }

// A place for a new shoot.
data Bud { parent: ShootId, cell: Cell }

// A point that a plant reaches for, in hundredths of a cell.
data Aim { x: Int, y: Int, level: Int }

// Each plant that can afford it grows one shoot, or once it's full-grown, one fruit. The earlier
// plant gets a cell that two want.
pub fn grow(edit living: List<Plant>) {
  claim living.size == old living.size
  claim every i in 0..living.size { is_fair_growth((old living)[i], living[i]) }

  // Each plant chooses in the garden as the older ones have left it, before any younger one has
  // grown.
  claim if canopy.is_apart(old living) {
    every i in 0..living.size {
      takes_nearest((old living)[i], living[i], living[..i] + (old living)[i..])
    }
  }

  // Nothing grows into rock, or into a cell that's taken, even by a shoot of this same hour.
  claim if canopy.is_in_air(old living) { canopy.is_in_air(living) }
  claim if canopy.is_apart(old living) { canopy.is_apart(living) }

  var leaves = canopy.of(living)
  for position in 0..living.size {
    invariant if canopy.is_apart(old living) { canopy.is_canopy_of(living, leaves) }
    invariant every i in position..living.size { identical(living[i], (old living)[i]) }
    invariant if canopy.is_apart(old living) {
      every i in 0..position {
        takes_nearest((old living)[i], living[i], living[..i] + (old living)[i..])
      }
    }

    take_turn(edit living, position, edit leaves)
  }
}

fn take_turn(edit living: List<Plant>, position: Size, edit leaves: Canopy) {
  require position < living.size
  claim living.size == old living.size
  claim every i in 0..living.size { i == position or identical(living[i], (old living)[i]) }
  claim is_fair_growth((old living)[position], living[position])
  claim if canopy.is_in_air(old living) { canopy.is_in_air(living) }
  claim if canopy.is_canopy_of(old living, old leaves) {
    canopy.is_canopy_of(living, leaves)
      and takes_nearest((old living)[position], living[position], old living)
  }

  plant = living[position]
  if not plant.can_sprout() { return living[position].bear_fruit() }
  aim = aim_of(plant) else return
  bud = nearest_bud(plant, aim, living, leaves) else return
  shoot = living[position].sprout(bud.parent, bud.cell)
  leaves[bud.cell] = Leaf { plant: position, shoot }
  prove if canopy.is_canopy_of(old living, old leaves) { canopy.is_canopy_of(living, leaves) } by {
    new_leaf_keeps_canopy(old living, living, old leaves, leaves, position, bud.cell)
  }
}

// A plant with the energy, the room and an aim takes the nearest open cell, if there's any. No
// other plant grows.
pub spec fn takes_nearest(plant: Plant, grown: Plant, living: [Plant]) -> Bool {
  opaque

  new_shoot = grown.shoots.get(plant.last_shoot + 1)
  can_grow = plant.energy >= plant.species.cost and plant.shoots.size < plant.species.max_shoots
  if not can_grow { return new_shoot is none }
  aim = aim_of(plant) else return new_shoot is none
  (new_shoot is none
      or (new_shoot is some(shoot)
        and shoot.parent is some(parent)
        and is_open(plant, parent, shoot.cell, living)))
    and every parent: ShootId, cell: Cell {
      if is_open(plant, parent, cell, living) {
        new_shoot is some(shoot) and gap(aim, shoot.cell) <= gap(aim, cell)
      }
    }
}

spec fn is_open(plant: Plant, parent: ShootId, cell: Cell, living: [Plant]) -> Bool {
  can_get_to(plant, parent, cell)
    and (plant.species is not :vine or is_held(plant.stake, cell, living))
    and every other in living {
      every _, shoot in other.shoots { shoot.cell != cell }
    }
}

spec fn is_as_near(best: Bud?, cell: Cell, aim: Aim) -> Bool {
  best is some(bud) and gap(aim, bud.cell) <= gap(aim, cell)
}

spec fn gap(aim: Aim, cell: Cell) -> Int {
  opaque

  (east, south, up) = (100 * cell.x - aim.x, 100 * cell.y - aim.y, 100 * cell.level - aim.level)
  east * east + south * south + up * up
}

spec fn is_held(stake: Cell?, cell: Cell, living: [Plant]) -> Bool {
  any near: Cell {
    cell.touches(near) and (near.is_rock() or is_on_pole(near, stake) or is_in_tree(near, living))
  }
}

spec fn is_on_pole(cell: Cell, stake: Cell?) -> Bool {
  stake is some(top) and cell.x == top.x and cell.y == top.y and cell.level <= top.level
}

spec fn is_in_tree(cell: Cell, living: [Plant]) -> Bool {
  any plant in living {
    plant.species is :tree and any _, shoot in plant.shoots { shoot.cell == cell }
  }
}

pub spec fn is_fair_growth(before: Plant, after: Plant) -> Bool {
  if plants.can_fruit(before) { return plants.has_fruited(before, after) }
  identical(after, before)
    or (plants.has_sprouted(before, after)
      and after.shoots.get(after.last_shoot) is some(shoot)
      and shoot.parent is some(parent)
      and can_get_to(before, parent, shoot.cell))
}

// The cell is in the air beside that shoot, and within the plant's spread, rise and droop.
pub spec fn can_get_to(plant: Plant, parent: ShootId, cell: Cell) -> Bool {
  plant.shoots.get(parent) is some(shoot)
    and shoot.cell.touches(cell)
    and plants.is_in_reach(plant, cell)
}

fn aim_of(plant: Plant) -> Aim? {
  claim (result is none)
    == (plant.stake is none and every _, shoot in plant.shoots { shoot.recent_light == 0 })
  claim if result is some(aim) {
    if plant.stake is some(top) {
      aim.x == 100 * top.x and aim.y == 100 * top.y and aim.level == 100 * top.level
    } else {
      any id, shoot in plant.shoots {
        is_best_lit(plant, id, shoot) and aim == up_the_beam(shoot.cell)
      }
    }
  }

  stake_top(plant) else best_light(plant)
}

// No leaf has more recent light, and no newer one has as much.
spec fn is_best_lit(plant: Plant, id: ShootId, best: Shoot) -> Bool {
  every other, shoot in plant.shoots {
    shoot.recent_light < best.recent_light
      or (shoot.recent_light == best.recent_light and other <= id)
  }
}

fn stake_top(plant: Plant) -> Aim? {
  top = try plant.stake
  Aim { x: 100 * top.x, y: 100 * top.y, level: 100 * top.level }
}

// Aims from the leaf that has lately caught the most. Returns none if all have been in the dark.
fn best_light(plant: Plant) -> Aim? {
  best = (try plant.shoots.entry_list().max_by(it => (it.value.recent_light, it.key))).value
  if best.recent_light == 0 { return none }
  up_the_beam(best.cell)
}

// The point two levels above a cell, on the line to the middle of the opening.
fn up_the_beam(cell: Cell) -> Aim {
  depth = height - cell.level
  Aim {
    x: 100 * cell.x + 200 * (middle - cell.x) / depth,
    y: 100 * cell.y + 200 * (middle - cell.y) / depth,
    level: 100 * cell.level + 200,
  }
}

fn Aim.squared_distance(self, cell: Cell) -> Int {
  claim result == gap(self, cell)

  (100 * cell.x - @x).pow(2) + (100 * cell.y - @y).pow(2) + (100 * cell.level - @level).pow(2)
}

// Of equally near buds, this returns the one on the oldest shoot.
fn nearest_bud(plant: Plant, aim: Aim, living: [Plant], leaves: Canopy) -> Bud? {
  claim if result is some(bud) {
    can_get_to(plant, bud.parent, bud.cell) and not leaves.has(bud.cell)
  }

  claim if canopy.is_canopy_of(living, leaves) {
    (if result is some(bud) { is_open(plant, bud.parent, bud.cell, living) })
      and every parent: ShootId, cell: Cell {
        if is_open(plant, parent, cell, living) { is_as_near(result, cell, aim) }
      }
  }

  spec is_mapped = canopy.is_canopy_of(living, leaves)
  var best: Bud? = none
  for parent, shoot in plant.shoots {
    invariant if best is some(bud) {
      can_get_to(plant, bud.parent, bud.cell)
        and not leaves.has(bud.cell)
        and (not is_mapped or is_open(plant, bud.parent, bud.cell, living))
    }

    invariant every done: ShootId, cell: Cell {
      if is_mapped and not _rest.has(done) and is_open(plant, done, cell, living) {
        is_as_near(best, cell, aim)
      }
    }

    spec earlier = best
    around = shoot.cell.neighbors()
    for tried, cell in around {
      invariant if best is some(bud) {
        can_get_to(plant, bud.parent, bud.cell)
          and not leaves.has(bud.cell)
          and (not is_mapped or is_open(plant, bud.parent, bud.cell, living))
      }

      invariant if earlier is some(bud) { is_as_near(best, bud.cell, aim) }
      invariant every i in 0..tried {
        if is_mapped and is_open(plant, parent, around[i], living) {
          is_as_near(best, around[i], aim)
        }
      }

      if best is some(bud) and aim.squared_distance(bud.cell) <= aim.squared_distance(cell) {
        continue
      }

      if cell.is_rock() or leaves.has(cell) or not plant.can_reach(cell) { continue }
      if plant.species is :vine and not has_support(plant, cell, living, leaves) { continue }
      best = Bud { parent, cell }
    }
  }

  best
}

// A vine has to touch rock, a tree or its own stake.
fn has_support(vine: Plant, cell: Cell, living: [Plant], leaves: Canopy) -> Bool {
  claim if canopy.is_canopy_of(living, leaves) { result == is_held(vine.stake, cell, living) }

  cell.neighbors().any(near => {
    near.is_rock()
      or (leaves.get(near) is some(leaf) and living[leaf.plant].species is :tree)
      or (vine.stake is some(top) and near.spot() == top.spot() and near.level <= top.level)
  })
}
