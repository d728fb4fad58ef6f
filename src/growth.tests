import ./species { Species }

// A seedling at the edge of the open floor, whose leaf has caught this much.
fn seedling(species: Species, light: Size, root: Cell = Cell { x: 12, y: 9, level: 0 }) -> Plant {
  var plant = Plant("ann", species, root)
  for _ in 0..light { plant.catch_light(plants.base) }
  plant
}

fn cells(plant: Plant) -> List<Cell> { plant.shoots.values().map(shoot => shoot.cell) }

// Makes the newest leaf of each plant its brightest, with plenty to spend, every hour.
fn flourish(edit garden: List<Plant>, hours: Size) {
  for _ in 0..hours {
    for edit plant in garden {
      plant.sleep()
      for _ in 0..10 { plant.catch_light(plant.last_shoot) }
    }

    grow(edit garden)
  }
}

test "a plant that has seen no light keeps its energy" {
  var garden: List<Plant> = [seedling(each(Species.all), 0)]
  before = copy garden
  grow(edit garden)
  expect garden == before
}

test "a plant grows a shoot an hour, until its energy runs out" {
  var garden: List<Plant> = [seedling(:tree, 1)]
  for size in [2, 3, 4, 4] {
    grow(edit garden)
    expect garden[0].shoots.size == size
  }

  expect garden[0].energy == 1
  expect cells(garden[0]).map(cell => cell.label())[..3] == ["m10:0", "m10:1", "m10:2"]
}

test "a plant turns toward whichever leaf has caught the most" {
  var tree = seedling(:tree, 0)
  north = tree.sprout(plants.base, Cell { x: 12, y: 8, level: 0 })
  south = tree.sprout(plants.base, Cell { x: 12, y: 10, level: 0 })
  (bright, dim) = each((north, south), (south, north))
  for shoot in [bright, bright, dim] { tree.catch_light(shoot) }
  var garden: List<Plant> = [tree]
  grow(edit garden)
  expect cells(garden[0]).last() == Cell { ..garden[0].shoots[bright].cell, level: 1 }
}

test "a tree leans toward the opening" {
  var garden: List<Plant> = [seedling(:tree, 1, Cell { x: 17, y: 6, level: 8 })]
  flourish(edit garden, 60)
  expect cells(garden[0]).sum(cell => cell.x - 17) < 0
  expect cells(garden[0]).map(cell => cell.level).max() == shaft.top_growing_level
}

test "each kind stops at its size, and a fern stays low" {
  species = each(Species.all)
  var garden: List<Plant> = [seedling(species, 1)]
  flourish(edit garden, 60)
  expect garden[0].shoots.size == species.max_shoots
  if species is :fern { expect cells(garden[0]).all(cell => cell.level <= 2) }
}

test "a vine hugs the rock, unless it has a tree to climb" {
  var alone: List<Plant> = [seedling(:vine, 1)]
  flourish(edit alone, 30)
  expect cells(alone[0]).all(cell => cell.neighbors().any(near => near.is_rock()))

  var pair: List<Plant> = [seedling(:tree, 1, Cell { x: 13, y: 9, level: 0 }), seedling(:vine, 1)]
  flourish(edit pair, 30)
  expect cells(pair[1]).any(cell => cell.level == 8)
  expect cells(pair[0]).all(cell => not cells(pair[1]).has(cell))
}

test "a stake leads a plant away from its light, and lets a vine leave the rock" {
  var garden: List<Plant> = [seedling(each(Species.tree, :vine), 1)]
  top = Cell { x: 12, y: 12, level: 7 }
  garden[0].set_stake("ann", top)
  flourish(edit garden, 10)
  expect cells(garden[0]).has(top)
}

test "in the dark, a stake gets only the three shoots that the seed pays for" {
  var garden: List<Plant> = [seedling(each(Species.all), 0)]
  garden[0].set_stake("ann", Cell { x: 12, y: 11, level: 2 })
  for _ in 0..9 { grow(edit garden) }
  expect garden[0].shoots.size == 4 and garden[0].energy == 0
}
