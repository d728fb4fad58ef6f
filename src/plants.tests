type Parents = List<u8> where it.size <= 30

// A tree of any shape. Each number picks the shoot that the next one grows from.
fn shaped(parents: [u8]) -> Plant {
  require parents.size < Species.tree.max_shoots

  var plant = Plant("ann", :tree, Cell { x: 0, y: 0, level: 0 })
  for i, choice in parents {
    for _ in 0..plant.species.cost { plant.catch_light(base) }
    _ = plant.sprout(1 + choice % plant.shoots.size, Cell { x: i + 1, y: 0, level: 0 })
  }

  plant
}

test "pruning agrees with letting unsupported shoots fall" (parents: Parents, choice: u8) {
  var plant = shaped(parents + [0])
  branch = 2 + choice % (plant.shoots.size - 1)
  var left = copy plant.shoots
  left.swap_remove(branch)
  for _ in 0..plant.shoots.size {
    left = left.filter((_, shoot) => shoot.parent is none or left.has(shoot.parent else 0))
  }

  (energy, size) = (plant.energy, plant.shoots.size)
  expect plant.prune("ann", branch) == Fallen { shoots: size - left.size, fruit: 0 }
  expect plant.shoots == left and plant.energy == energy
}

test "a pruned shoot's number isn't used again" {
  var plant = shaped([0, 1])
  _ = plant.prune("ann", 3)
  expect plant.sprout(2, Cell { x: 9, y: 9, level: 9 }) == 4
  expect plant.prune("ann", 3) fails :no_such_shoot
}

test "a plant has room for twenty helpers" {
  var plant = shaped([])
  for i in 0..20 { plant.allow("ann", "helper-{i}") }
  expect plant.allow("ann", "helper-0") succeeds
  expect plant.allow("ann", "one-more") fails :too_many_pruners(20)
}

// Fills the plant's store with light on one leaf, and lets it bear a fruit.
fn ripen(edit plant: Plant, lit: ShootId) {
  while plant.energy < 96 { plant.catch_light(lit) }
  plant.bear_fruit()
}

test "fruit sets on the brightest bare shoot, the newest of equals, until every shoot has one" {
  var plant = shaped(List.filled(35, u8(0)))
  for _ in 0..20 { plant.sleep() }
  plant.catch_light(7)
  for _ in 0..36 {
    ripen(edit plant, 3)
    expect plant.energy == 0
  }

  in_the_dark = List.filled_by(36, i => 36 - i).filter(id => id != 3 and id != 7)
  expect plant.fruit.keys() == [3, 7] + in_the_dark
  ripen(edit plant, 3)
  expect plant.energy == 96 and plant.fruit.size == 36
}

test "a plant that's one shoot or one energy short bears no fruit" {
  (shoots, energy) = each((35, 96), (36, 95))
  var plant = shaped(List.filled(shoots - 1, u8(0)))
  while plant.energy < energy { plant.catch_light(base) }
  before = copy plant
  plant.bear_fruit()
  expect plant == before
}

test "pruning takes the fruit on the shoots that fall, and no other" (
  parents: [u8; 35],
  lit: Parents,
  choice: u8,
) {
  var plant = shaped(parents)
  for shoot in lit { ripen(edit plant, 1 + shoot % 36) }
  before = copy plant.fruit
  fallen = plant.prune("ann", 2 + choice % 35)
  expect plant.fruit == before.intersection(Set.of(plant.shoots.keys()))
  expect fallen.fruit == lit.size - plant.fruit.size
}
