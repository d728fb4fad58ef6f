type Parents = List<u8> where it.size <= 30

// A tree of any shape. Each number picks the shoot that the next one grows from.
fn shaped(parents: [u8]) -> Plant {
  require parents.size < Species.tree.max_shoots

  var plant = Plant("ann", :tree, Cell { x: 0, y: 0, level: 0 })
  for i, choice in parents {
    for _ in 0..plant.species.cost { plant.catch_light(base) }
    _ = plant.sprout(1 + choice % plant.shoots.size, Cell { x: i + 1, y: 0, level: 0 })
  }

  plant
}

test "pruning agrees with letting unsupported shoots fall" (parents: Parents, choice: u8) {
  var plant = shaped(parents + [0])
  branch = 2 + choice % (plant.shoots.size - 1)
  var left = copy plant.shoots
  left.swap_remove(branch)
  for _ in 0..plant.shoots.size {
    left = left.filter((_, shoot) => shoot.parent is none or left.has(shoot.parent else 0))
  }

  (energy, size) = (plant.energy, plant.shoots.size)
  expect plant.prune("ann", branch) == size - left.size
  expect plant.shoots == left and plant.energy == energy
}

test "a pruned shoot's number isn't used again" {
  var plant = shaped([0, 1])
  _ = plant.prune("ann", 3)
  expect plant.sprout(2, Cell { x: 9, y: 9, level: 9 }) == 4
  expect plant.prune("ann", 3) fails :no_such_shoot
}

test "a plant has room for twenty helpers" {
  var plant = shaped([])
  for i in 0..20 { plant.allow("ann", "helper-{i}") }
  expect plant.allow("ann", "helper-0") succeeds
  expect plant.allow("ann", "one-more") fails :too_many_pruners(20)
}
