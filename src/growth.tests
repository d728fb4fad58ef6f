import ./model { cells_of }
import ./species { Species }

// A seedling at the edge of the open floor, whose leaf has caught this much.
fn seedling(species: Species, light: Size, root: Cell = Cell { x: 12, y: 9, level: 0 }) -> Plant {
  var plant = Plant("ann", species, root)
  for _ in 0..light { plant.catch_light(plants.base) }
  plant
}

// Makes the newest leaf of each plant its brightest, with plenty to spend, every hour.
fn flourish(edit living: List<Plant>, hours: Size) {
  for _ in 0..hours {
    for edit plant in living {
      plant.sleep()
      for _ in 0..10 { plant.catch_light(plant.last_shoot) }
    }

    grow(edit living)
  }
}

test "a plant that has seen no light keeps its energy" {
  var living: List<Plant> = [seedling(each(Species.all), 0)]
  before = copy living
  grow(edit living)
  expect living == before
}

test "a plant grows a shoot an hour, until its energy runs out" {
  var living: List<Plant> = [seedling(:tree, 1)]
  for size in [2, 3, 4, 4] {
    grow(edit living)
    expect living[0].shoots.size == size
  }

  expect living[0].energy == 1
  expect cells_of(living[0]).map(cell => cell.label())[..3] == ["m10:0", "m10:1", "m10:2"]
}

test "a plant turns toward whichever leaf has caught the most" {
  var tree = seedling(:tree, 0)
  north = tree.sprout(plants.base, Cell { x: 12, y: 8, level: 0 })
  south = tree.sprout(plants.base, Cell { x: 12, y: 10, level: 0 })
  (bright, dim) = each((north, south), (south, north))
  for shoot in [bright, bright, dim] { tree.catch_light(shoot) }
  var living: List<Plant> = [tree]
  grow(edit living)
  expect cells_of(living[0]).last() == Cell { ..living[0].shoots[bright].cell, level: 1 }
}

test "a tree leans toward the opening" {
  var living: List<Plant> = [seedling(:tree, 1, Cell { x: 17, y: 6, level: 8 })]
  flourish(edit living, 60)
  expect cells_of(living[0]).sum(cell => cell.x - 17) < 0
  expect cells_of(living[0]).map(cell => cell.level).max() == shaft.top_growing_level
}

test "each kind stops at its size, and a fern stays low" {
  species = each(Species.all)
  var living: List<Plant> = [seedling(species, 1)]
  flourish(edit living, 60)
  expect living[0].shoots.size == species.max_shoots
  if species is :fern { expect cells_of(living[0]).all(cell => cell.level <= 2) }
}

test "a vine hugs the rock, unless it has a tree to climb" {
  var alone: List<Plant> = [seedling(:vine, 1)]
  flourish(edit alone, 30)
  expect cells_of(alone[0]).all(cell => cell.neighbors().any(near => near.is_rock()))

  var pair: List<Plant> = [seedling(:tree, 1, Cell { x: 13, y: 9, level: 0 }), seedling(:vine, 1)]
  flourish(edit pair, 30)
  expect cells_of(pair[1]).any(cell => cell.level == 8)
  expect cells_of(pair[0]).all(cell => not cells_of(pair[1]).has(cell))
}

test "a stake leads a plant away from its light, and lets a vine leave the rock" {
  var living: List<Plant> = [seedling(each(Species.tree, :vine), 1)]
  top = Cell { x: 12, y: 12, level: 7 }
  living[0].set_stake("ann", top)
  flourish(edit living, 10)
  expect cells_of(living[0]).has(top)
}

test "in the dark, a stake gets only the three shoots that the seed pays for" {
  var living: List<Plant> = [seedling(each(Species.all), 0)]
  living[0].set_stake("ann", Cell { x: 12, y: 11, level: 2 })
  for _ in 0..9 { grow(edit living) }
  expect living[0].shoots.size == 4 and living[0].energy == 0
}

test "the older plant gets a cell that two want" {
  (first, second) = each((8, 10), (10, 8))
  wanted = Cell { x: 12, y: 9, level: 1 }
  var living = [first, second].map(y => seedling(:fern, 0, Cell { x: 12, y, level: 0 }))
  for edit plant in living { plant.set_stake("ann", wanted) }
  grow(edit living)
  expect cells_of(living[0]).last() == wanted
  expect living[1].shoots.size == 2 and not cells_of(living[1]).has(wanted)
}

test "a vine can hang from a tree, but not from a fern, another vine or another plant's stake" {
  species = each(Species.all)

  // Both are in midair, so only the neighbor could hold up a new shoot.
  var neighbor = seedling(species, 0, Cell { x: 10, y: 9, level: 6 })
  neighbor.set_stake("ann", Cell { x: 10, y: 9, level: 8 })
  var living: List<Plant> = [seedling(:vine, 1, Cell { x: 9, y: 9, level: 6 }), neighbor]
  grow(edit living)
  expect living[0].shoots.size == if species is :tree { 2 } else { 1 }
}

test "a plant that's drawn down off its ledge stops where its droop ends" {
  (species, lowest) = each((Species.tree, 8), (Species.fern, 7))
  var living: List<Plant> = [seedling(species, 0, Cell { x: 15, y: 4, level: 8 })]
  living[0].set_stake("ann", Cell { x: 14, y: 5, level: lowest })
  flourish(edit living, 40)
  expect cells_of(living[0]).map(cell => cell.level).min() == lowest
}

// ## Every shoot of every hour, against the rules as a gardener is told them

data Habit { cost: Int, max_shoots: Int, spread: Int, rise: Int, droop: Int, fruit_cost: Int }

fn habit(species: Species) -> Habit {
  match species {
    :fern => Habit { cost: 3, max_shoots: 12, spread: 2, rise: 2, droop: 1, fruit_cost: 36 }
    :vine => Habit { cost: 5, max_shoots: 30, spread: 7, rise: 8, droop: 8, fruit_cost: 60 }
    :tree => Habit { cost: 8, max_shoots: 36, spread: 4, rise: 10, droop: 0, fruit_cost: 96 }
  }
}

test "the kinds of plant have those habits" {
  species = each(Species.all)
  Habit { cost, max_shoots, spread, rise, droop, fruit_cost } = habit(species)
  expect species.fruit_cost() == fruit_cost
  expect [species.cost, species.max_shoots, species.spread, species.rise, species.droop]
    == [cost, max_shoots, spread, rise, droop]
}

fn block_around(cell: Cell) -> List<Cell> {
  var block = List<Cell>()
  for x in cell.x - 1..=cell.x + 1 {
    for y in cell.y - 1..=cell.y + 1 {
      for level in cell.level - 1..=cell.level + 1 { block.push(Cell { x, y, level }) }
    }
  }

  block
}

// Every cell that a plant may grow into, with the oldest shoot that touches it.
fn open_cells(plant: Plant, living: [Plant]) -> Map<Cell, ShootId> {
  Habit { spread, rise, droop, .. } = habit(plant.species)
  taken = model.leaves_of(living)
  var holds = model.leaves_of(living.filter(other => other.species is :tree))
  if plant.stake is some(top) {
    for level in 0..=top.level { holds.add(Cell { ..top, level }) }
  }

  var open = Map<Cell, ShootId>()
  for id in plant.shoots.keys().sorted() {
    for cell in block_around(plant.shoots[id].cell) {
      if open.has(cell) or taken.has(cell) or cell.is_rock() or cell.level > 14 { continue }
      if (cell.x - plant.root.x).pow(2) + (cell.y - plant.root.y).pow(2) > spread.pow(2) {
        continue
      }

      if cell.level > plant.root.level + rise or cell.level < plant.root.level - droop { continue }
      is_held = plant.species is not :vine
        or block_around(cell).any(near => near != cell and (holds.has(near) or near.is_rock()))
      if is_held { open[cell] = id }
    }
  }

  open
}

// In hundredths of a cell. Without a stake, it's two levels from the best leaf toward the opening.
fn goal(plant: Plant) -> Cell? {
  if plant.stake is some(top) {
    return Cell { x: 100 * top.x, y: 100 * top.y, level: 100 * top.level }
  }

  var best: Cell? = none, most = 1
  for id in plant.shoots.keys().sorted() {
    shoot = plant.shoots[id]
    if shoot.recent_light >= most {
      best = shoot.cell
      most = shoot.recent_light
    }
  }

  Cell { x, y, level } = try best
  Cell {
    x: 100 * x + 100 * (9 - x) * 2 / (24 - level),
    y: 100 * y + 100 * (9 - y) * 2 / (24 - level),
    level: 100 * (level + 2),
  }
}

fn gap(cell: Cell, to: Cell) -> Int {
  [100 * cell.x - to.x, 100 * cell.y - to.y, 100 * cell.level - to.level].sum(it => it * it)
}

// The shoot that a fruit is due on, if one is.
fn next_fruit(plant: Plant) -> ShootId? {
  Habit { fruit_cost, max_shoots, .. } = habit(plant.species)
  if plant.shoots.size != max_shoots or plant.energy != fruit_cost { return none }
  var best: ShootId? = none, most = 0
  for id in plant.shoots.keys().sorted() {
    if not plant.fruit.has(id) and plant.shoots[id].recent_light >= most {
      best = id
      most = plant.shoots[id].recent_light
    }
  }

  best
}

fn expect_fair_growth(edit living: List<Plant>) {
  before = copy living
  grow(edit living)
  for i, plant in before {
    Habit { cost, max_shoots, .. } = habit(plant.species)
    open = open_cells(plant, living[..i] + before[i..])  // The older plants have had their turns.
    can_grow = plant.energy >= cost and plant.shoots.size < max_shoots and not open.is_empty()
    if can_grow and goal(plant) is some(to) {
      expect living[i].last_shoot == plant.last_shoot + 1
      shoot = living[i].shoots[living[i].last_shoot]
      expect open.has(shoot.cell) and open.get(shoot.cell) == shoot.parent
      expect open.keys().map(cell => gap(cell, to)).min() == gap(shoot.cell, to)
      expect living[i].fruit == plant.fruit
    } else if next_fruit(plant) is some(id) {
      expect living[i].fruit.keys() == plant.fruit.keys() + [id]
      expect living[i].energy == 0 and living[i].shoots == plant.shoots
    } else {
      expect living[i] == plant
    }
  }
}

// These spots take in the floor and the ledges of levels 2, 4 and 8, so there are drops to hang
// over.
type Near = Int where 0 <= it <= 4
data Seed { species: Species, east: Near, south: Near, stake: (Near, Near, Near)?, bright: u8 }
type Seeds = List<Seed> where it.size <= 6

fn expect_fair_season(seeds: [Seed]) {
  var living = List<Plant>()
  for seed in seeds {
    root = shaft.Spot { x: 11 + seed.east, y: 4 + seed.south }.ground() else panic("it's a ledge")
    if living.any(plant => plant.root == root) { continue }
    var plant = seedling(seed.species, 0, root)
    if seed.stake is some((east, south, up)) {
      top = Cell { x: root.x + east - 2, y: root.y + south - 2, level: root.level + 2 * up - 4 }
      plant.set_stake("ann", top) catch _ {}
    }

    living.push(plant)
  }

  for hour in 0..20 {
    for i in 0..living.size {
      living[i].sleep()
      ids = living[i].shoots.keys()
      lit = ids[ids.size - 1 - (seeds[i].bright * hour) % ids.size]
      for _ in 0..(hour + i) % 12 { living[i].catch_light(lit) }
    }

    expect_fair_growth(edit living)
  }
}

test "in any crowd, each plant in turn takes the nearest cell that's open to it" (seeds: Seeds) {
  expect_fair_season(seeds)
}

test "so it does when the kinds are packed together, on the floor or at the edge of a drop" {
  (east, south) = each((0, 3), (3, 0))
  (first, is_staked) = (each(0..3), each(false, true))
  expect_fair_season(List.filled_by(4, i => Seed {
    species: Species.all[(first + i) % 3],
    east: east + i % 2,
    south: south + i / 2,
    stake: if is_staked { (1, 3, 2) } else { none },
    bright: u8(i),
  }))
}
