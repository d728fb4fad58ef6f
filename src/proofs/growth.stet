part of growth

proof fn new_leaf_keeps_canopy(
  before: [Plant],
  after: [Plant],
  were: Canopy,
  leaves: Canopy,
  position: Size,
  cell: Cell,
) {
  require position < before.size == after.size
    and canopy.is_canopy_of(before, were)
    and not were.has(cell)
  require every i in 0..after.size { i == position or identical(after[i], before[i]) }
  require plants.has_sprouted(before[position], after[position])
  require after[position].shoots[after[position].last_shoot].cell == cell
  require leaves.get(cell) == Leaf { plant: position, shoot: after[position].last_shoot }
  require every other: Cell { other == cell or leaves.get(other) == were.get(other) }
  claim canopy.is_canopy_of(after, leaves)

  prove every i, plant in after {
    every id, shoot in plant.shoots {
      (i == position and id == plant.last_shoot)
        or (before[i].shoots.get(id) == shoot and were.has(shoot.cell))
    }
  }
}
