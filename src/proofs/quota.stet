part of state

// Writing one row takes a plant from its old owner's count, and adds one to its new owner's.
proof fn one_row_moves_one_plant(before: Plants, after: Plants, id: PlantId) {
  require after.differs_only_at(before, id)
  claim every name: Name {
    lost = if before.row(id)?.owner == name { 1 } else { 0 }
    gained = if after.row(id)?.owner == name { 1 } else { 0 }
    count_owned(after, name) == count_owned(before, name) - lost + gained
  } by {
    was = before.contents().filter((_, plant) => plant.owner == name)
    now = after.contents().filter((_, plant) => plant.owner == name)
    prove every other: PlantId { now.without(id).has(other) == was.without(id).has(other) }
    prove now.without(id).size() == was.without(id).size()
  }
}
