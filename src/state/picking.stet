// Picking fruit, and counting it for the gardener.
part of state

// Picks the fruit of the chosen plant, or with none, of all the gardener's. Returns how much.
pub fn State.harvest(edit self, by: Name, chosen: PlantId?) -> Size {
  claim succeeds == (old self).may_harvest(by, chosen)
  claim if succeeds {
    has_picked(old self, self, by, result) and @harvests.has_added(old @harvests, by, result)
  }

  claim if succeeds {
    every id: PlantId {
      if (old @plants).row(id) is some(was) and is_harvested(id, was, by, chosen) {
        @plants.row(id) is some(now) and plants.is_picked(was, now)
      } else {
        identical(@plants.row(id), (old @plants).row(id))
      }
    }
  }

  claim if fails { identical(self, old self) }
  claim adds_no_plants(old @plants, @plants)

  picked = pick_fruit(edit @plants, by, chosen)
  if picked == 0 { fail Refusal.no_fruit }
  @harvests.add(by, picked)
  picked
}

pub spec fn State.may_harvest(self, by: Name, chosen: PlantId?) -> Bool {
  any id: PlantId {
    @plants.row(id) is some(plant) and is_harvested(id, plant, by, chosen)
  }
}

// The plant has fruit, is the gardener's own, and is one that they asked for.
pub spec fn is_harvested(id: PlantId, plant: Plant, by: Name, chosen: PlantId?) -> Bool {
  plant.fruit.size > 0 and plant.owner == by and (chosen is none or chosen == id)
}

fn pick_fruit(edit stored: Plants, by: Name, chosen: PlantId?) -> Size {
  claim succeeds == if chosen is some(id) { (old stored).row(id)?.owner == by } else { true }
  claim if fails or result == 0 { identical(stored, old stored) }
  claim adds_no_plants(old stored, stored)
  claim if succeeds {
    stored.sum_change(old stored, hanging_fruit) is some(change) and change == -result
  }

  claim if succeeds {
    every id: PlantId {
      if (old stored).row(id) is some(was) and is_harvested(id, was, by, chosen) {
        result > 0 and stored.row(id) is some(now) and plants.is_picked(was, now)
      } else {
        identical(stored.row(id), (old stored).row(id))
      }
    }
  }

  claim if succeeds and result > 0 {
    any id: PlantId {
      (old stored).row(id) is some(was) and is_harvested(id, was, by, chosen)
    }
  }

  ids: List<PlantId> = match chosen {
    some(id) => [id]
    none => stored.all_with_key(it => it.owner, by).keys()
  }

  var picked: Size = 0
  for done, id in ids {
    invariant if picked == 0 { identical(stored, old stored) }
    invariant adds_no_plants(old stored, stored)

    // All that has been counted so far has come off a plant.
    invariant stored.sum_change(old stored, hanging_fruit) is some(change) and change == -picked
    invariant every other: PlantId {
      if ids[..done].has(other) and (old stored).row(other) is some(was) and was.fruit.size > 0 {
        picked > 0 and stored.row(other) is some(now) and plants.is_picked(was, now)
      } else {
        identical(stored.row(other), (old stored).row(other))
      }
    }

    invariant every i in 0..done { (old stored).row(ids[i])?.owner == by }
    invariant picked == 0
      or any i in 0..done { (old stored).row(ids[i]) is some(was) and was.fruit.size > 0 }

    var plant = stored.get(id) else fail Refusal.no_such_plant
    fruit = plant.pick(by)
    if fruit > 0 { stored.put(id, plant) }
    picked += fruit
  }

  picked
}
