// Shares an hour's sunlight among the plants.
part proofs/daylight

import ./canopy { Canopy, Leaf }
import ./plants { Plant }
import ./shaft { Cell, height }
import ./sun { Ray }

// Each ray gives its unit to the leaf that it lands on, if there is one.
pub fn shine(edit garden: List<Plant>, rays: [Ray]) {
  claim garden.size == old garden.size

  // Each plant gathers one unit for each ray that lands on it, and stores what it has room for.
  // It keeps its shoots, its stake and its pruners.
  claim every i in 0..garden.size {
    plants.has_caught((old garden)[i], garden[i], landing_on(i, rays, canopy.of(old garden)))
  }

  // Those are just the rays that meet one of its leaves before any other leaf or rock.
  claim if canopy.is_apart(old garden) {
    every i in 0..garden.size {
      landing_on(i, rays, canopy.of(old garden)) == light_for((old garden)[i], old garden, rays)
    }
  }

  // Each unit adds to the recent light of the leaf that it landed on.
  claim every i in 0..garden.size {
    remembers_light(i, (old garden)[i], garden[i], rays, canopy.of(old garden))
  }

  // No unit is counted twice, however the plants overlap.
  claim garden.sum(plant => plant.gathered) <= (old garden).sum(plant => plant.gathered) + rays.size

  leaves = canopy.of(garden)
  prove every i in 0..garden.size {
    if canopy.is_apart(garden) {
      landing_on(i, rays, leaves) == light_for(garden[i], garden, rays)
    }
  } by {
    lands_on_first_leaf(i, garden, rays, leaves)
  }

  for done, ray in rays {
    invariant garden.size == old garden.size
    invariant every i in 0..garden.size {
      plants.has_caught((old garden)[i], garden[i], landing_on(i, rays[..done], leaves))
    }

    invariant every i in 0..garden.size {
      remembers_light(i, (old garden)[i], garden[i], rays[..done], leaves)
    }

    leaf = leaves.get(ray.landing(leaves)) else continue
    garden[leaf.plant].catch_light(leaf.shoot)
  }
}

pub spec fn landing_on(plant: Int, rays: [Ray], leaves: Canopy) -> Int {
  rays.count(ray => leaves.get(ray.landing(leaves))?.plant == plant)
}

spec fn remembers_light(
  plant: Size,
  before: Plant,
  after: Plant,
  rays: [Ray],
  leaves: Canopy,
) -> Bool {
  every id, shoot in before.shoots {
    units = rays.count(ray => leaves.get(ray.landing(leaves)) == Leaf { plant, shoot: id })
    after.shoots.get(id) is some(lit) and lit.recent_light == shoot.recent_light + units
  }
}

// The spec's rule for light, with no canopy.
pub spec fn light_for(plant: Plant, garden: [Plant], rays: [Ray]) -> Int {
  rays.count(ray => meets_first(ray, plant, garden))
}

spec fn meets_first(ray: Ray, plant: Plant, garden: [Plant]) -> Bool {
  any level in -1..height {
    has_leaf(plant, ray.cell_at(level)) and every above in level + 1..height {
      not ray.cell_at(above).is_rock()
        and every other in garden { not has_leaf(other, ray.cell_at(above)) }
    }
  }
}

spec fn has_leaf(plant: Plant, cell: Cell) -> Bool {
  any _, shoot in plant.shoots { shoot.cell == cell }
}
