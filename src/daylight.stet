// Shares an hour's sunlight among the plants.
part proofs/daylight

import ./canopy { Canopy, Leaf }
import ./plants { Plant }
import ./shaft { Cell, height }
import ./sun { Ray }

// Each ray gives its unit to the leaf that it lands on, if there is one.
pub fn shine(edit living: List<Plant>, rays: [Ray]) {
  claim living.size == old living.size

  // Each plant gathers one unit for each ray that lands on it, and stores what it has room for.
  // It keeps its shoots, its stake and its pruners.
  claim every i in 0..living.size {
    plants.has_caught((old living)[i], living[i], landing_on(i, rays, canopy.of(old living)))
  }

  // Those are just the rays that meet one of its leaves before any other leaf or rock.
  claim if canopy.is_apart(old living) {
    every i in 0..living.size {
      landing_on(i, rays, canopy.of(old living)) == light_for((old living)[i], old living, rays)
    }
  }

  // Each unit adds to the recent light of the leaf that it landed on.
  claim every i in 0..living.size {
    remembers_light(i, (old living)[i], living[i], rays, canopy.of(old living))
  }

  // No unit is counted twice, however the plants overlap.
  claim living.sum(plant => plant.gathered) <= (old living).sum(plant => plant.gathered) + rays.size

  leaves = canopy.of(living)
  prove every i in 0..living.size {
    if canopy.is_apart(living) {
      landing_on(i, rays, leaves) == light_for(living[i], living, rays)
    }
  } by {
    lands_on_first_leaf(i, living, rays, leaves)
  }

  for done, ray in rays {
    invariant living.size == old living.size
    invariant every i in 0..living.size {
      plants.has_caught((old living)[i], living[i], landing_on(i, rays[..done], leaves))
    }

    invariant every i in 0..living.size {
      remembers_light(i, (old living)[i], living[i], rays[..done], leaves)
    }

    leaf = leaves.get(ray.landing(leaves)) else continue
    living[leaf.plant].catch_light(leaf.shoot)
  }
}

pub spec fn landing_on(plant: Int, rays: [Ray], leaves: Canopy) -> Int {
  rays.count(ray => leaves.get(ray.landing(leaves))?.plant == plant)
}

spec fn remembers_light(
  plant: Size,
  before: Plant,
  after: Plant,
  rays: [Ray],
  leaves: Canopy,
) -> Bool {
  every id, shoot in before.shoots {
    units = rays.count(ray => leaves.get(ray.landing(leaves)) == Leaf { plant, shoot: id })
    after.shoots.get(id) is some(lit) and lit.recent_light == shoot.recent_light + units
  }
}

// The spec's rule for light, with no canopy.
pub spec fn light_for(plant: Plant, living: [Plant], rays: [Ray]) -> Int {
  rays.count(ray => meets_first(ray, plant, living))
}

spec fn meets_first(ray: Ray, plant: Plant, living: [Plant]) -> Bool {
  any level in -1..height {
    has_leaf(plant, ray.cell_at(level)) and every above in level + 1..height {
      not ray.cell_at(above).is_rock()
        and every other in living { not has_leaf(other, ray.cell_at(above)) }
    }
  }
}

spec fn has_leaf(plant: Plant, cell: Cell) -> Bool {
  any _, shoot in plant.shoots { shoot.cell == cell }
}
