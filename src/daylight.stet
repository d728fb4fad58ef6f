// Shares an hour's sunlight among the plants.
import ./canopy { Canopy }
import ./plants { Plant }
import ./sun { Ray }

// Each ray gives its unit to the leaf that it lands on, if there is one.
pub fn shine(edit garden: List<Plant>, rays: [Ray]) {
  claim garden.size == old garden.size

  // Each plant gathers one unit for each ray that lands on it, and stores what it has room for.
  // It keeps its shoots, its stake and its pruners.
  claim every i in 0..garden.size {
    plants.has_caught((old garden)[i], garden[i], landing_on(i, rays, canopy.of(old garden)))
  }

  // No unit is counted twice, however the plants overlap.
  claim garden.sum(plant => plant.gathered) <= (old garden).sum(plant => plant.gathered) + rays.size

  leaves = canopy.of(garden)
  for done, ray in rays {
    invariant garden.size == old garden.size
    invariant every i in 0..garden.size {
      plants.has_caught((old garden)[i], garden[i], landing_on(i, rays[..done], leaves))
    }

    leaf = leaves.get(ray.landing(leaves)) else continue
    garden[leaf.plant].catch_light(leaf.shoot)
  }
}

pub spec fn landing_on(plant: Int, rays: [Ray], leaves: Canopy) -> Int {
  rays.count(ray => leaves.get(ray.landing(leaves))?.plant == plant)
}
