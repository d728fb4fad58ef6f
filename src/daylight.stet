// Shares an hour's sunlight among the plants.
import ./canopy { Canopy }
import ./plants { Plant }
import ./sun { Ray }

// Each ray gives its unit to the leaf that it lands on, if there is one.
pub fn shine(edit garden: List<Plant>, rays: [Ray]) {
  claim garden.size == old garden.size

  // Each plant gathers one unit for each ray that lands on it, and stores no more than that.
  claim every i in 0..garden.size {
    garden[i].gathered == (old garden)[i].gathered + landing_on(i, rays, canopy.of(old garden))
      and garden[i].energy - (old garden)[i].energy <= garden[i].gathered - (old garden)[i].gathered
  }

  // No unit is counted twice, however the plants overlap.
  claim garden.sum(plant => plant.gathered) <= (old garden).sum(plant => plant.gathered) + rays.size

  leaves = canopy.of(garden)
  for ray in rays {
    leaf = leaves.get(ray.landing(leaves)) else continue
    garden[leaf.plant].catch_light(leaf.shoot)
  }
}

spec fn landing_on(plant: Int, rays: [Ray], leaves: Canopy) -> Int {
  rays.count(ray => leaves.get(ray.landing(leaves))?.plant == plant)
}
