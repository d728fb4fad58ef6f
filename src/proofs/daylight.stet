part of daylight

proof fn lands_on_first_leaf(i: Size, living: [Plant], rays: [Ray], leaves: Canopy) {
  require i < living.size and canopy.is_canopy_of(living, leaves)
  claim landing_on(i, rays, leaves) == light_for(living[i], living, rays)

  prove every ray in rays {
    (leaves.get(ray.landing(leaves))?.plant == i) == meets_first(ray, living[i], living)
  }
}
