part of daylight

proof fn lands_on_first_leaf(i: Size, garden: [Plant], rays: [Ray], leaves: Canopy) {
  require i < garden.size and canopy.is_canopy_of(garden, leaves)
  claim landing_on(i, rays, leaves) == light_for(garden[i], garden, rays)

  prove every ray in rays {
    (leaves.get(ray.landing(leaves))?.plant == i) == meets_first(ray, garden[i], garden)
  }
}
