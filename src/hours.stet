// What one hour does to the plants: they catch light, they grow, and after the day's last they
// sleep.
part proofs/hours

import ./calendar { Hour }
import ./canopy
import ./daylight
import ./growth
import ./plants { Plant }
import ./sun

pub fn pass(edit living: List<Plant>, hour: Hour) {
  claim living.size == old living.size
  claim if canopy.is_apart(old living) {
    every i, plant in old living {
      has_lived(plant, living[i], daylight.light_for(plant, old living, sun.rays(hour)), hour)
    }
  }

  claim living.sum(plant => plant.gathered)
    <= (old living).sum(plant => plant.gathered) + sun.rays_per_hour
  claim if canopy.is_in_air(old living) { canopy.is_in_air(living) }
  claim if canopy.is_apart(old living) { canopy.is_apart(living) }

  daylight.shine(edit living, sun.rays(hour))
  proof same_shoots_stay_in_place(old living, living)
  spec lit = living
  growth.grow(edit living)
  spec grown = living
  if calendar.hour_of_day(hour + 1) == 0 {
    for edit plant in living { plant.sleep() }
  }

  proof same_shoots_stay_in_place(grown, living)
  prove every i, plant in old living {
    if canopy.is_apart(old living) {
      has_lived(plant, living[i], daylight.light_for(plant, old living, sun.rays(hour)), hour)
    }
  } by {
    steps_make_an_hour(
      plant,
      lit[i],
      grown[i],
      living[i],
      daylight.light_for(plant, old living, sun.rays(hour)),
      hour,
    )
  }
}

// It has gathered those units and no others. It keeps every shoot and fruit, and if it has one more
// of either, it paid for that from its store.
pub spec fn has_lived(before: Plant, after: Plant, units: Int, hour: Hour) -> Bool {
  opaque

  new_shoots = after.shoots.size - before.shoots.size
  stored = plants.with_light(before, units)
  bears_fruit = before.shoots.size >= before.species.max_shoots
    and stored >= 12 * before.species.cost
    and any id, _ in before.shoots { not before.fruit.has(id) }
  plants.keeps_choices(before, after)
    and after.gathered == before.gathered + units
    and after.nights_since_light == nights_in_the_dark(before, units, hour)
    and after.age == age_after(before, hour)
    and plants.keeps_shoots(before.shoots, after.shoots)
    and (new_shoots == 0 or new_shoots == 1)
    and (if bears_fruit {
      new_shoots == 0
        and after.energy == stored - 12 * before.species.cost
        and after.fruit_borne == before.fruit_borne + 1
        and after.fruit.size == before.fruit.size + 1
        and every id in before.fruit { after.fruit.has(id) }
    } else {
      plants.has_same_fruit(before, after)
        and after.energy == stored - if new_shoots == 1 { before.species.cost } else { 0 }
    })
    and every id, shoot in after.shoots {
      before.shoots.has(id)
        or (id > before.last_shoot
          and shoot.parent is some(parent)
          and growth.can_get_to(before, parent, shoot.cell))
    }
}

pub spec fn nights_in_the_dark(before: Plant, units: Int, hour: Hour) -> Int {
  (if units > 0 { 0 } else { before.nights_since_light }) + if hour % 9 == 8 { 1 } else { 0 }
}

pub spec fn age_after(before: Plant, hour: Hour) -> Int {
  before.age + if hour % 9 == 8 { 1 } else { 0 }
}
