// What every change to the garden has to keep to, and the terms that it's stated in.
part of state

pub State is saved_state.Stored {
  fn rules(before: State, after: State, edit tx: saved_state.Tx) {
    gardeners_stay = after.gardeners.all_changes(before.gardeners, (_, was, now) => {
      was is none or was?.password_hash == now?.password_hash
    })

    kept_gardeners = tx.keeps_rule("nobody takes over a gardener's name", gardeners_stay)
    proved require kept_gardeners

    gathered = after.plants.total_change(before.plants, all_light)
    shone = (after.hour - before.hour) * sun.rays_per_hour
    kept_light = tx.keeps_rule("the plants gather no more light than has shone", gathered <= shone)
    proved require kept_light

    is_in_air = after.plants.all_new_values(
      before.plants,
      plant => plant.shoots.values().map(shoot => shoot.cell),
      cells => not cells.any(cell => cell.is_rock()),
    )
    tx.guard_rule("nothing grows into rock", is_in_air)

    // These are proved of every change that the server can save, including any that's added later.
    if not tx.skips_proof {
      proved require if before.is_valid() { after.is_valid() and is_in_air }
      proved require if before.is_valid() {
        is_next_hour(before, after) or is_same_hour(before, after)
      }

      proved require if before.is_within_quota() { after.is_within_quota() }
      proved require keeps_plant_notices(before, after)
      proved require keeps_best_harvests(before, after)
      proved require counts_only_picked_fruit(before, after)
    }
  }
}

fn all_light(plant: Plant) -> Int { plant.gathered }
fn hanging_fruit(plant: Plant) -> Int { plant.fruit.size }

// ## Room, and six plants each

// No shoot is in rock, and no two are in one cell.
pub spec fn State.is_valid(self) -> Bool {
  (every id: PlantId {
    if @plants.row(id) is some(plant) {
      every _, shoot in plant.shoots { not shoot.cell.is_rock() }
    }
  })
    and every i: PlantId, j: PlantId {
      if @plants.row(i) is some(plant) and @plants.row(j) is some(other) {
        every a, shoot in plant.shoots {
          every b, rival in other.shoots {
            if shoot.cell == rival.cell { i == j and a == b }
          }
        }
      }
    }
}

// Nobody has more than six plants.
pub spec fn State.is_within_quota(self) -> Bool {
  every name: Name { count_owned(@plants, name) <= 6 }
}

spec fn count_owned(stored: Plants, owner: Name) -> Int {
  stored.contents().filter((_, plant) => plant.owner == owner).size()
}

// Nobody has more plants than they had.
spec fn adds_no_plants(before: Plants, after: Plants) -> Bool {
  every name: Name { count_owned(after, name) <= count_owned(before, name) }
}

pub proof fn new_garden_is_valid() { claim empty().is_valid() and empty().is_within_quota() }

// ## A change passes one hour, or none

// Each plant has lived through one hour of the sun, or has gone after its 29th night in the dark
// or the last of its life.
spec fn is_next_hour(before: State, after: State) -> Bool {
  after.hour == before.hour + 1
    and after.plants_sown == before.plants_sown
    and (every id: PlantId {
      if before.plants.row(id) is none { after.plants.row(id) is none }
    })
    and every (id, plant) in before.plants.entries() {
      units = daylight.light_for(plant, before.rows(), sun.rays(before.hour))
      dark = hours.nights_in_the_dark(plant, units, before.hour)
      if is_dead(plant.species, hours.age_after(plant, before.hour), dark) {
        after.plants.row(id) is none
      } else {
        after.plants.row(id) is some(lived) and hours.has_lived(plant, lived, units, before.hour)
      }
    }
}

// Between hours no plant gains light, energy, a shoot or a fruit, or gets nearer to dying. One
// that changes hands has no fruit, keeps none of its pruners, and goes to a gardener who accepts
// gifts. A new one is a seedling, with a number that hasn't been used.
spec fn is_same_hour(before: State, after: State) -> Bool {
  after.hour == before.hour and after.plants_sown >= before.plants_sown and every id: PlantId {
    if after.plants.row(id) is some(plant) {
      if before.plants.row(id) is some(was) {
        (plant.owner == was.owner
            or (was.fruit.is_empty()
              and plants.is_given(was, plant, plant.owner)
              and before.gardeners.row(plant.owner)?.accepts_gifts == true))
          and plant.species == was.species
          and plant.root == was.root
          and plant.last_shoot == was.last_shoot
          and plant.nights_since_light == was.nights_since_light
          and plant.age == was.age
          and plant.gathered == was.gathered
          and plant.energy == was.energy
          and plants.keeps_shoots(plant.shoots, was.shoots)
          and plant.fruit_borne == was.fruit_borne
          and every shoot in plant.fruit { was.fruit.has(shoot) }
      } else {
        plants.is_seedling(plant, plant.owner, plant.species, plant.root)
          and before.plants_sown < Int(id) <= after.plants_sown
      }
    }
  }
}

spec fn is_dead(species: Species, age: Int, nights_in_the_dark: Int) -> Bool {
  nights_in_the_dark > 28
    or age >= match species {
      :fern => 56
      :vine => 84
      :tree => 112
    }
}

spec fn State.rows(self) -> [Plant] { @plants.entries().map(entry => entry.1) }

// ## News

// The notices about a gardener's plants stay as they are, unless one of those plants loses a shoot.
pub spec fn keeps_plant_notices(before: State, after: State) -> Bool {
  every owner: Name {
    after.news.has_same_plant_notices(before.news, owner) or any id: PlantId {
      before.plants.row(id) is some(was)
        and was.owner == owner
        and has_lost_a_shoot(was, after.plants.row(id))
    }
  }
}

spec fn has_lost_a_shoot(was: Plant, row: Plant?) -> Bool {
  plant = row else return true
  any number, _ in was.shoots { not plant.shoots.has(number) }
}

// The best harvests in the news stay as they are, until a year ends in which someone has picked.
spec fn keeps_best_harvests(before: State, after: State) -> Bool {
  identical(after.news.best_harvests, before.news.best_harvests)
    or (is_new_year(before, after)
      and any name: Name { before.harvests.this_year.row(name) is not none })
}

spec fn is_new_year(before: State, after: State) -> Bool {
  after.hour != before.hour and after.hour % 252 == 0
}

// ## Fruit

// A gardener's counts change only by what they pick, except that each year's starts at 0.
pub spec fn counts_only_picked_fruit(before: State, after: State) -> Bool {
  every name: Name {
    gained =
      (after.harvests.all_years.row(name) else 0) - (before.harvests.all_years.row(name) else 0)
    (gained == 0 or has_picked(before, after, name, gained))
      and (after.harvests.this_year.row(name) else 0)
        == if is_new_year(before, after) {
          0
        } else {
          (before.harvests.this_year.row(name) else 0) + gained
        }
  }
}

// Just that much fruit has left the garden's plants. All of it was picked from that gardener's.
pub spec fn has_picked(before: State, after: State, by: Name, fruit: Int) -> Bool {
  fruit > 0
    and after.plants.sum_change(before.plants, hanging_fruit) is some(change)
    and change == -fruit
    and every id: PlantId {
      identical(after.plants.row(id), before.plants.row(id))
        or (before.plants.row(id) is some(was)
          and after.plants.row(id) is some(now)
          and was.owner == by
          and plants.is_picked(was, now))
    }
}
