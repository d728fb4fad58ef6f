// The passing hour, with the deaths and the news that it brings.
part of state

pub fn State.pass_hour(edit self) {
  claim if (old self).is_valid() { @is_valid() and is_next_hour(old self, self) }
  claim @hour == old @hour + 1
  claim @light_gained(old self) is some(units) and units <= sun.rays_per_hour
  claim identical(@gardeners, old @gardeners) and @plants_sown == old @plants_sown
  claim keeps_plant_notices(old self, self) and counts_only_picked_fruit(old self, self)
  claim keeps_best_harvests(old self, self)
  claim adds_no_plants(old @plants, @plants)

  var living = @all_plants()
  prove identical(living, @rows())
  prove if @is_valid() { canopy.is_in_air(living) and canopy.is_apart(living) }
  hours.pass(edit living, @hour)
  prove if @is_valid() {
    every i, plant in @rows() {
      hours.has_lived(plant, living[i], daylight.light_for(plant, @rows(), sun.rays(@hour)), @hour)
    }
  }

  @hour += 1
  if @hour % calendar.hours_per_year == 0 { @end_year() }
  if @hour % calendar.hours_per_season == 0 {
    @post(:public, "It's {calendar.season(@hour).name} now.")
  }

  @save_living(living)
}

// `@hour` is the first of the new year.
fn State.end_year(edit self) {
  (fruit, gardeners) = @harvests.best() else return
  year = @hour / calendar.hours_per_year
  text = "The best harvest of year {year} was {fruit} fruit, by {gardeners.join(", ")}."
  @post(:best_harvest, text)
  @harvests.start_year()
}

// `living` has what each of the garden's plants has become, with the oldest first.
fn State.save_living(edit self, living: [Plant]) {
  proved require living.size == @plants.entries().size
  proved require every i, entry in @plants.entries() { living[i].owner == entry.1.owner }
  claim every i, entry in (old @plants).entries() {
    is_saved(living[i], entry.1, @plants.row(entry.0))
  }

  claim every id: PlantId {
    if (old @plants).row(id) is none { @plants.row(id) is none }
  }

  claim @light_gained(old self) is some(units)
    and units
      <= living.sum(plant => plant.gathered) - (old self).rows().sum(plant => plant.gathered)

  claim if canopy.is_in_air(living) and canopy.is_apart(living) { @is_valid() }
  claim @hour == old @hour
    and identical(@gardeners, old @gardeners)
    and identical(@harvests, old @harvests)
    and identical(@news.best_harvests, (old @news).best_harvests)
    and @plants_sown == old @plants_sown

  claim keeps_plant_notices(old self, self)
  claim adds_no_plants(old @plants, @plants)

  spec rows = @plants.entries()
  for position, id in @plants.all().keys() {
    invariant every i in 0..position { is_saved(living[i], rows[i].1, @plants.row(rows[i].0)) }
    invariant @light_gained(old self) is some(units)
      and units
        <= living[..position].sum(plant => plant.gathered)
          - (old self).rows()[..position].sum(plant => plant.gathered)
    invariant every i in position..rows.size { identical(@plants.row(rows[i].0), some(rows[i].1)) }
    invariant identical(@news.best_harvests, (old @news).best_harvests)
    invariant adds_no_plants(old @plants, @plants)

    // Only those whose plants have died are told anything.
    invariant every owner: Name {
      @news.has_same_plant_notices(old @news, owner) or any i in 0..position {
        living[i].owner == owner and cause_of_death(living[i]) is not none
      }
    }

    plant = living[position]
    if cause_of_death(plant) is some(cause) {
      @plants.remove(id)
      @post(:plant_loss(plant.owner), "Your {plant.short_name(id)} has {cause}.")
    } else if @plants.get(id) != plant {
      @plants.put(id, plant)  // In most hours most plants are in the dark, and needn't be written.
    }
  }

  // Each plant that is left has the shoots of one in `living`, so the garden stays valid.
  prove every id: PlantId {
    if @plants.row(id) is some(plant) {
      any i in 0..rows.size { rows[i].0 == id and plant.shoots == living[i].shoots }
    }
  }
}

// Returns none if the plant lives on.
fn cause_of_death(plant: Plant) -> Str? {
  if plant.has_withered() { return "withered, after a year in the dark" }
  if plant.nights_left() <= 0 { "died of old age" } else { none }
}

spec fn is_saved(plant: Plant, was: Plant, row: Plant?) -> Bool {
  if is_dead(plant.species, plant.age, plant.nights_since_light) {
    row is none
  } else {
    identical(row, some(plant)) or (identical(row, some(was)) and was == plant)
  }
}

spec fn State.light_gained(self, before: State) -> Int? {
  @plants.sum_change(before.plants, all_light)
}
