// Finding, sowing, uprooting and saving plants.
part of state

const max_plants_each = 6

pub fn State.plant(self, id: PlantId) -> Plant { @plants.get(id) else fail Refusal.no_such_plant }

// Both lists have the oldest first.
pub fn State.all_plants(self) -> List<Plant> { @plants.all().values() }

pub fn State.plants_of(self, owner: Name) -> List<(PlantId, Plant)> {
  @plants.all_with_key(it => it.owner, owner).to_list()
}

fn State.has_most_plants(self, owner: Name) -> Bool {
  claim result == (count_owned(@plants, owner) >= 6)

  owned = @plants.count_by(it => it.owner, owner)
  prove owned == min(count_owned(@plants, owner), 1 << 50)
  owned >= max_plants_each
}

pub fn State.sow(edit self, owner: Name, species: Species, spot: Spot) -> PlantId {
  claim succeeds == (old self).may_sow(owner, spot)
  claim if (old self).is_valid() { @is_valid() }
  claim if (old self).is_within_quota() { @is_within_quota() }

  root = spot.ground() else fail Refusal.no_ledge
  if @plants.find(it => it.cell, root) is some((id, plant)) {
    fail Refusal.spot_taken(plant.title(id))
  }

  if @has_most_plants(owner) { fail Refusal.too_many_plants(max_plants_each) }

  @plants_sown += 1
  id = PlantId(@plants_sown)
  @plants.insert(id, Plant(owner, species, root))
  proof one_row_moves_one_plant(old @plants, @plants, id)
  id
}

// The spot has a ledge with no shoot on it, and the gardener has fewer than six plants.
pub spec fn State.may_sow(self, owner: Name, spot: Spot) -> Bool {
  count_owned(@plants, owner) < 6 and spot.ground() is some(root) and every id: PlantId {
    if @plants.row(id) is some(plant) {
      every _, shoot in plant.shoots { shoot.cell != root }
    }
  }
}

pub fn State.uproot(edit self, by: Name, id: PlantId) {
  claim succeeds == ((old @plants).row(id) is some(plant) and plant.owner == by)
  claim @plants.differs_only_at(old @plants, id)
  claim adds_no_plants(old @plants, @plants)

  @plant(id).check_owner(by)
  @plants.remove(id)
}

// Saves a plant that one of its own methods has changed.
pub fn State.save_plant(edit self, id: PlantId, take plant: Plant) {
  claim if (old @plants).row(id)?.owner == (old plant).owner {
    adds_no_plants(old @plants, @plants)
  }

  claim if (old self).is_valid()
      and (old @plants).row(id) is some(was)
      and plants.keeps_shoots((old plant).shoots, was.shoots) {
    @is_valid()
  }

  @plants.put(id, plant)
  proof one_row_moves_one_plant(old @plants, @plants, id)
}
