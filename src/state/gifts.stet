// Giving a plant to another gardener, and turning gifts away.
part of state

pub fn State.set_accepts_gifts(edit self, name: Name, accepts_gifts: Bool) {
  @gardeners.put(name, Gardener { ..@gardener(name), accepts_gifts })
}

pub fn State.give(edit self, by: Name, recipient: Name, id: PlantId) {
  claim succeeds == (old self).may_give(by, recipient, id)
  claim if (old self).is_valid() { @is_valid() }
  claim if (old self).is_within_quota() { @is_within_quota() }

  // The giver is told the first reason that applies, in the order that NOTES.md gives.
  accepts_gifts = @gardener(recipient).accepts_gifts
  var plant = @plant(id)
  plant.check_offer(by, recipient)
  if not accepts_gifts { fail Refusal.unwanted_gift(recipient) }
  plant.give(by, recipient)
  if @has_most_plants(recipient) { fail Refusal.recipient_full(recipient, max_plants_each) }
  @plants.put(id, plant)
  proof one_row_moves_one_plant(old @plants, @plants, id)
}

pub spec fn State.may_give(self, by: Name, recipient: Name, id: PlantId) -> Bool {
  @gardeners.row(recipient)?.accepts_gifts == true
    and count_owned(@plants, recipient) < 6
    and @plants.row(id) is some(plant)
    and plants.may_give(plant, by, recipient)
}
