// The saved garden, and the changes that can be made to it.
part state/picking, state/rules, state/time
part proofs/quota, proofs/secrets

import error
import server/rules
import server/saved_state
import server/store
import ./calendar { Hour }
import ./canopy
import ./daylight
import ./harvests { Harvests }
import ./hours
import ./names { Name }
import ./news { News, Notice }
import ./plants { Plant, PlantId }
import ./refusal { Refusal }
import ./shaft { Cell, Spot }
import ./species { Species }
import ./sun

const max_gardeners = 100_000
const max_plants_each = 6

pub data Gardener { password_hash: Text, accepts_gifts: Bool = true }

data PlantIndexes { owner: store.Index<Name>, cell: store.Index<Cell> }

PlantIndexes is store.Indexes<PlantId, Plant> {
  fn add_keys(edit self, _id: PlantId, plant: Plant) {
    claim every name: Name {
      @owner.has(name) == ((old @owner).has(name) or name == plant.owner)
    }

    claim every cell: Cell {
      @cell.has(cell)
        == ((old @cell).has(cell) or any _, shoot in plant.shoots { shoot.cell == cell })
    }

    @owner.add(plant.owner)

    // With this, the store refuses any change that puts two plants in one cell.
    for _, shoot in plant.shoots {
      invariant every cell: Cell {
        @cell.has(cell)
          == ((old @cell).has(cell)
            or any id, done in plant.shoots { not _rest.has(id) and done.cell == cell })
      }

      @cell.add_unique(shoot.cell)
    }
  }
}

type Plants = store.Table<PlantId, Plant, store.InMemory, PlantIndexes>

pub type State {
  pub readonly hour: Hour = 0,  // The hour whose light has yet to be absorbed.
  pub readonly gardeners: store.Table<Name, Gardener> = store.Table(),
  pub readonly plants: Plants = store.Table(),
  plants_sown: Size = 0,
  pub readonly news: News = News(),
  pub readonly harvests: Harvests = Harvests(),
}

pub State is store.Tables

pub const database = saved_state.Database<State>.new()

pub fn empty() -> State { State {} }

// Runs `apply` on a draft of the State, and waits until its edits are on disk. If it fails, they're
// discarded.
pub fn change<T: Copy + Owned>(apply: pure fn(edit State) -> T fails Refusal uses nothing) -> T
    fails Refusal {
  database.change(rules.no_caller(), (state, _) => apply(edit state)) catch error.Error(trouble) {
    fail refusal.for_trouble(trouble)
  }
}

// ## Gardeners

pub fn State.add_gardener(edit self, name: Name, password_hash: Str) {
  claim succeeds == (not (old @gardeners).has(name) and (old @gardeners).size() < 100_000)
  claim if succeeds { @gardeners.row(name)?.password_hash == password_hash }
  claim identical(@plants, old @plants)

  if @gardeners.has(name) { fail Refusal.name_taken }
  if @gardeners.size() >= max_gardeners { fail Refusal.too_many_gardeners }
  @gardeners.insert(name, Gardener { password_hash })
}

pub fn State.check_gardener(self, name: Name) {
  if not @gardeners.has(name) { fail Refusal.no_such_gardener }
}

fn State.gardener(self, name: Name) -> Gardener {
  @gardeners.get(name) else fail Refusal.no_such_gardener
}

pub fn State.set_accepts_gifts(edit self, name: Name, accepts_gifts: Bool) {
  @gardeners.put(name, Gardener { ..@gardener(name), accepts_gifts })
}

// ## News

pub fn State.post(edit self, kind: news.Kind, text: Str, speaker: Name? = none) {
  @news.post(kind, Notice { hour: @hour, speaker, text })
}

// ## Plants

pub fn State.plant(self, id: PlantId) -> Plant { @plants.get(id) else fail Refusal.no_such_plant }

// Both lists have the oldest first.
pub fn State.all_plants(self) -> List<Plant> { @plants.all().values() }

pub fn State.plants_of(self, owner: Name) -> List<(PlantId, Plant)> {
  @plants.all_with_key(it => it.owner, owner).to_list()
}

fn State.has_most_plants(self, owner: Name) -> Bool {
  claim result == (count_owned(@plants, owner) >= 6)

  owned = @plants.count_by(it => it.owner, owner)
  prove owned == min(count_owned(@plants, owner), 1 << 50)
  owned >= max_plants_each
}

pub fn State.sow(edit self, owner: Name, species: Species, spot: Spot) -> PlantId {
  claim succeeds == (old self).may_sow(owner, spot)
  claim if (old self).is_valid() { @is_valid() }
  claim if (old self).is_within_quota() { @is_within_quota() }

  root = spot.ground() else fail Refusal.no_ledge
  if @plants.find(it => it.cell, root) is some((id, plant)) {
    fail Refusal.spot_taken(plant.title(id))
  }

  if @has_most_plants(owner) { fail Refusal.too_many_plants(max_plants_each) }

  @plants_sown += 1
  id = PlantId(@plants_sown)
  @plants.insert(id, Plant(owner, species, root))
  proof one_row_moves_one_plant(old @plants, @plants, id)
  id
}

// The spot has a ledge with no shoot on it, and the gardener has fewer than six plants.
pub spec fn State.may_sow(self, owner: Name, spot: Spot) -> Bool {
  count_owned(@plants, owner) < 6 and spot.ground() is some(root) and every id: PlantId {
    if @plants.row(id) is some(plant) {
      every _, shoot in plant.shoots { shoot.cell != root }
    }
  }
}

pub fn State.uproot(edit self, by: Name, id: PlantId) {
  claim succeeds == ((old @plants).row(id) is some(plant) and plant.owner == by)
  claim @plants.differs_only_at(old @plants, id)
  claim adds_no_plants(old @plants, @plants)

  @plant(id).check_owner(by)
  @plants.remove(id)
}

pub fn State.give(edit self, by: Name, recipient: Name, id: PlantId) {
  claim succeeds == (old self).may_give(by, recipient, id)
  claim if (old self).is_valid() { @is_valid() }
  claim if (old self).is_within_quota() { @is_within_quota() }

  // The giver is told the first reason that applies, in the order that NOTES.md gives.
  accepts_gifts = @gardener(recipient).accepts_gifts
  var plant = @plant(id)
  plant.check_offer(by, recipient)
  if not accepts_gifts { fail Refusal.unwanted_gift(recipient) }
  plant.give(by, recipient)
  if @has_most_plants(recipient) { fail Refusal.recipient_full(recipient, max_plants_each) }
  @plants.put(id, plant)
  proof one_row_moves_one_plant(old @plants, @plants, id)
}

pub spec fn State.may_give(self, by: Name, recipient: Name, id: PlantId) -> Bool {
  @gardeners.row(recipient)?.accepts_gifts == true
    and count_owned(@plants, recipient) < 6
    and @plants.row(id) is some(plant)
    and plants.may_give(plant, by, recipient)
}

// Saves a plant that one of its own methods has changed.
pub fn State.save_plant(edit self, id: PlantId, take plant: Plant) {
  claim if (old @plants).row(id)?.owner == (old plant).owner {
    adds_no_plants(old @plants, @plants)
  }

  claim if (old self).is_valid()
      and (old @plants).row(id) is some(was)
      and plants.keeps_shoots((old plant).shoots, was.shoots) {
    @is_valid()
  }

  @plants.put(id, plant)
  proof one_row_moves_one_plant(old @plants, @plants, id)
}
