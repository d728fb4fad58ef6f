// The saved garden, and the changes that can be made to it.
part state/rules
part proofs/quota, proofs/secrets

import error
import server/rules
import server/saved_state
import server/store
import ./calendar { Hour }
import ./canopy
import ./daylight
import ./harvests { Harvests }
import ./hours
import ./names { Name }
import ./news { News, Notice }
import ./plants { Plant, PlantId }
import ./refusal { Refusal }
import ./shaft { Cell, Spot }
import ./species { Species }
import ./sun

const max_gardeners = 100_000
const max_plants_each = 6

pub data Gardener { password_hash: Text, accepts_gifts: Bool = true }

data PlantIndexes { owner: store.Index<Name>, cell: store.Index<Cell> }

PlantIndexes is store.Indexes<PlantId, Plant> {
  fn add_keys(edit self, _id: PlantId, plant: Plant) {
    claim every name: Name {
      @owner.has(name) == ((old @owner).has(name) or name == plant.owner)
    }

    claim every cell: Cell {
      @cell.has(cell)
        == ((old @cell).has(cell) or any _, shoot in plant.shoots { shoot.cell == cell })
    }

    @owner.add(plant.owner)

    // With this, the store refuses any change that puts two plants in one cell.
    for _, shoot in plant.shoots {
      invariant every cell: Cell {
        @cell.has(cell)
          == ((old @cell).has(cell)
            or any id, done in plant.shoots { not _rest.has(id) and done.cell == cell })
      }

      @cell.add_unique(shoot.cell)
    }
  }
}

type Plants = store.Table<PlantId, Plant, store.InMemory, PlantIndexes>

pub type State {
  pub readonly hour: Hour = 0,  // The hour whose light has yet to be absorbed.
  pub readonly gardeners: store.Table<Name, Gardener> = store.Table(),
  pub readonly plants: Plants = store.Table(),
  plants_sown: Size = 0,
  pub readonly news: News = News(),
  pub readonly harvests: Harvests = Harvests(),
}

pub State is store.Tables

pub const database = saved_state.Database<State>.new()

pub fn empty() -> State { State {} }

// Runs `apply` on a draft of the State, and waits until its edits are on disk. If it fails, they're
// discarded.
pub fn change<T: Copy + Owned>(apply: pure fn(edit State) -> T fails Refusal uses nothing) -> T
    fails Refusal {
  database.change(rules.no_caller(), (state, _) => apply(edit state)) catch error.Error(trouble) {
    fail refusal.for_trouble(trouble)
  }
}

// ## Gardeners

pub fn State.add_gardener(edit self, name: Name, password_hash: Str) {
  claim succeeds == (not (old @gardeners).has(name) and (old @gardeners).size() < 100_000)
  claim if succeeds { @gardeners.row(name)?.password_hash == password_hash }
  claim identical(@plants, old @plants)

  if @gardeners.has(name) { fail Refusal.name_taken }
  if @gardeners.size() >= max_gardeners { fail Refusal.too_many_gardeners }
  @gardeners.insert(name, Gardener { password_hash })
}

pub fn State.check_gardener(self, name: Name) {
  if not @gardeners.has(name) { fail Refusal.no_such_gardener }
}

fn State.gardener(self, name: Name) -> Gardener {
  @gardeners.get(name) else fail Refusal.no_such_gardener
}

pub fn State.set_accepts_gifts(edit self, name: Name, accepts_gifts: Bool) {
  @gardeners.put(name, Gardener { ..@gardener(name), accepts_gifts })
}

// ## News

pub fn State.post(edit self, kind: news.Kind, text: Str, speaker: Name? = none) {
  @news.post(kind, Notice { hour: @hour, speaker, text })
}

// ## Plants

pub fn State.plant(self, id: PlantId) -> Plant { @plants.get(id) else fail Refusal.no_such_plant }

// Both lists have the oldest first.
pub fn State.all_plants(self) -> List<Plant> { @plants.all().values() }

pub fn State.plants_of(self, owner: Name) -> List<(PlantId, Plant)> {
  @plants.all_with_key(it => it.owner, owner).to_list()
}

fn State.has_most_plants(self, owner: Name) -> Bool {
  claim result == (count_owned(@plants, owner) >= 6)

  owned = @plants.count_by(it => it.owner, owner)
  prove owned == min(count_owned(@plants, owner), 1 << 50)
  owned >= max_plants_each
}

pub fn State.sow(edit self, owner: Name, species: Species, spot: Spot) -> PlantId {
  claim succeeds == (old self).may_sow(owner, spot)
  claim if (old self).is_valid() { @is_valid() }
  claim if (old self).is_within_quota() { @is_within_quota() }

  root = spot.ground() else fail Refusal.no_ledge
  if @plants.find(it => it.cell, root) is some((id, plant)) {
    fail Refusal.spot_taken(plant.title(id))
  }

  if @has_most_plants(owner) { fail Refusal.too_many_plants(max_plants_each) }

  @plants_sown += 1
  id = PlantId(@plants_sown)
  @plants.insert(id, Plant(owner, species, root))
  proof one_row_moves_one_plant(old @plants, @plants, id)
  id
}

// The spot has a ledge with no shoot on it, and the gardener has fewer than six plants.
pub spec fn State.may_sow(self, owner: Name, spot: Spot) -> Bool {
  count_owned(@plants, owner) < 6 and spot.ground() is some(root) and every id: PlantId {
    if @plants.row(id) is some(plant) {
      every _, shoot in plant.shoots { shoot.cell != root }
    }
  }
}

pub fn State.uproot(edit self, by: Name, id: PlantId) {
  claim succeeds == ((old @plants).row(id) is some(plant) and plant.owner == by)
  claim @plants.differs_only_at(old @plants, id)
  claim adds_no_plants(old @plants, @plants)

  @plant(id).check_owner(by)
  @plants.remove(id)
}

pub fn State.give(edit self, by: Name, recipient: Name, id: PlantId) {
  claim succeeds == (old self).may_give(by, recipient, id)
  claim if (old self).is_valid() { @is_valid() }
  claim if (old self).is_within_quota() { @is_within_quota() }

  // The giver is told the first reason that applies, in the order that NOTES.md gives.
  accepts_gifts = @gardener(recipient).accepts_gifts
  var plant = @plant(id)
  plant.check_offer(by, recipient)
  if not accepts_gifts { fail Refusal.unwanted_gift(recipient) }
  plant.give(by, recipient)
  if @has_most_plants(recipient) { fail Refusal.recipient_full(recipient, max_plants_each) }
  @plants.put(id, plant)
  proof one_row_moves_one_plant(old @plants, @plants, id)
}

pub spec fn State.may_give(self, by: Name, recipient: Name, id: PlantId) -> Bool {
  @gardeners.row(recipient)?.accepts_gifts == true
    and count_owned(@plants, recipient) < 6
    and @plants.row(id) is some(plant)
    and plants.may_give(plant, by, recipient)
}

// Picks the fruit of the chosen plant, or with none, of all the gardener's. Returns how much.
pub fn State.harvest(edit self, by: Name, chosen: PlantId?) -> Size {
  claim succeeds == (old self).may_harvest(by, chosen)
  claim if succeeds {
    has_picked(old self, self, by, result) and @harvests.has_added(old @harvests, by, result)
  }

  claim if succeeds {
    every id: PlantId {
      if (old @plants).row(id) is some(was) and is_harvested(id, was, by, chosen) {
        @plants.row(id) is some(now) and plants.is_picked(was, now)
      } else {
        identical(@plants.row(id), (old @plants).row(id))
      }
    }
  }

  claim if fails { identical(self, old self) }
  claim adds_no_plants(old @plants, @plants)

  picked = pick_fruit(edit @plants, by, chosen)
  if picked == 0 { fail Refusal.no_fruit }
  @harvests.add(by, picked)
  picked
}

fn pick_fruit(edit garden: Plants, by: Name, chosen: PlantId?) -> Size {
  claim succeeds == if chosen is some(id) { (old garden).row(id)?.owner == by } else { true }
  claim if fails or result == 0 { identical(garden, old garden) }
  claim adds_no_plants(old garden, garden)
  claim if succeeds {
    garden.sum_change(old garden, hanging_fruit) is some(change) and change == -result
  }

  claim if succeeds {
    every id: PlantId {
      if (old garden).row(id) is some(was) and is_harvested(id, was, by, chosen) {
        result > 0 and garden.row(id) is some(now) and plants.is_picked(was, now)
      } else {
        identical(garden.row(id), (old garden).row(id))
      }
    }
  }

  claim if succeeds and result > 0 {
    any id: PlantId {
      (old garden).row(id) is some(was) and is_harvested(id, was, by, chosen)
    }
  }

  ids: List<PlantId> = match chosen {
    some(id) => [id]
    none => garden.all_with_key(it => it.owner, by).keys()
  }

  var picked: Size = 0
  for done, id in ids {
    invariant if picked == 0 { identical(garden, old garden) }
    invariant adds_no_plants(old garden, garden)

    // All that has been counted so far has come off a plant.
    invariant garden.sum_change(old garden, hanging_fruit) is some(change) and change == -picked
    invariant every other: PlantId {
      if ids[..done].has(other) and (old garden).row(other) is some(was) and was.fruit.size > 0 {
        picked > 0 and garden.row(other) is some(now) and plants.is_picked(was, now)
      } else {
        identical(garden.row(other), (old garden).row(other))
      }
    }

    invariant every i in 0..done { (old garden).row(ids[i])?.owner == by }
    invariant picked == 0
      or any i in 0..done { (old garden).row(ids[i]) is some(was) and was.fruit.size > 0 }

    var plant = garden.get(id) else fail Refusal.no_such_plant
    fruit = plant.pick(by)
    if fruit > 0 { garden.put(id, plant) }
    picked += fruit
  }

  picked
}

pub spec fn State.may_harvest(self, by: Name, chosen: PlantId?) -> Bool {
  any id: PlantId {
    @plants.row(id) is some(plant) and is_harvested(id, plant, by, chosen)
  }
}

// The plant has fruit, is the gardener's own, and is one that they asked for.
pub spec fn is_harvested(id: PlantId, plant: Plant, by: Name, chosen: PlantId?) -> Bool {
  plant.fruit.size > 0 and plant.owner == by and (chosen is none or chosen == id)
}

// Saves a plant that one of its own methods has changed.
pub fn State.save_plant(edit self, id: PlantId, take plant: Plant) {
  claim if (old @plants).row(id)?.owner == (old plant).owner {
    adds_no_plants(old @plants, @plants)
  }

  claim if (old self).is_valid()
      and (old @plants).row(id) is some(was)
      and plants.keeps_shoots((old plant).shoots, was.shoots) {
    @is_valid()
  }

  @plants.put(id, plant)
  proof one_row_moves_one_plant(old @plants, @plants, id)
}

// ## Time

pub fn State.pass_hour(edit self) {
  claim if (old self).is_valid() { @is_valid() and is_next_hour(old self, self) }
  claim @hour == old @hour + 1
  claim @light_gained(old self) is some(units) and units <= sun.rays_per_hour
  claim identical(@gardeners, old @gardeners) and @plants_sown == old @plants_sown
  claim keeps_plant_notices(old self, self) and counts_only_picked_fruit(old self, self)
  claim keeps_best_harvests(old self, self)
  claim adds_no_plants(old @plants, @plants)

  var living = @all_plants()
  prove identical(living, @rows())
  prove if @is_valid() { canopy.is_in_air(living) and canopy.is_apart(living) }
  hours.pass(edit living, @hour)
  prove if @is_valid() {
    every i, plant in @rows() {
      hours.has_lived(plant, living[i], daylight.light_for(plant, @rows(), sun.rays(@hour)), @hour)
    }
  }

  @hour += 1
  if @hour % calendar.hours_per_year == 0 { @end_year() }
  if @hour % calendar.hours_per_season == 0 {
    @post(:public, "It's {calendar.season(@hour).name} now.")
  }

  @save_living(living)
}

// `@hour` is the first of the new year.
fn State.end_year(edit self) {
  (fruit, gardeners) = @harvests.best() else return
  year = @hour / calendar.hours_per_year
  text = "The best harvest of year {year} was {fruit} fruit, by {gardeners.join(", ")}."
  @post(:best_harvest, text)
  @harvests.start_year()
}

// `living` has what each of the garden's plants has become, with the oldest first.
fn State.save_living(edit self, living: [Plant]) {
  proved require living.size == @plants.entries().size
  proved require every i, entry in @plants.entries() { living[i].owner == entry.1.owner }
  claim every i, entry in (old @plants).entries() {
    is_saved(living[i], entry.1, @plants.row(entry.0))
  }

  claim every id: PlantId {
    if (old @plants).row(id) is none { @plants.row(id) is none }
  }

  claim @light_gained(old self) is some(units)
    and units
      <= living.sum(plant => plant.gathered) - (old self).rows().sum(plant => plant.gathered)

  claim if canopy.is_in_air(living) and canopy.is_apart(living) { @is_valid() }
  claim @hour == old @hour
    and identical(@gardeners, old @gardeners)
    and identical(@harvests, old @harvests)
    and @plants_sown == old @plants_sown

  claim keeps_plant_notices(old self, self)
  claim adds_no_plants(old @plants, @plants)

  spec rows = @plants.entries()
  for position, id in @plants.all().keys() {
    invariant every i in 0..position { is_saved(living[i], rows[i].1, @plants.row(rows[i].0)) }
    invariant @light_gained(old self) is some(units)
      and units
        <= living[..position].sum(plant => plant.gathered)
          - (old self).rows()[..position].sum(plant => plant.gathered)
    invariant every i in position..rows.size { identical(@plants.row(rows[i].0), some(rows[i].1)) }
    invariant adds_no_plants(old @plants, @plants)

    // Only those whose plants have died are told anything.
    invariant every owner: Name {
      @news.has_same_plant_notices(old @news, owner) or any i in 0..position {
        living[i].owner == owner and cause_of_death(living[i]) is not none
      }
    }

    plant = living[position]
    if cause_of_death(plant) is some(cause) {
      @plants.remove(id)
      @post(:plant_loss(plant.owner), "Your {plant.short_name(id)} has {cause}.")
    } else if @plants.get(id) != plant {
      @plants.put(id, plant)  // In most hours most plants are in the dark, and needn't be written.
    }
  }

  // Each plant that is left has the shoots of one in `living`, so the garden stays valid.
  prove every id: PlantId {
    if @plants.row(id) is some(plant) {
      any i in 0..rows.size { rows[i].0 == id and plant.shoots == living[i].shoots }
    }
  }
}

// Returns none if the plant lives on.
fn cause_of_death(plant: Plant) -> Str? {
  if plant.has_withered() { return "withered, after a year in the dark" }
  if plant.nights_left() <= 0 { "died of old age" } else { none }
}

spec fn is_saved(plant: Plant, was: Plant, row: Plant?) -> Bool {
  if is_dead(plant.species, plant.age, plant.nights_since_light) {
    row is none
  } else {
    identical(row, some(plant)) or (identical(row, some(was)) and was == plant)
  }
}

spec fn State.light_gained(self, before: State) -> Int? {
  @plants.sum_change(before.plants, all_light)
}
