// One plant, and the rules for changing it. Other modules can't write its fields.
import server/store
import ./calendar
import ./names { Name }
import ./refusal { Refusal }
import ./shaft { Cell }
import ./species { Species }

const max_pruners = 20

pub type PlantId = distinct Int

// A plant's shoots are numbered as they grow, and a number is never used again.
pub type ShootId = Size
pub const base: ShootId = 1

// A shoot is a length of stem with one leaf, and fills one cell. Only the base has no parent.
pub data Shoot {
  parent: ShootId?,
  cell: Cell,
  recent_light: Size = 0,  // What its leaf has caught, halved each night.
}

pub type Plant {
  pub readonly owner: Name,
  pub readonly species: Species,
  pub readonly root: Cell,
  pub readonly shoots: Map<ShootId, Shoot>,
  pub readonly energy: Size,
  pub readonly gathered: Size = 0,            // All the light that it has ever caught.
  pub readonly nights_since_light: Size = 0,  // Or since it was sown, if it has caught none.
  pub readonly last_shoot: ShootId = base,
  pub readonly pruners: Set<Name> = Set(),   // Who the owner has allowed to prune it.
  pub readonly stake: Cell? = none,          // The top of a pole that stands on the ledge below.
  pub readonly fruit: Set<ShootId> = Set(),  // The shoots that have one.
  pub readonly fruit_borne: Size = 0,        // All that it has ever had.
  pub readonly age: Size = 0,                // In nights.
}
  // Every shoot and fruit that it has ever grown was paid for, by its seed or by light that it
  // caught.
  claim @energy + (@last_shoot - base) * @species.cost + @fruit_borne * @species.fruit_cost()
    <= @species.seed_energy() + @gathered

  // Every fruit was counted in that, and hangs on a shoot that's still there.
  claim @fruit.size <= @fruit_borne
  claim every id in @fruit { @shoots.has(id) }

  claim @shoots.has(base)

  // Every shoot was counted in that, and grows from an older one that's still there.
  claim every id, shoot in @shoots {
    base <= id <= @last_shoot
      and if shoot.parent is some(parent) {
        parent < id and @shoots.has(parent)
      } else {
        id == base
      }
  }

  // Only pruning takes a shoot away or moves it, and only the owner's word changes who may prune it
  // or whose it is.
  claim every method except [prune] { keeps_shoots((old self).shoots, @shoots) }
  claim every method except [allow, revoke, give] { @pruners == old @pruners }
  claim every method except [give] { @owner == old @owner }

pub spec fn keeps_shoots(before: Map<ShootId, Shoot>, after: Map<ShootId, Shoot>) -> Bool {
  every id, shoot in before {
    after.get(id) is some(kept) and kept.parent == shoot.parent and kept.cell == shoot.cell
  }
}

// No shoot has come, gone or moved.
pub spec fn has_same_shoots(before: Plant, after: Plant) -> Bool {
  after.last_shoot == before.last_shoot
    and after.shoots.size == before.shoots.size
    and keeps_shoots(before.shoots, after.shoots)
    and keeps_shoots(after.shoots, before.shoots)
}

// No fruit has come or gone.
pub spec fn has_same_fruit(before: Plant, after: Plant) -> Bool {
  identical(after.fruit, before.fruit) and after.fruit_borne == before.fruit_borne
}

// All that a gardener chose for it is as it was.
pub spec fn keeps_choices(before: Plant, after: Plant) -> Bool {
  after.owner == before.owner
    and after.species == before.species
    and after.root == before.root
    and after.stake == before.stake
    and identical(after.pruners, before.pruners)
}

pub Plant is store.Row
pub Plant is Equal

pub fn Plant.new(owner: Name, species: Species, root: Cell) -> Plant {
  var shoots = Map<ShootId, Shoot>()
  shoots[base] = Shoot { parent: none, cell: root }
  Plant { owner, species, root, shoots, energy: species.seed_energy() }
}

// A seedling has one shoot, its seed's energy and a whole year to find light. Nobody else may prune
// it.
pub spec fn is_seedling(plant: Plant, owner: Name, species: Species, root: Cell) -> Bool {
  plant.owner == owner
    and plant.species == species
    and plant.root == root
    and plant.last_shoot == base
    and plant.shoots.get(base) == Shoot { parent: none, cell: root, recent_light: 0 }
    and plant.energy == 3 * species.cost
    and plant.gathered == 0
    and plant.nights_since_light == 0
    and plant.age == 0
    and plant.pruners.is_empty()
    and plant.stake is none
    and plant.fruit.is_empty()
    and plant.fruit_borne == 0
}

// Names it where its owner is understood, as in "fern 3".
pub fn Plant.short_name(self, id: PlantId) -> Text { "{@species.name} {Int(id)}" }

// Names it for other gardeners, as in "ann's fern 3".
pub fn Plant.title(self, id: PlantId) -> Text { "{@owner}'s {@short_name(id)}" }

// ## Light

// Takes in one unit of light, which has landed on that shoot's leaf.
pub fn Plant.catch_light(edit self, id: ShootId) {
  require @shoots.has(id)
  claim has_caught(old self, self, 1) and not @has_withered()
  claim every other, shoot in @shoots {
    shoot.recent_light == (old @shoots)[other].recent_light + if other == id { 1 } else { 0 }
  }

  @shoots[id].recent_light += 1
  @gathered += 1
  @nights_since_light = 0
  if @energy < @species.max_energy() { @energy += 1 }
}

// It has taken in that many units, and stored as many as it had room for.
pub spec fn has_caught(before: Plant, after: Plant, units: Int) -> Bool {
  keeps_choices(before, after)
    and has_same_shoots(before, after)
    and has_same_fruit(before, after)
    and after.gathered == before.gathered + units
    and after.energy == with_light(before, units)
    and after.nights_since_light == if units > 0 { 0 } else { before.nights_since_light }
    and after.age == before.age
}

pub spec fn with_light(plant: Plant, units: Int) -> Int {
  plant.energy + min(units, max(12 * plant.species.cost - plant.energy, 0))
}

pub fn Plant.sleep(edit self) {
  claim has_slept(old self, self, 1)
  claim every id, shoot in @shoots { shoot.recent_light == (old @shoots)[id].recent_light / 2 }

  ids = @shoots.keys()
  for done, id in ids {
    invariant every i, each_id in ids {
      was = (old @shoots)[each_id].recent_light
      @shoots.get(each_id)?.recent_light == if i < done { was / 2 } else { was }
    }

    @shoots[id].recent_light /= 2
  }

  @nights_since_light += 1
  @age += 1
}

// Sleep costs it nothing.
pub spec fn has_slept(before: Plant, after: Plant, nights: Int) -> Bool {
  keeps_choices(before, after)
    and has_same_shoots(before, after)
    and has_same_fruit(before, after)
    and after.energy == before.energy
    and after.gathered == before.gathered
    and after.nights_since_light == before.nights_since_light + nights
    and after.age == before.age + nights
}

// A plant that's lit on just one day of each year survives.
pub fn Plant.has_withered(self) -> Bool { @nights_since_light > calendar.days_per_year }

// It dies of old age on the last of these.
pub fn Plant.nights_left(self) -> Int { @species.life() - @age }

pub fn Plant.recent_light(self) -> Int { @shoots.values().sum(shoot => shoot.recent_light) }

// ## Growth

pub fn Plant.can_sprout(self) -> Bool {
  @energy >= @species.cost and @shoots.size < @species.max_shoots
}

pub fn Plant.can_reach(self, cell: Cell) -> Bool {
  east = cell.x - @root.x
  south = cell.y - @root.y
  east * east + south * south <= @species.spread * @species.spread
    and -@species.droop <= cell.level - @root.level <= @species.rise
    and cell.level <= shaft.top_growing_level
}

// The cell is in the air, and within the plant's spread, rise and droop.
pub spec fn is_in_reach(plant: Plant, cell: Cell) -> Bool {
  (east, south) = (cell.x - plant.root.x, cell.y - plant.root.y)
  not cell.is_rock()
    and east * east + south * south <= plant.species.spread * plant.species.spread
    and plant.root.level - plant.species.droop <= cell.level
    and cell.level <= min(plant.root.level + plant.species.rise, 14)
}

pub fn Plant.sprout(edit self, parent: ShootId, cell: Cell) -> ShootId {
  proved require @can_sprout() and @shoots.has(parent)
  claim has_sprouted(old self, self) and result == @last_shoot
  claim @shoots.get(result) == Shoot { parent, cell }

  @energy -= @species.cost
  @last_shoot += 1
  @shoots[@last_shoot] = Shoot { parent, cell }
  @last_shoot
}

// It has paid in full for one new shoot, which has the next number, and it keeps all the others.
pub spec fn has_sprouted(before: Plant, after: Plant) -> Bool {
  keeps_choices(before, after)
    and has_same_fruit(before, after)
    and after.energy == before.energy - before.species.cost
    and after.gathered == before.gathered
    and after.nights_since_light == before.nights_since_light
    and after.age == before.age
    and after.last_shoot == before.last_shoot + 1
    and after.shoots.has(after.last_shoot)
    and after.shoots.size == before.shoots.size + 1
    and after.shoots.size <= before.species.max_shoots
    and every id: ShootId {
      id == after.last_shoot or after.shoots.get(id) == before.shoots.get(id)
    }
}

// Moves its stake, or with none, takes it out.
pub fn Plant.set_stake(edit self, by: Name, top: Cell?) {
  claim succeeds == may_stake(old self, by, top)
  claim if succeeds { by == @owner and is_staked(old self, self, top) }
  claim if fails { identical(self, old self) }

  @check_owner(by)
  if top is some(cell) {
    if cell.is_rock() { fail Refusal.in_rock }
    if not @can_reach(cell) { fail Refusal.out_of_reach }
  }

  @stake = top
}

pub spec fn may_stake(plant: Plant, by: Name, top: Cell?) -> Bool {
  by == plant.owner and if top is some(cell) { is_in_reach(plant, cell) }
}

pub spec fn is_staked(before: Plant, after: Plant, top: Cell?) -> Bool {
  identical(after, Plant { ..before, stake: top })
}

// ## Fruit

// A full-grown plant spends a full store on a fruit, if it has a shoot without one.
pub fn Plant.bear_fruit(edit self) {
  claim if can_fruit(old self) { has_fruited(old self, self) } else { identical(self, old self) }

  if @shoots.size < @species.max_shoots or @energy < @species.fruit_cost() { return }
  bare = @shoots.keys().filter(id => not @fruit.has(id))
  best = bare.max_by(id => (@shoots[id].recent_light, id)) else return
  @energy -= @species.fruit_cost()
  @fruit.add(best)
  @fruit_borne += 1
}

pub spec fn can_fruit(plant: Plant) -> Bool {
  plant.shoots.size >= plant.species.max_shoots
    and plant.energy >= 12 * plant.species.cost
    and any id, _ in plant.shoots { not plant.fruit.has(id) }
}

// It has paid in full for one new fruit, on its best bare shoot, and nothing else has changed.
pub spec fn has_fruited(before: Plant, after: Plant) -> Bool {
  identical(after, Plant {
    ..before,
    energy: after.energy,
    fruit: after.fruit,
    fruit_borne: after.fruit_borne,
  })
    and after.energy == before.energy - 12 * before.species.cost
    and after.fruit_borne == before.fruit_borne + 1
    and after.fruit.size == before.fruit.size + 1
    and every id: ShootId {
      after.fruit.has(id) == (before.fruit.has(id) or is_best_bare_shoot(before, id))
    }
}

// Of the shoots with no fruit, none has more recent light, and no newer one has as much.
spec fn is_best_bare_shoot(plant: Plant, id: ShootId) -> Bool {
  plant.shoots.get(id) is some(best)
    and not plant.fruit.has(id)
    and every other, shoot in plant.shoots {
      plant.fruit.has(other)
        or shoot.recent_light < best.recent_light
        or (shoot.recent_light == best.recent_light and other <= id)
    }
}

// Takes all its fruit, and returns how much that was.
pub fn Plant.pick(edit self, by: Name) -> Size {
  claim succeeds == (by == @owner)
  claim if succeeds { is_picked(old self, self) and result == (old @fruit).size }
  claim if fails { identical(self, old self) }

  @check_owner(by)
  picked = @fruit.size
  @fruit.clear()
  picked
}

pub spec fn is_picked(before: Plant, after: Plant) -> Bool {
  identical(after, Plant { ..before, fruit: after.fruit }) and after.fruit.is_empty()
}

// ## Pruning

pub data Fallen { shoots: Size, fruit: Size }

// Cuts off a shoot with all that grows from it.
pub fn Plant.prune(edit self, by: Name, branch: ShootId) -> Fallen {
  claim succeeds == may_prune(old self, by, branch)
  claim if succeeds { is_pruned(old self, self, branch) } else { identical(self, old self) }
  claim if succeeds {
    result.shoots == (old @shoots).size - @shoots.size
      and result.fruit == (old @fruit).size - @fruit.size
  }

  if by != @owner and not @pruners.has(by) { fail Refusal.no_permission(@owner) }
  if not @shoots.has(branch) { fail Refusal.no_such_shoot }
  if branch == base { fail Refusal.cuts_base }
  kept = @shoots.filter((id, _) => not @is_in_branch(id, branch))
  kept_fruit = @fruit.filter(id => kept.has(id))
  fallen = Fallen { shoots: @shoots.size - kept.size, fruit: @fruit.size - kept_fruit.size }
  @shoots = kept
  @fruit = kept_fruit
  fallen
}

pub spec fn may_prune(plant: Plant, by: Name, branch: ShootId) -> Bool {
  (by == plant.owner or plant.pruners.has(by)) and branch != base and plant.shoots.has(branch)
}

// Exactly the branch goes, with the fruit on it. The other shoots and their fruit, the energy, the
// stake and all else are as they were.
pub spec fn is_pruned(before: Plant, after: Plant, branch: ShootId) -> Bool {
  identical(after, Plant { ..before, shoots: after.shoots, fruit: after.fruit })
    and every id: ShootId {
      is_cut = grows_from(before.shoots, id, branch)
      after.shoots.get(id) == (if is_cut { none } else { before.shoots.get(id) })
        and after.fruit.has(id) == (before.fruit.has(id) and not is_cut)
    }
}

// A branch is one shoot, and each shoot whose parent is in the branch.
spec fn grows_from(shoots: Map<ShootId, Shoot>, id: ShootId, branch: ShootId) -> Bool {
  decreases id

  id == branch
    or (shoots.get(id)?.parent is some(parent)
      and parent < id
      and grows_from(shoots, parent, branch))
}

fn Plant.is_in_branch(self, id: ShootId, branch: ShootId) -> Bool {
  claim result == grows_from(@shoots, id, branch)

  var ancestor = id
  while ancestor != branch {
    invariant grows_from(@shoots, ancestor, branch) == grows_from(@shoots, id, branch)
    decreases ancestor

    ancestor = @shoots.get(ancestor)?.parent else return false
  }

  true
}

pub fn Plant.allow(edit self, by: Name, helper: Name) {
  claim succeeds == may_allow(old self, by, helper)
  claim if succeeds {
    by == @owner and has_set_permission(old self, self, helper, true)
  }

  claim if fails { identical(self, old self) }

  @check_owner(by)
  if helper == @owner { fail Refusal.is_owner }
  if @pruners.size >= max_pruners and not @pruners.has(helper) {
    fail Refusal.too_many_pruners(max_pruners)
  }

  @pruners.add(helper)
}

pub spec fn may_allow(plant: Plant, by: Name, helper: Name) -> Bool {
  by == plant.owner and helper != by and (plant.pruners.size < 20 or plant.pruners.has(helper))
}

pub fn Plant.revoke(edit self, by: Name, helper: Name) {
  claim succeeds == (by == @owner and (old @pruners).has(helper))
  claim if succeeds { has_set_permission(old self, self, helper, false) }
  claim if fails { identical(self, old self) }

  @check_owner(by)
  if not @pruners.has(helper) { fail Refusal.not_a_pruner }
  @pruners.swap_remove(helper)
}

// Nothing changes but whether that one gardener may prune.
pub spec fn has_set_permission(
  before: Plant,
  after: Plant,
  helper: Name,
  is_allowed: Bool,
) -> Bool {
  identical(after, Plant { ..before, pruners: after.pruners })
    and after.pruners.has(helper) == is_allowed
    and every other: Name {
      other == helper or after.pruners.has(other) == before.pruners.has(other)
    }
}

// ## Ownership

pub fn Plant.give(edit self, by: Name, recipient: Name) {
  claim succeeds == may_give(old self, by, recipient)
  claim if succeeds { is_given(old self, self, recipient) } else { identical(self, old self) }

  @check_offer(by, recipient)
  if not @fruit.is_empty() { fail Refusal.has_fruit }
  @owner = recipient
  @pruners.clear()  // They had the old owner's permission, and not the new one's.
}

pub spec fn may_give(plant: Plant, by: Name, recipient: Name) -> Bool {
  by == plant.owner and recipient != by and plant.fruit.is_empty()
}

// It's the recipient's, and nobody else may prune it. All else is as it was.
pub spec fn is_given(before: Plant, after: Plant, recipient: Name) -> Bool {
  identical(after, Plant { ..before, owner: recipient, pruners: after.pruners })
    and after.pruners.is_empty()
}

// Only its owner can offer it, and only to someone else.
pub fn Plant.check_offer(self, by: Name, recipient: Name) {
  @check_owner(by)
  if recipient == @owner { fail Refusal.already_yours }
}

pub fn Plant.check_owner(self, by: Name) {
  if by != @owner { fail Refusal.not_yours }
}
