// One plant, and the rules for changing it. Other modules can't write its fields.
import server/store
import ./names { Name }
import ./shaft { Cell }
import ./species { Species }

pub type PlantId = distinct Int

// A plant's shoots are numbered as they grow, and a number is never used again.
pub type ShootId = Size
pub const base: ShootId = 1

// A shoot is a length of stem with one leaf, and fills one cell. Only the base has no parent.
pub data Shoot {
  parent: ShootId?,
  cell: Cell,
  recent_light: Size = 0,  // What its leaf has caught, halved each night.
}

pub type Plant {
  pub readonly owner: Name,
  pub readonly species: Species,
  pub readonly root: Cell,
  pub readonly shoots: Map<ShootId, Shoot>,
  pub readonly energy: Size,
  pub readonly gathered: Size = 0,  // All the light that it has ever caught.
  pub readonly last_shoot: ShootId = base,
}
  // Every shoot that it has ever grown was paid for, by its seed or by light that it caught.
  claim @energy + (@last_shoot - base) * @species.cost <= @species.seed_energy() + @gathered

  // Every shoot was counted in that, and grows from an older one that's still there.
  claim every id, shoot in @shoots {
    base <= id <= @last_shoot
      and if shoot.parent is some(parent) {
        parent < id and @shoots.has(parent)
      } else {
        id == base
      }
  }

pub Plant is store.Row
pub Plant is Equal

pub fn Plant.new(owner: Name, species: Species, root: Cell) -> Plant {
  var shoots = Map<ShootId, Shoot>()
  shoots[base] = Shoot { parent: none, cell: root }
  Plant { owner, species, root, shoots, energy: species.seed_energy() }
}

// Names it for other gardeners, as in "ann's fern 3".
pub fn Plant.title(self, id: PlantId) -> Text { "{@owner}'s {@species.name} {Int(id)}" }

// ## Light

// Takes in one unit of light, which has landed on that shoot's leaf.
pub fn Plant.catch_light(edit self, id: ShootId) {
  require @shoots.has(id)
  claim @gathered == old @gathered + 1
  claim @energy == old @energy + if old @energy < @species.max_energy() { 1 } else { 0 }

  @shoots[id].recent_light += 1
  @gathered += 1
  if @energy < @species.max_energy() { @energy += 1 }
}

pub fn Plant.sleep(edit self) {
  for id in @shoots.keys() { @shoots[id].recent_light /= 2 }
}

pub fn Plant.recent_light(self) -> Int { @shoots.values().sum(shoot => shoot.recent_light) }

// ## Growth

pub fn Plant.can_sprout(self) -> Bool {
  @energy >= @species.cost and @shoots.size < @species.max_shoots
}

pub fn Plant.can_reach(self, cell: Cell) -> Bool {
  east = cell.x - @root.x
  south = cell.y - @root.y
  east * east + south * south <= @species.spread * @species.spread
    and -@species.droop <= cell.level - @root.level <= @species.rise
    and cell.level <= shaft.top_growing_level
}

pub fn Plant.sprout(edit self, parent: ShootId, cell: Cell) -> ShootId {
  proved require @can_sprout() and @shoots.has(parent)
  claim @shoots.size == old @shoots.size + 1 and @energy == old @energy - @species.cost

  @energy -= @species.cost
  @last_shoot += 1
  @shoots[@last_shoot] = Shoot { parent, cell }
  @last_shoot
}
