// One plant, and the rules for changing it. Other modules can't write its fields.
import server/store
import ./names { Name }
import ./shaft { Cell }
import ./species { Species }

pub type PlantId = distinct Int

// A plant's shoots are numbered as they grow, and a number is never used again.
pub type ShootId = Size
pub const base: ShootId = 1

// A shoot is a length of stem with one leaf, and fills one cell. Only the base has no parent.
pub data Shoot { parent: ShootId?, cell: Cell }

pub type Plant {
  pub readonly owner: Name,
  pub readonly species: Species,
  pub readonly root: Cell,
  pub readonly shoots: Map<ShootId, Shoot>,
  pub readonly energy: Size,
}

pub Plant is store.Row
pub Plant is Equal

pub fn Plant.new(owner: Name, species: Species, root: Cell) -> Plant {
  var shoots = Map<ShootId, Shoot>()
  shoots[base] = Shoot { parent: none, cell: root }
  Plant { owner, species, root, shoots, energy: species.seed_energy() }
}

// Names it for other gardeners, as in "ann's fern 3".
pub fn Plant.title(self, id: PlantId) -> Text { "{@owner}'s {@species.name} {Int(id)}" }
