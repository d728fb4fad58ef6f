// Describes plants in words and tables.
import unicode
import ./names { Name }
import ./species { Species }
import ./state { State }

pub fn plants_of(garden: State, owner: Name) -> Text {
  owned = garden.plants_of(owner)
  if owned.is_empty() { return "Nothing of {owner}'s is growing here." }
  var rows: List<List<Text>> = [["plant", "root", "shoots", "energy", "recent light", "all light"]]
  for (id, plant) in owned {
    rows.push([
      "{plant.species.name} {Int(id)}",
      plant.root.label(),
      "{plant.shoots.size}/{plant.species.max_shoots}",
      "{plant.energy}/{plant.species.max_energy()}",
      "{plant.recent_light()}",
      "{plant.gathered}",
    ])
  }

  unicode.format_table(rows, [])
}

pub fn kinds_of_plant() -> Text {
  var rows: List<List<Text>> = [["", "energy a shoot", "most shoots", "spread", "rise", "droop"]]
  for kind in Species.all {
    sizes = [kind.cost, kind.max_shoots, kind.spread, kind.rise, kind.droop]
    name: List<Text> = [kind.name]
    rows.push(name + sizes.map(size => "{size}"))
  }

  unicode.format_table(rows, [])
}
