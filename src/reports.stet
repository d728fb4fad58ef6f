// Describes plants in words and tables.
import unicode
import ./calendar
import ./names { Name }
import ./plants { Plant, PlantId, ShootId }
import ./species { Species }
import ./state { State }

pub fn plants_of(garden: State, owner: Name) -> Text {
  owned = garden.plants_of(owner)
  if owned.is_empty() { return "Nothing of {owner}'s is growing here." }
  var rows: List<List<Text>> = [
    ["plant", "root", "shoots", "energy", "recent light", "all light", "fruit", "nights left"],
  ]
  for (id, plant) in owned {
    rows.push([
      plant.short_name(id),
      plant.root.label(),
      "{plant.shoots.size}/{plant.species.max_shoots}",
      "{plant.energy}/{plant.species.max_energy()}",
      "{plant.recent_light()}",
      "{plant.gathered}",
      "{plant.fruit.size}",
      "{plant.nights_left()}",
    ])
  }

  unicode.format_table(rows, [])
}

pub fn plant_in_full(id: PlantId, plant: Plant) -> Text {
  var rows: List<List<Text>> = [["shoot", "place", "recent light", "fruit"]]
  add_branch(edit rows, plant, plants.base, "", "")
  kind = plant.species
  var text = "{plant.title(id)} has {plant.shoots.size} of {kind.max_shoots} shoots, "
  text.add("and {plant.energy} energy. A shoot costs {kind.cost}.\n")
  if plant.nights_since_light > calendar.days_per_season {
    text.add("It has been in the dark for {plant.nights_since_light} nights, ")
    text.add("and withers after {calendar.days_per_year + 1}.\n")
  }

  if plant.stake is some(top) { text.add("It's staked to {top.label()}.\n") }
  if not plant.pruners.is_empty() {
    text.add("Allowed to prune it: {plant.pruners.keys().sorted().join(", ")}.\n")
  }

  nights = plant.nights_left().with_noun("night", "nights")
  text.add("It has {plant.fruit.size} fruit, and {nights} left.\n")
  text + unicode.format_table(rows, [])
}

// Adds a row for a shoot, beginning with `lead`, and then the rows for all that grows from it.
fn add_branch(edit rows: List<List<Text>>, plant: Plant, id: ShootId, lead: Str, indent: Str) {
  shoot = plant.shoots[id]
  light = if shoot.recent_light == 0 { "-" } else { "{shoot.recent_light}" }
  rows.push(["{lead}{id}", shoot.cell.label(), light, if plant.fruit.has(id) { "yes" } else { "" }])

  children = plant.shoots.keys().filter(other => plant.shoots[other].parent == id)
  for i, child in children {
    rail = if i == children.size - 1 { "  " } else { "| " }

    // allow(may-not-terminate): a shoot's children are newer than it, and a plant has few shoots.
    add_branch(edit rows, plant, child, "{indent}+-", indent + rail)
  }
}

pub fn standings(garden: State) -> Text {
  harvests = garden.harvests
  var by_owner = garden.all_plants().group_by(plant => plant.owner)
  for picker in harvests.this_year.all().keys() { _ = by_owner.get_or_insert(picker, []) }
  if by_owner.is_empty() { return "Nothing is growing here yet." }
  var rows: List<List<Text>> = [
    ["gardener", "plants", "shoots", "recent light", "all light", "fruit this year", "all fruit"],
  ]
  ranked = by_owner.into_list().sorted_by(((owner, owned)) => {
    (-harvests.fruit_this_year(owner), -owned.sum(plant => plant.recent_light()), owner)
  })

  for (owner, owned) in ranked {
    rows.push([
      owner,
      "{owned.size}",
      "{owned.sum(plant => plant.shoots.size)}",
      "{owned.sum(plant => plant.recent_light())}",
      "{owned.sum(plant => plant.gathered)}",
      "{harvests.fruit_this_year(owner)}",
      "{harvests.all_fruit(owner)}",
    ])
  }

  unicode.format_table(rows, [])
}

pub fn recent_news(garden: State, gardener: Name) -> Text {
  notices = garden.news.since(0, gardener)
  if notices.is_empty() { return "There's no news." }
  notices.map(notice => "{calendar.describe(notice.hour)}: {notice.line()}").join("\n")
}

pub fn kinds_of_plant() -> Text {
  var rows: List<List<Text>> = [
    [
      "", "energy a shoot", "most shoots", "spread", "rise", "droop", "energy a fruit",
      "nights of life",
    ],
  ]
  for kind in Species.all {
    sizes = [
      kind.cost,
      kind.max_shoots,
      kind.spread,
      kind.rise,
      kind.droop,
      kind.fruit_cost(),
      kind.life(),
    ]
    name: List<Text> = [kind.name]
    rows.push(name + sizes.map(size => "{size}"))
  }

  unicode.format_table(rows, [])
}
