import ./helpers { Player, new_garden, pass_hours, play }
import ./model { cells_of }

// ## The rules on every change, broken on purpose

fn is_allowed(make_edit: fn(edit State) fails Refusal) -> Bool {
  var before = new_garden()
  _ = play(edit before, "ann", "plant fern j7")
  var after = copy before, tx = saved_state.fake_tx("", Moment.epoch())
  make_edit(edit after)
  saved_state.run_rules(before, after, edit tx)
  tx.broken_rule is none
}

fn feed(edit garden: State, hours: Size, units: Size) {
  var plant = garden.plant(PlantId(1))
  for _ in 0..units { plant.catch_light(plants.base) }
  garden.save_plant(PlantId(1), plant)
  garden.hour += hours
}

test "a change can't gather more light than has shone" {
  expect is_allowed(garden => feed(edit garden, 1, 84))
  expect not is_allowed(garden => feed(edit garden, 1, 85))
  expect not is_allowed(garden => feed(edit garden, 0, 1))
}

test "a change can't put a shoot in rock, or replace a gardener" {
  level = each(-1, 0)
  seedling = Plant("bo", :fern, Cell { x: 9, y: 7, level })
  expect is_allowed(garden => garden.save_plant(PlantId(2), seedling)) == (level == 0)
  expect not is_allowed(garden => garden.gardeners.put("ann", Gardener { password_hash: "mine" }))
  expect not is_allowed(garden => garden.gardeners.remove("ann"))
  expect is_allowed(garden => garden.set_accepts_gifts("ann", false))
}

test "the store sees two plants in one cell as a conflict" {
  var garden = new_garden()
  _ = play(edit garden, "ann", "plant fern j7")
  pass_hours(edit garden, 9)
  taken = garden.plant(PlantId(1)).shoots[7].cell
  expect garden.plants.has_conflict(PlantId(2), Plant("bo", :fern, taken))
}

// ## Whole games

type Few = Int where 0 <= it <= 3

type Move =
  | sow(Player, Species, Few, Few)
  | prune(Player, Few, Few)
  | allow(Player, Player, Few)
  | revoke(Player, Player, Few)
  | stake(Player, Few, Few)
  | uproot(Player, Few)
  | give(Player, Player, Few)
  | wait_a_day

type Moves = List<Move> where it.size <= 25

// The plants are close together, so they fight over cells and light.
fn line_for(move: Move) -> (Player, Text)? {
  match move {
    :sow(by, kind, x, y) => (by, "plant {kind.name} {shaft.column_letter(8 + x)}{7 + y}")
    :prune(by, plant, shoot) => (by, "prune {plant + 1} {shoot + 1}")
    :allow(by, helper, plant) => (by, "allow {helper.name} {plant + 1}")
    :revoke(by, helper, plant) => (by, "revoke {helper.name} {plant + 1}")
    :stake(by, plant, level) => (by, "stake {plant + 1} j8:{level}")
    :uproot(by, plant) => (by, "uproot {plant + 1}")
    :give(by, recipient, plant) => (by, "give {recipient.name} {plant + 1}")
    :wait_a_day => none
  }
}

// Follows each ray down, and asks every plant in turn.
fn light_due(living: [Plant], hour: Hour) -> List<Int> {
  var due = List.filled(living.size, 0)
  cells = living.map(plant => cells_of(plant))
  for ray in sun.rays(hour) {
    for level in reverse 0..shaft.height {
      cell = ray.cell_at(level)
      if cell.is_rock() { break }
      catcher = cells.find_where(own => own.has(cell)) else continue
      due[catcher] += 1
      break
    }
  }

  due
}

fn expect_fair_hour(edit garden: State) {
  before = garden.all_plants()
  due = light_due(before, garden.hour)
  garden.pass_hour()
  after = garden.all_plants()
  expect after.size == before.size
  for i, plant in after {
    grown = plant.shoots.size - before[i].shoots.size
    stored = min(before[i].energy + due[i], 12 * plant.species.cost)
    expect plant.gathered == before[i].gathered + due[i]
    fruited = plant.fruit.size - before[i].fruit.size
    expect (grown, fruited) is (0, 0) | (1, 0) | (0, 1) and plant.fruit.has_all(before[i].fruit)
    expect plant.energy == stored - (grown + 12 * fruited) * plant.species.cost
    expect cells_of(plant).first_items(before[i].shoots.size) == cells_of(before[i])
    for _, shoot in plant.shoots {
      parent = plant.shoots[shoot.parent else continue].cell
      gaps = [shoot.cell.x - parent.x, shoot.cell.y - parent.y, shoot.cell.level - parent.level]
      expect gaps.map(gap => gap.abs()).max() == 1
    }
  }

  cells = after.flat_map(plant => cells_of(plant))
  expect Set.of(cells).size == cells.size and not cells.any(cell => cell.is_rock())
}

test "in any game, light, growth and pruning follow the rules" (moves: Moves) {
  var garden = new_garden(), permits = Set<(Player, Int)>()
  _ = play(edit garden, "ann", "plant tree j7")
  _ = play(edit garden, "bo", "plant vine k7")
  pass_hours(edit garden, 9)
  for move in moves + [:wait_a_day] {
    (player, line) = line_for(move) else {
      for _ in 0..9 { expect_fair_hour(edit garden) }
      continue
    }

    before = garden.plants.all().to_map()
    reply = play(edit garden, player.name, line) catch _ { "" }
    if reply == "" { expect garden.plants.all().to_map() == before }
    match move {
      :allow(_, helper, plant) if reply != "" => { permits.add((helper, plant)) }
      :revoke(_, helper, plant) if reply != "" => { permits.swap_remove((helper, plant)) }
      :give(_, _, plant) if reply != "" => permits.retain(((_, number)) => number != plant)
      :prune(_, number, shoot) => if before.get(PlantId(number + 1)) is some(plant) {
        may_prune = plant.owner == player.name or permits.has((player, number))
        expect (reply != "") == (may_prune and shoot > 0 and plant.shoots.has(shoot + 1))
      }
      else => {}
    }
  }
}

test "a plant that withers on its last night gets only the notice of withering" {
  (dark, cause) = each((27, "died of old age"), (28, "withered, after a year in the dark"))
  var garden = new_garden()
  _ = play(edit garden, "ann", "plant fern g1")
  var fern = garden.plant(PlantId(1))
  for _ in 0..55 - dark { fern.sleep() }
  fern.catch_light(plants.base)
  for _ in 0..dark { fern.sleep() }
  garden.save_plant(PlantId(1), fern)

  pass_hours(edit garden, 9)
  expect play(edit garden, "ann", "news") == "8:00 on spring 2, year 1: Your fern 1 has {cause}."
}

// ## Gifts, against a garden where nobody gives

type PlantNumber = Int where 1 <= it <= 12
type Hours = Int where 0 <= it <= 60

data Gift {
  hours_before: Hours,
  choice_before: (Player, Bool)?,  // This gardener first turns gifts on or off.
  recipient: Player,
  plant: PlantNumber,
  is_picked_first: Bool,
}

type Gifts = List<Gift> where it.size <= 15

// Ann has six plants, bo five and cy one, close enough to fight over cells and light.
fn twelve_plants() -> State {
  var garden = new_garden()
  for i in 0..12 {
    owner: Name = if i < 6 { "ann" } else if i < 11 { "bo" } else { "cy" }
    _ = garden.sow(owner, Species.all[i % 3], Spot { x: 8 + i % 4, y: 6 + 2 * (i / 4) })
  }

  _ = play(edit garden, "ann", "stake 2 j8:4")
  garden
}

// All that `show` says of each plant but whose it is, with its light and its nights in the dark.
fn lives(edit garden: State) -> List<(Text, Size, Size)> {
  garden.plants.all().to_list().map(((id, plant)) => {
    shown = play(edit garden, "ann", "show {Int(id)}").trim_prefix(plant.owner)
    ("{shown}", plant.gathered, plant.nights_since_light)
  })
}

test "in any game, only owners give, no gift is unwanted or a seventh plant, and no life is changed" (
  gifts: Gifts,
) {
  var garden = twelve_plants(), kept = twelve_plants()
  var owners = garden.all_plants().map(plant => plant.owner)
  var accepts = [true; 3]
  for Gift { hours_before, choice_before, recipient, plant: number, is_picked_first } in gifts {
    if choice_before is some((chooser, is_on)) {
      _ = play(edit garden, chooser.name, if is_on { "gifts on" } else { "gifts off" })
      accepts[Int(chooser)] = is_on
    }

    pass_hours(edit garden, hours_before)
    pass_hours(edit kept, hours_before)
    expect lives(edit garden) == lives(edit kept)

    twin = kept.plants.get(PlantId(number)) else continue
    owner = owners[number - 1]
    if is_picked_first and not twin.fruit.is_empty() {
      expect play(edit garden, owner, "harvest {number}")
        == play(edit kept, twin.owner, "harvest {number}")
    }

    line = "give {recipient.name} {number}"
    for other in Player.all.filter(it => it.name != owner) {
      expect play(edit garden, other.name, line) fails :not_yours
    }

    held = kept.plants.all().keys().count(id => owners[Int(id) - 1] == recipient.name)
    is_due = recipient.name != owner
      and accepts[Int(recipient)]
      and held < 6
      and (is_picked_first or twin.fruit.is_empty())
    expect (play(edit garden, owner, line) catch _ { "" }).starts_with("You give") == is_due
    if is_due { owners[number - 1] = recipient.name }
    expect garden.plants.all().to_list().all(((id, plant)) => plant.owner == owners[Int(id) - 1])
    expect Player.all.all(it => garden.plants_of(it.name).size <= 6)
  }

  // Every plant dies on the same night in both.
  while kept.plants.size() > 0 {
    garden.pass_hour()
    kept.pass_hour()
    expect garden.plants.all().keys() == kept.plants.all().keys()
  }
}
