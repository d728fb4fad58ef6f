import ./daylight
import ./helpers { Player, crowded_garden, losses_in, new_garden, pass_hours, play }
import ./model
import ./plants { PlantId }
import ./shaft
import ./species

// A leaf near the middle of the shaft, where leaves often line up along a ray.
data Place { east: Bool, south: Bool, level: shaft.Level }

fn gathered_by_ann(take living: List<Plant>, from: Hour) -> Int {
  for hour in from..from + hours_per_day { daylight.shine(edit living, sun.rays(hour)) }
  living.filter(plant => plant.owner == "ann").sum(plant => plant.gathered)
}

test "the light reported lost is just what a gardener gains if the neighbors go" (
  leaves: List<(Place, Player)>,
  day: u8,
) {
  var living = List<Plant>()
  for (place, owner) in leaves {
    cell = shaft.Cell { x: 9 + Int(place.east), y: 9 + Int(place.south), level: place.level }
    if living.all(plant => plant.root != cell) { living.push(Plant(owner.name, :fern, cell)) }
  }

  from = Int(day) * hours_per_day
  found = losses(living, "ann", from, hours_per_day)
  alone = gathered_by_ann(living.filter(plant => plant.owner == "ann"), from)
  expect found.sum(loss => loss.units()) == alone - gathered_by_ann(living, from)
  expect found.all(
    loss => living[loss.caster].owner != "ann" and living[loss.shaded].owner == "ann"
  )
}

test "the report names the shoots to prune, and pruning them brings the light back" {
  var garden = new_garden()
  _ = play(edit garden, "bo", "plant tree j9")
  pass_hours(edit garden, 3 * hours_per_day)
  _ = play(edit garden, "ann", "plant fern j11")
  expect play(edit garden, "ann", "shade 2").trim_end() == """
    If nothing grows, this is the light that you'll lose in the next 2 days:
    whose        shades your  units  with these shoots (units)
    bo's tree 1  fern 2       2      10(2)
    """
  expect play(edit garden, "bo", "shade").contains("nobody's leaves will shade yours")

  _ = play(edit garden, "bo", "prune 1 10")
  expect play(edit garden, "ann", "shade 2")
    == "If nothing grows, nobody's leaves will shade yours in the next 2 days."
  expect play(edit garden, "ann", each("shade 0", "shade 29")) fails :usage(_)
}

test "once the higher of two neighbors has died, the lower is blamed" {
  var living = List<Plant>()
  for (owner, level) in [("ann", 1), ("bo", 5), ("cy", 9)] {
    living.push(Plant(owner, :tree, shaft.Cell { x: 9, y: 9, level }))
  }

  for _ in 0..111 { living[2].sleep() }
  (last_day, next_day) = (2 * hours_per_day, 3 * hours_per_day)
  due = losses(living, "ann", last_day, hours_per_day)
    + losses(living[..2], "ann", next_day, hours_per_day)
  found = losses(living, "ann", last_day, 2 * hours_per_day)
  for caster in [1, 2] {
    units = found.filter(loss => loss.caster == caster).sum(loss => loss.units())
    expect units > 0
      and units == due.filter(loss => loss.caster == caster).sum(loss => loss.units())
  }
}

test "of two neighbors in the way of a ray, only the higher is blamed" {
  noon = 3 * hours_per_day + 4  // On spring 4, the beam falls straight down.
  ray = sun.axis(noon)
  living: List<Plant> = [
    Plant("ann", :fern, ray.cell_at(1)),
    Plant("bo", :tree, ray.cell_at(5)),
    Plant("cy", :tree, ray.cell_at(9)),
  ]
  size = each(2, 3)
  found = losses(living[..size], "ann", noon, 1)
  expect found.map(loss => (loss.caster, loss.units())) == [(size - 1, 4)]
}

test "the report has plants' own numbers and the worst first, and counts from this hour" {
  var garden = crowded_garden()
  expect play(edit garden, "ann", "shade").trim_end() == """
    If nothing grows, this is the light that you'll lose in the next 7 days:
    whose        shades your  units  with these shoots (units)
    bo's tree 2  fern 5       476    18(104) 22(71) 21(67) 26(67) 30(41) 34(41) 13(27) 17(22) and 5 more
    bo's tree 2  vine 6       119    24(37) 16(33) 28(19) 21(11) 13(10) 27(7) 18(1) 19(1)
    cy's tree 4  vine 6       4      20(3) 19(1)
    cy's tree 4  fern 5       1      25(1)
    """
}

test "large losses are in order too" {
  var garden = new_garden()
  for spot in ["j7", "j13"] { _ = play(edit garden, "ann", "plant fern {spot}") }
  _ = play(edit garden, "bo", "plant tree j8")
  _ = play(edit garden, "cy", "plant tree j12")
  pass_hours(edit garden, calendar.hours_per_year)
  expect losses_in(play(edit garden, "ann", "shade 28")) == [
    "bo's tree 3 fern 1 1092",
    "cy's tree 4 fern 2 955",
    "cy's tree 4 fern 1 50",
    "bo's tree 3 fern 2 6",
  ]

  // The ferns die as this year ends, so each season they have less to lose.
  var lost = 1092 + 955 + 50 + 6
  for _ in 0..3 {
    pass_hours(edit garden, calendar.hours_per_season)
    expect_true_report(edit garden, "ann", 28)
    less = thefts(garden, "ann", calendar.hours_per_year).size
    expect less < lost
    lost = less
  }
}

test "a tree takes no light after the night that it will die" {
  var garden = new_garden()
  _ = play(edit garden, "bo", "plant tree j8")
  pass_hours(edit garden, 3 * calendar.hours_per_year)
  _ = play(edit garden, "ann", "plant fern j7")
  pass_hours(edit garden, 3 * calendar.hours_per_season)
  expect play(edit garden, "ann", "show 1").contains(" 7 nights left.")
  for (days, units) in [(1, 66), (7, 425), (8, 425), (28, 425)] {
    expect losses_in(play(edit garden, "ann", "shade {days}")) == ["bo's tree 1 fern 2 {units}"]
  }
}

// ## Every row of the reply, against the model

// One unit that's lost. The plants are named as the reply names them.
data Theft { thief: Text, victim: Text, shoot: ShootId }

// Follows each ray twice: through the whole garden, and with the neighbors' plants gone.
fn thefts(garden: State, gardener: Name, hours: Size) -> List<Theft> {
  var holders = Map<shaft.Cell, (PlantId, Plant, ShootId)>()
  for (id, plant) in garden.plants.all().to_list() {
    for number, shoot in plant.shoots { holders[shoot.cell] = (id, plant, number) }
  }

  var found = List<Theft>()
  for hour in garden.hour..garden.hour + hours {
    living = model.survivors(garden.all_plants(), garden.hour, hour)
    all_leaves = model.leaves_of(living)
    own_leaves = model.leaves_of(living.filter(plant => plant.owner == gardener))
    for ray in sun.rays(hour) {
      due = model.lit_by(ray, own_leaves).last() else continue
      if not own_leaves.has(due) { continue }
      (victim_id, victim, _) = holders[due]
      (thief_id, thief, shoot) = holders[model.lit_by(ray, all_leaves).last() else continue]
      if thief.owner == gardener { continue }
      found.push(Theft {
        thief: "{thief.owner}'s {thief.species.name} {Int(thief_id)}",
        victim: "{victim.species.name} {Int(victim_id)}",
        shoot,
      })
    }
  }

  found
}

// The rows that the reply should have, in no particular order and with single spaces.
fn rows_due(lost: [Theft]) -> List<Text> {
  lost.group_by(it => (it.thief, it.victim)).into_list().map((((thief, victim), units)) => {
    var blamed = List<Text>()
    for count in reverse 1..=units.size {
      for shoot in Set.of(units.map(it => it.shoot)).keys().sorted() {
        if units.count(it => it.shoot == shoot) == count { blamed.push("{shoot}({count})") }
      }
    }

    more = if blamed.size > 8 { " and {blamed.size - 8} more" } else { "" }
    "{thief} {victim} {units.size} {blamed.first_items(8).join(" ")}{more}"
  })
}

fn expect_true_report(edit garden: State, gardener: Name, days: Days) {
  lines = play(edit garden, gardener, "shade {days}").trim_end().lines()
  rows = lines[min(2, lines.size)..].map(line => line.words().list().join(" "))
  expect rows.sorted() == rows_due(thefts(garden, gardener, 9 * days)).sorted()
  expect rows.is_empty() == lines[0].contains("nobody's leaves")
  expect rows.map(row => row.words().get(5)?.to_int() else 0).reversed().is_sorted()
}

test "at each hour of a day, each gardener's report is the model's" {
  var garden = crowded_garden()
  for _ in 0..hours_per_day {
    for gardener in Player.all { expect_true_report(edit garden, gardener.name, 1) }
    pass_hours(edit garden, 1)
  }

  expect_true_report(edit garden, "ann", 28)
}

type Few = Int where 0 <= it <= 4
data Seed { owner: Player, species: species.Species, east: Few, south: Few, is_uprooted: Bool }
type Seeds = List<Seed> where it.size <= 8

test "in any garden, the report is the model's" (seeds: Seeds, hours: Few, gardener: Player) {
  var garden = new_garden()
  for seed in seeds {
    spot = shaft.Spot { x: 7 + seed.east, y: 6 + seed.south }
    id = garden.sow(seed.owner.name, seed.species, spot) catch _ { continue }
    if seed.is_uprooted { garden.uproot(seed.owner.name, id) }
  }

  pass_hours(edit garden, 2 * hours_per_day + 2 * hours)
  expect_true_report(edit garden, gardener.name, 2)
}

test "whichever plants are about to die, and at whatever hour it's asked, the report is the model's" (
  spare_nights: [Few; 5],
  hours: (Few, Few),
  gardener: Player,
) {
  var garden = crowded_garden()
  pass_hours(edit garden, hours.0 + hours.1)
  for i, id in garden.plants.all().keys() {
    var plant = garden.plant(id)
    while plant.nights_left() > 1 + spare_nights[i] { plant.sleep() }
    garden.save_plant(id, plant)
  }

  expect_true_report(edit garden, gardener.name, 3)
}
