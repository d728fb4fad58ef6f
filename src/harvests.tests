// Plays whole games, against a ledger that follows each fruit from its shoot.
import ./helpers { Player, fruiting_garden, play }
import ./plants { PlantId }
import ./state { State }

type PlantNumber = Int where 1 <= it <= 5
type ShootNumber = Int where 2 <= it <= 20
type Hours = Int where 1 <= it <= 130

type Move =
  | harvest(Player, PlantNumber?)
  | prune(Player, PlantNumber, ShootNumber)
  | uproot(Player, PlantNumber)
  | give(Player, PlantNumber)
  | pick_and_give(Player, PlantNumber)
  | sow(Player)
  | wait(Hours)

type Moves = List<Move> where it.size <= 20

data Fruit { owner: Name, plant: Int, shoot: Size }
data Picking { year: Int, by: Name, fruit: Size }

fn hanging(garden: State) -> List<Fruit> {
  garden.plants.all().to_list().flat_map(((id, plant)) => {
    plant.fruit.keys().sorted().map(shoot => Fruit { owner: plant.owner, plant: Int(id), shoot })
  })
}

fn picked_in(ledger: [Picking], year: Int, name: Str) -> Int {
  ledger.filter(it => it.year == year and it.by == name).sum(it => it.fruit)
}

fn harvest(edit garden: State, edit ledger: List<Picking>, by: Name, chosen: Int?) {
  before = hanging(garden)
  due = before.filter(it => it.owner == by and (chosen is none or chosen == it.plant))
  line = if chosen is some(id) { "harvest {id}" } else { "harvest" }
  reply = play(edit garden, by, line) catch _ { "refused" }
  expect reply == if due.is_empty() { "refused" } else { "You pick {due.size} fruit." }
  expect hanging(garden) == before.filter(it => not due.has(it))
  ledger.push(Picking { year: garden.hour / 252 + 1, by, fruit: due.size })
}

// Only the fruit whose shoot has gone is lost, and the reply says how much that was.
fn cut(edit garden: State, by: Name, line: Str) {
  before = hanging(garden)
  reply = play(edit garden, by, line) catch _ { "refused" }
  left = before.filter(it => garden.plants.get(PlantId(it.plant))?.shoots.has(it.shoot) == true)
  expect hanging(garden) == left
  fallen = before.size - left.size
  expect reply.cut_text(", and ").1 == if fallen == 0 { none } else { "{fallen} fruit fell." }
}

// No fruit changes hands, whether the owner's gift is accepted or not.
fn give(edit garden: State, recipient: Name, id: Int) {
  owner = garden.plants.get(PlantId(id))?.owner else return
  before = hanging(garden)
  _ = play(edit garden, owner, "give {recipient} {id}") catch _ { "refused" }
  expect hanging(garden) == before
}

fn announcements_due(ledger: [Picking], this_year: Int) -> List<Text> {
  var lines = List<Text>()
  for year in 1..this_year {
    counts = Player.all.map(it => picked_in(ledger, year, it.name))
    best = Player.all.filter(it => counts.all(count => count <= counts[Int(it)]))
    most = counts[Int(best[0])]
    names = best.map(it => it.name).join(", ")
    if most > 0 {
      lines.push("The best harvest of year {year} was {most} fruit, by {names}.")
    }
  }

  lines
}

test "in any game, a fruit is counted once, for its owner, in the year that it's picked" (
  moves: Moves,
) {
  var garden = fruiting_garden(), ledger = List<Picking>()
  for move in moves + [:wait(63)] {
    match move {
      :harvest(by, chosen) => harvest(edit garden, edit ledger, by.name, chosen)
      :prune(by, plant, shoot) => cut(edit garden, by.name, "prune {plant} {shoot}")
      :uproot(by, plant) => cut(edit garden, by.name, "uproot {plant}")
      :give(recipient, plant) => give(edit garden, recipient.name, plant)
      :pick_and_give(recipient, plant) => {
        for player in Player.all { harvest(edit garden, edit ledger, player.name, plant) }
        give(edit garden, recipient.name, plant)
      }
      :sow(by) => {
        _ = play(edit garden, by.name, "plant fern {["h", "l", "n"][Int(by)]}9") catch _ { "" }
      }
      :wait(hours) => helpers.pass_hours(edit garden, hours)
    }

    year = garden.hour / 252 + 1
    for player in Player.all {
      expect garden.harvests.fruit_this_year(player.name) == picked_in(ledger, year, player.name)
      expect garden.harvests.all_fruit(player.name)
        == ledger.filter(it => it.by == player.name).sum(it => it.fruit)
    }

    heard = garden.news.since(0, "cy").filter(it => it.text.starts_with("The best"))
    expect heard.map(it => it.text) == announcements_due(ledger, year)
  }
}
