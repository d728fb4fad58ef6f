import ./helpers { new_garden, play }
import ./model
import ./plants { Plant, PlantId }
import ./shaft
import ./state { State }

test "a gardener gets their own notices and everyone's, in order, and chat doesn't push theirs out" {
  var news = News()
  news.post(:plant_loss("ann"), Notice { hour: 0, text: "for ann" })
  news.post(:plant_loss("anna"), Notice { hour: 0, text: "for anna" })
  for i in 0..100 {
    news.post(:public, Notice { hour: 0, speaker: "bo", text: "{i}" })
  }

  news.post(:plant_loss("ann"), Notice { hour: 0, text: "again" })

  lines = news.since(0, "ann").map(notice => notice.line())
  expect lines.size == 32 and lines[..2] == ["for ann", "bo says: 70"] and lines[31] == "again"
  expect news.since(news.latest - 2, "anna").map(notice => notice.text) == ["99"]
  expect news.since(news.latest, "ann").is_empty()
}

test "pushing out an old best harvest doesn't hide that newer speech has gone" {
  var news = News()
  for _ in 0..30 {
    news.post(:best_harvest, Notice { hour: 0, text: "a harvest" })
  }

  expect not news.has_dropped_since(0, "ann")
  news.post(:best_harvest, Notice { hour: 0, text: "the 31st" })
  expect news.has_dropped_since(0, "ann") and not news.has_dropped_since(1, "ann")

  for _ in 0..31 {
    news.post(:public, Notice { hour: 0, speaker: "bo", text: "hi" })
  }

  news.post(:best_harvest, Notice { hour: 0, text: "the 32nd" })
  expect news.has_dropped_since(31, "ann") and not news.has_dropped_since(32, "ann")
}

// ## Whole games, against a diary that forgets nothing

type Topic = public | best_harvest | plants_of(Name) | permission_for(Name)

data Game { garden: State, diary: List<(Topic, Text)> = [] }

// Ann has fern 1 and bo has tree 2.
fn new_game() -> Game {
  var game = Game { garden: new_garden() }
  game.send("ann", "plant fern j7")
  game.send("bo", "plant tree h9")
  game.allow("ann", "bo", 1)
  game
}

fn Game.send(edit self, gardener: Name, line: Str) { _ = play(edit @garden, gardener, line) }

fn Game.note(edit self, take topic: Topic, text: Str) {
  @diary.push((topic, "{calendar.describe(@garden.hour)}: {text}"))
}

fn Game.pass_hour(edit self) {
  before = @garden.plants.all().to_list()
  best = @garden.harvests.best()
  @garden.pass_hour()
  if @garden.hour % 252 == 0 and best is some((fruit, winners)) {
    year = @garden.hour / 252
    @note(
      :best_harvest,
      "The best harvest of year {year} was {fruit} fruit, by {winners.join(", ")}.",
    )
  }

  if @garden.hour % 63 == 0 {
    @note(:public, "It's {calendar.season(@garden.hour).name} now.")
  }

  for (id, plant) in before {
    if @garden.plants.has(id) { continue }
    title = "{plant.species.name} {Int(id)}"
    is_withered = plant.nights_since_light == 28 and not is_lit(plant, before, @garden.hour - 1)
    cause = if is_withered { "withered, after a year in the dark" } else { "died of old age" }
    @note(:plants_of(plant.owner), "Your {title} has {cause}.")
  }
}

fn is_lit(plant: Plant, rows: [(PlantId, Plant)], hour: Hour) -> Bool {
  light = model.light_by_cell(rows.map(((_, other)) => other), hour, 1)
  model.cells_of(plant).any(cell => light.has(cell))
}

fn Game.say(edit self, speaker: Name) {
  @send(speaker, "say {@diary.size}")
  @note(:public, "{speaker} says: {@diary.size}")
}

fn Game.allow(edit self, owner: Name, helper: Name, id: Int) {
  plant = @garden.plant(PlantId(id))
  @send(owner, "allow {helper} {id}")
  if not plant.pruners.has(helper) {
    @note(:permission_for(helper), "Now you may prune {plant.title(PlantId(id))}.")
  }
}

fn Game.revoke(edit self, owner: Name, helper: Name, id: Int) {
  @send(owner, "revoke {helper} {id}")
  title = @garden.plant(PlantId(id)).title(PlantId(id))
  @note(:permission_for(helper), "Now you may not prune {title}.")
}

// Waits until the plant has a shoot to spare, and cuts the newest. A shaded plant may never
// have one, or may die first.
fn Game.cut(edit self, by: Name, id: Int) {
  deadline = @garden.hour + calendar.hours_per_year
  while @garden.plant(PlantId(id)).shoots.size < 3 {
    @pass_hour()
    if @garden.hour == deadline or not @garden.plants.has(PlantId(id)) { return }
  }

  plant = @garden.plant(PlantId(id))
  newest = plant.shoots.keys().max() else panic("it has shoots")
  @send(by, "prune {id} {newest}")
  if by != plant.owner {
    ending = if plant.fruit.has(newest) { ", and 1 fruit fell." } else { "." }
    @note(:plants_of(plant.owner), "{by} cut 1 shoot from {plant.title(PlantId(id))}{ending}")
  }
}

// Returns the number of the gardener's plant, and sows another if it has died.
fn Game.plant_of(edit self, owner: Name) -> Int {
  if @garden.plants_of(owner).first() is some((id, _)) { return Int(id) }
  for y in 6..19 {
    return Int(@garden.sow(owner, :fern, shaft.Spot { x: 9, y }) catch :spot_taken(_) { continue })
  }

  panic("one neighbor can't fill a column")
}

fn Game.sow_in_the_dark(edit self, owner: Name) -> PlantId {
  @send(owner, "plant fern g1")
  @garden.plants.all().keys().last() else panic("it was just sown")
}

fn Game.wither(edit self, id: PlantId) {
  while @garden.plants.has(id) { @pass_hour() }
}

// Returns the number of the seedling that was given.
fn Game.give(edit self, owner: Name, recipient: Name) -> PlantId {
  id = @sow_in_the_dark(owner)
  @send(owner, "give {recipient} {Int(id)}")
  @note(:permission_for(recipient), "{owner} gave you fern {Int(id)}.")
  id
}

// Picks whatever the gardener has in the year's last hour, and sees the year out.
fn Game.finish_year(edit self, picker: Name) {
  while @garden.hour % 252 != 251 { @pass_hour() }
  @send(picker, "harvest") catch :no_fruit {}
  @pass_hour()
}

fn Game.dated_news(edit self, reader: Name) -> List<Text> {
  play(edit @garden, reader, "news").trim_prefix("There's no news.").lines().map(line => "{line}")
}

fn topics_of(reader: Name) -> List<Topic> {
  [:public, :best_harvest, :plants_of(reader), :permission_for(reader)]
}

// The last 30 lines on each of the reader's four topics, oldest first.
fn Game.news_due(self, reader: Name) -> List<Text> {
  topics = topics_of(reader)
  var due = List<Text>()
  for i, (topic, line) in @diary {
    if topics.has(topic) and @diary[i..].count(entry => entry.0 == topic) <= 30 { due.push(line) }
  }

  due
}

// Wherever the reader has got to, they're warned just when a later line for them has gone.
fn Game.expect_true_warnings(self, reader: Name) {
  topics = topics_of(reader)
  for seen in 0..=@diary.size {
    due = @diary[seen..].count(entry => topics.has(entry.0))
    kept = @garden.news.since(seen, reader).size
    expect @garden.news.has_dropped_since(seen, reader) == (kept < due)
  }
}

type Deed =
  | say
  | allow
  | allow_and_revoke
  | cut_own
  | have_cut
  | uproot
  | give
  | wither
  | give_to_wither
  | finish_year

type Times = Int where 1 <= it <= 35
data Spree { is_by_ann: Bool, deed: Deed, times: Times }
type Sprees = List<Spree> where it.size <= 8

test "in any game, a line leaves the news only for 30 later ones on its own topic" (
  sprees: Sprees,
) {
  var game = new_game()
  chatter = Spree { is_by_ann: true, deed: :say, times: 30 }
  for Spree { is_by_ann, deed, times } in sprees + [chatter] {
    owner: Name = if is_by_ann { "ann" } else { "bo" }
    neighbor: Name = if is_by_ann { "bo" } else { "ann" }
    for _ in 0..times {
      id = game.plant_of(owner)
      match deed {
        :say => game.say(owner)
        :allow => game.allow(owner, neighbor, id)
        :allow_and_revoke => {
          game.allow(owner, neighbor, id)
          game.revoke(owner, neighbor, id)
        }
        :cut_own => game.cut(owner, id)
        :have_cut => {
          game.allow(owner, neighbor, id)
          game.cut(neighbor, id)
        }
        :uproot => game.send(owner, "uproot {Int(game.sow_in_the_dark(owner))}")
        :give => game.send(neighbor, "uproot {Int(game.give(owner, neighbor))}")
        :wither => {
          game.wither(game.sow_in_the_dark(owner))
          break  // Each takes a year.
        }
        :give_to_wither => {
          game.wither(game.give(owner, neighbor))
          break
        }
        :finish_year => {
          game.finish_year(owner)
          break
        }
      }
    }

    for reader in ["ann", "bo", "cy"] { expect game.dated_news(reader) == game.news_due(reader) }
  }

  for reader in ["ann", "bo", "cy"] { game.expect_true_warnings(reader) }
}

test "prunings push out only older prunings, and not a notice of permission" {
  var game = new_game()
  game.allow("bo", "ann", 2)
  for _ in 0..31 { game.cut("bo", 1) }
  expect game.dated_news("ann") == game.news_due("ann")

  lines = game.dated_news("ann").filter(line => not line.contains(": It's "))
  expect lines.size == 31 and lines[0].ends_with("Now you may prune bo's tree 2.")
  expect lines[1..].all(line => line.ends_with("bo cut 1 shoot from ann's fern 1."))
}

test "the 31st best harvest pushes out the first, and no change of season" {
  var game = Game { garden: new_garden() }
  for _ in 0..31 {
    _ = game.plant_of("ann")
    game.finish_year("ann")
  }

  expect game.dated_news("cy") == game.news_due("cy")
  lines = helpers.news_of(edit game.garden, "cy")
  years = lines.filter_map(
    line => (try line.strip_prefix("The best harvest of year ")).cut(' ').0.to_int()
  )
  expect years == List.filled_by(30, i => 2 + i) and lines.size == 60
  expect lines[58].starts_with("The best harvest of year 31") and lines[59] == "It's spring now."
}
