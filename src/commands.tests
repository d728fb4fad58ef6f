import ./helpers { fruiting_garden, losses_in, new_garden, news_of, pass_hours, play }

// The words that follow "Sorry, ", or none if the line is carried out.
fn refusal_of(edit garden: State, gardener: Name, line: Str) -> Text? {
  _ = play(edit garden, gardener, line) catch refusal { return refusal.message() }
  none
}

test "a seed goes on a free ledge" {
  var garden = new_garden()
  expect play(edit garden, "ann", "plant fern e6") == "You plant fern 1 at e6:3."
  expect play(edit garden, "bo", "plant tree e6") fails :spot_taken("ann's fern 1")
  expect play(edit garden, "bo", "plant tree a1") fails :no_ledge
  expect play(edit garden, "bo", "plant tree f6") == "You plant tree 2 at f6:3."
  expect play(edit garden, "ann", "map").lines()[7] == " 6    5*5*5*F*t*2 2 2 . . 2 2 2 4 8 8 8"
  expect play(edit garden, "ann", "plants bo").lines()[1]
    == "tree 2  f6:3  1/36    24/96   0             0          0      112"
}

test "only its owner can uproot a plant, and its number isn't used again" {
  var garden = new_garden()
  _ = play(edit garden, "ann", "plant fern e6")
  expect play(edit garden, "bo", "uproot 1") fails :not_yours
  expect play(edit garden, "ann", "uproot 1") == "You pull up fern 1."
  expect play(edit garden, "ann", "uproot 1") fails :no_such_plant
  expect play(edit garden, "bo", "plant vine e6") == "You plant vine 2 at e6:3."
}

test "a gardener has at most six plants" {
  var garden = new_garden()
  for row in 1..=6 { _ = play(edit garden, "ann", "plant fern j{row}") }
  expect play(edit garden, "ann", "plant fern j7") fails :too_many_plants(6)
  _ = play(edit garden, "ann", "uproot 3")
  expect play(edit garden, "ann", "plant fern j7") succeeds
}

test "in a spring day, a fern under the beam's path earns light, and one in the south doesn't" {
  var garden = new_garden()
  for spot in ["j7", "j17"] { _ = play(edit garden, "ann", "plant fern {spot}") }
  pass_hours(edit garden, 9)
  expect garden.all_plants().map(plant => plant.gathered > 0) == [true, false]
}

test "a plant is shown as a tree of shoots" {
  var garden = new_garden()
  _ = play(edit garden, "ann", "plant fern j7")
  pass_hours(edit garden, 9)
  expect play(edit garden, "bo", "show 1").trim_end() == """
    ann's fern 1 has 7 of 12 shoots, and 6 energy. A shoot costs 3.
    It has 0 fruit, and 55 nights left.
    shoot  place  recent light  fruit
    1      j7:0   3
    +-2    j7:1   2
    | +-3  j7:2   2
    | +-4  j8:2   -
    | +-5  i7:2   -
    | +-6  k7:2   -
    +-7    j8:1   -
    """
}

// Ann's fern 1, in the shape that the test above shows.
fn garden_with_fern() -> State {
  var garden = new_garden()
  _ = play(edit garden, "ann", "plant fern j7")
  pass_hours(edit garden, 9)
  garden
}

test "pruning takes the branch, but can't take the base" {
  var garden = garden_with_fern()
  expect play(edit garden, "ann", "prune 1 1") fails :cuts_base
  expect play(edit garden, "ann", "prune 1 8") fails :no_such_shoot
  expect play(edit garden, "ann", "prune 1 4") == "You cut 1 shoot from ann's fern 1."
  expect play(edit garden, "ann", "prune 1 2") == "You cut 4 shoots from ann's fern 1."
  expect garden.plant(PlantId(1)).shoots.keys() == [1, 7]
}

test "permission is for one gardener and one plant, covers only pruning, and can be taken back" {
  var garden = garden_with_fern()
  _ = play(edit garden, "ann", "plant fern j17")
  expect play(edit garden, "bo", "prune 1 4") fails :no_permission("ann")
  expect play(edit garden, "bo", "allow bo 1") fails :not_yours
  expect play(edit garden, "ann", "allow nobody 1") fails :no_such_gardener
  expect play(edit garden, "ann", "allow ann 1") fails :is_owner

  expect play(edit garden, "ann", "allow bo 1") == "Now bo may prune ann's fern 1."
  expect play(edit garden, "cy", "show 1").lines()[1] == "Allowed to prune it: bo."
  expect play(edit garden, "bo", "prune 1 4") succeeds
  expect play(edit garden, "cy", "prune 1 5") fails :no_permission("ann")
  expect play(edit garden, "bo", "prune 2 2") fails :no_permission("ann")
  expect play(edit garden, "bo", "prune 1 1") fails :cuts_base
  expect play(edit garden, "bo", each("allow cy 1", "revoke bo 1", "uproot 1")) fails :not_yours

  expect play(edit garden, "ann", "revoke bo 1") == "Now bo may not prune ann's fern 1."
  expect play(edit garden, "bo", "prune 1 5") fails :no_permission("ann")
  expect play(edit garden, "ann", "revoke bo 1") fails :not_a_pruner
}

test "only its owner stakes a plant, and only to a place that it could grow in" {
  var garden = garden_with_fern()
  _ = play(edit garden, "ann", "allow bo 1")
  expect play(edit garden, "bo", each("stake 1 j8:1", "unstake 1")) fails :not_yours
  expect play(edit garden, "ann", "stake 1 j5:1") fails :in_rock
  expect play(edit garden, "ann", each("stake 1 j7:3", "stake 1 m7:0")) fails :out_of_reach
  expect play(edit garden, "ann", "stake 1 j9:2")
    == "Now ann's fern 1 will grow toward its stake, at j9:2."
  expect play(edit garden, "bo", "show 1").lines()[1] == "It's staked to j9:2."
  expect play(edit garden, "ann", "unstake 1") == "Now ann's fern 1 will follow the light."
  expect play(edit garden, "ann", "help plants").contains("fern  3")
}

test "`plants` needs a gardener who exists, but `revoke` doesn't, and `unstake` needs no stake" {
  var garden = garden_with_fern()
  expect refusal_of(edit garden, "ann", "plants zed") == "there's no gardener of that name."
  expect refusal_of(edit garden, "ann", "revoke zed 1")
    == "that gardener isn't allowed to prune it anyway."
  expect play(edit garden, "ann", "unstake 1") == "Now ann's fern 1 will follow the light."
}

test "a pruning leaves the stake, the helpers and the energy, whoever prunes" {
  var garden = garden_with_fern()
  for line in ["allow bo 1", "allow cy 1", "stake 1 j9:2"] { _ = play(edit garden, "ann", line) }
  expect play(edit garden, each("ann", "bo"), "prune 1 2") == "You cut 5 shoots from ann's fern 1."
  expect play(edit garden, "cy", "show 1").trim_end() == """
    ann's fern 1 has 2 of 12 shoots, and 6 energy. A shoot costs 3.
    It's staked to j9:2.
    Allowed to prune it: bo, cy.
    It has 0 fruit, and 55 nights left.
    shoot  place  recent light  fruit
    1      j7:0   3
    +-7    j8:1   -
    """
}

test "each line does its one thing to the plant that it names, and nothing to the owner's others" {
  var garden = garden_with_fern()
  for line in ["plant vine h7", "allow bo 1", "allow bo 2", "stake 1 j9:2", "stake 2 h7:4"] {
    _ = play(edit garden, "ann", line)
  }

  (line, was, now) = each(
    ("stake 1 i8:1", "staked to j9:2", "staked to i8:1"),
    ("unstake 1", "It's staked to j9:2.\n", ""),
    ("allow cy 1", "it: bo.", "it: bo, cy."),
    ("revoke bo 1", "Allowed to prune it: bo.\n", ""),
    ("plant tree l7", "", ""),
    ("say hello", "", ""),
  )
  (shown, other) = (play(edit garden, "ann", "show 1"), garden.plant(PlantId(2)))
  _ = play(edit garden, "ann", line)
  expect shown.contains(was)
  expect play(edit garden, "ann", "show 1")
    == if was == "" { shown } else { shown.replace(was, now) }
  expect garden.plant(PlantId(2)) == other
}

test "a plant's nights in the dark are shown from the eighth" {
  var garden = new_garden()
  _ = play(edit garden, "ann", "plant fern g1")
  pass_hours(edit garden, 8 * 9 - 1)
  expect not play(edit garden, "ann", "show 1").contains("dark")

  pass_hours(edit garden, 1)
  expect play(edit garden, "ann", "show 1").lines()[1..3] == [
    "It has been in the dark for 8 nights, and withers after 29.",
    "It has 0 fruit, and 48 nights left.",
  ]
}

test "a plant withers after a whole year in the dark, but not if it's lit for part of each" {
  var garden = new_garden()
  for spot in ["g1", "j17"] { _ = play(edit garden, "ann", "plant fern {spot}") }
  pass_hours(edit garden, 29 * 9 - 1)
  expect play(edit garden, "ann", "show 1").contains("in the dark for 28 nights")

  pass_hours(edit garden, 1)
  expect play(edit garden, "ann", "show 1") fails :no_such_plant

  // This reads the reply itself, since the dates matter here.
  expect play(edit garden, "ann", "news").lines().last_items(2) == [
    "8:00 on spring 1, year 2: It's spring now.",
    "8:00 on spring 2, year 2: Your fern 1 has withered, after a year in the dark.",
  ]

  pass_hours(edit garden, 27 * 9 - 1)
  expect play(edit garden, "ann", "show 2") succeeds
  pass_hours(edit garden, 1)
  expect news_of(edit garden, "ann").last() == "Your fern 2 has died of old age."
}

test "gardeners with no fruit are ranked by their plants' recent light" {
  var garden = new_garden()
  expect play(edit garden, "cy", "gardeners") == "Nothing is growing here yet."
  for spot in ["j17", "k17"] { _ = play(edit garden, "bo", "plant fern {spot}") }
  _ = play(edit garden, "ann", "plant fern j7")
  pass_hours(edit garden, 9)
  expect play(edit garden, "cy", "gardeners").trim_end() == """
    gardener  plants  shoots  recent light  all light  fruit this year  all fruit
    ann       1       7       7             15         0                0
    bo        2       2       0             0          0                0
    """
}

// ## Fruit

// The shoots of a plant that have fruit, and its energy.
fn crop(garden: State, id: Int) -> (List<Size>, Size) {
  plant = garden.plant(PlantId(id))
  (plant.fruit.keys().sorted(), plant.energy)
}

test "full-grown plants turn their light into fruit" {
  garden = fruiting_garden()
  expect crop(garden, 1) == ([3, 4, 5, 6, 8, 9, 11, 12], 15)
  expect crop(garden, 2) == (List.filled_by(25, i => 12 + i), 58)
  expect crop(garden, 3).0.size == 11 and crop(garden, 3).1 == 0
}

test "a fruit takes a whole store, and a plant with one on every shoot keeps its energy" {
  var garden = new_garden()
  _ = play(edit garden, "ann", "plant fern j10")
  pass_hours(edit garden, 3 * 9 + 2)
  expect crop(garden, 1).0.is_empty()
  pass_hours(edit garden, 1)
  expect crop(garden, 1) == ([5], 0)

  pass_hours(edit garden, 252 - garden.hour)
  expect crop(garden, 1).0.size == 12 and crop(garden, 1).1 == 36
  expect play(edit garden, "ann", "harvest") == "You pick 12 fruit."
  pass_hours(edit garden, 1)
  expect crop(garden, 1) == ([11], 0)
}

test "fruit falls with its shoot, and the reply and the notice say how much" {
  var garden = fruiting_garden()
  expect play(edit garden, "bo", "prune 1 7") == "You cut 1 shoot from ann's fern 1."
  expect play(edit garden, "bo", "prune 1 4")
    == "You cut 2 shoots from ann's fern 1, and 2 fruit fell."
  expect news_of(edit garden, "ann").last_items(2)
    == ["bo cut 1 shoot from ann's fern 1.", "bo cut 2 shoots from ann's fern 1, and 2 fruit fell."]

  expect crop(garden, 1).0 == [3, 5, 6, 8, 9, 12]
  expect play(edit garden, "ann", "uproot 1") == "You pull up fern 1, and 6 fruit fell."
  expect counts(garden, each("ann", "bo")) == (0, 0)
}

// A gardener's fruit this year, and in all.
fn counts(garden: State, gardener: Name) -> (Size, Size) {
  (garden.harvests.fruit_this_year(gardener), garden.harvests.all_fruit(gardener))
}

test "only the owner picks, from one plant or from all, and each fruit is picked once" {
  var garden = fruiting_garden()
  expect play(edit garden, "bo", "harvest 1") fails :not_yours
  expect play(edit garden, "ann", "harvest 1") == "You pick 8 fruit."
  expect play(edit garden, "ann", "harvest 1") fails :no_fruit
  expect play(edit garden, "bo", "harvest 1") fails :not_yours
  expect play(edit garden, "ann", "harvest") == "You pick 11 fruit."
  expect play(edit garden, "bo", "harvest") == "You pick 25 fruit."
  expect play(edit garden, each("ann", "cy"), "harvest") fails :no_fruit
  expect ["ann", "bo", "cy"].map(name => counts(garden, name)) == [(19, 19), (25, 25), (0, 0)]
}

test "a harvest has to name a plant that's there, or none" {
  var garden = fruiting_garden()
  expect play(edit garden, "ann", "harvest 4") fails :no_such_plant
  expect play(edit garden, "ann", each("harvest fern", "harvest 1 3")) fails :usage(
    "harvest [PLANT]"
  )
  expect play(edit garden, "ann", "help").contains("harvest [PLANT]")
}

test "a plant's fruit and nights left are given, and the fruit is marked on its shoots" {
  var garden = fruiting_garden()
  expect play(edit garden, "ann", "plants").trim_end() == """
    plant   root  shoots  energy  recent light  all light  fruit  nights left
    fern 1  j7:0  12/12   15/36   50            439        8      35
    vine 3  f9:0  30/30   0/60    115           1061       11     63
    """

  shown = play(edit garden, "bo", "show 1").lines()
  expect shown[2] == "It has 8 fruit, and 35 nights left."
  expect play(edit garden, "bo", "show 2").lines()[1] == "It has 25 fruit, and 91 nights left."
  marked = shown.filter(row => row.ends_with("  yes")).map(row => row.trim_chars(ascii_set(" |+-")))
  expect marked.filter_map(row => row.words().first()?.to_int()).sorted()
    == [3, 4, 5, 6, 8, 9, 11, 12]
}

test "the help gives each kind's figures" {
  var garden = new_garden()
  expect play(edit garden, "ann", "help plants").trim_end().lines().last_items(5)[..4] == [
    "      energy a shoot  most shoots  spread  rise  droop  energy a fruit  nights of life",
    "fern  3               12           2       2     1      36              56",
    "vine  5               30           7       8     8      60              84",
    "tree  8               36           4       10    0      96              112",
  ]
}

fn standings(edit garden: State) -> List<Text> {
  helpers.fruit_in_standings(play(edit garden, "cy", "gardeners"))
}

test "gardeners are ranked by this year's fruit, then by recent light, then by name" {
  var garden = fruiting_garden()
  garden.add_gardener("al", "hash")
  _ = play(edit garden, "cy", "plant fern g1")
  _ = play(edit garden, "al", "plant fern h1")
  expect standings(edit garden) == ["ann 0 0", "bo 0 0", "al 0 0", "cy 0 0"]

  for gardener in ["ann", "bo"] { _ = play(edit garden, gardener, "harvest") }
  expect standings(edit garden) == ["bo 25 25", "ann 19 19", "al 0 0", "cy 0 0"]
}

test "a gardener who has picked this year is listed, even when nothing is growing" {
  var garden = fruiting_garden()
  _ = play(edit garden, "bo", "harvest")
  for (gardener, id) in [("ann", 1), ("bo", 2), ("ann", 3)] {
    _ = play(edit garden, gardener, "uproot {id}")
  }

  expect play(edit garden, "cy", "gardeners").trim_end() == """
    gardener  plants  shoots  recent light  all light  fruit this year  all fruit
    bo        0       0       0             0          25               25
    """
}

// ## The year's harvest

test "a year ends with its best harvest, if anyone picked, and the counts start again" {
  var garden = fruiting_garden()
  for gardener in ["ann", "bo"] { _ = play(edit garden, gardener, "harvest") }
  pass_hours(edit garden, 63)
  expect news_of(edit garden, "cy").last_items(2)
    == ["The best harvest of year 1 was 25 fruit, by bo.", "It's spring now."]
  expect standings(edit garden) == ["ann 0 19", "bo 0 25"]
  expect [1, 2, 3].map(id => crop(garden, id).0.size) == [5, 3, 7]

  pass_hours(edit garden, 252)
  expect news_of(edit garden, "cy").last_items(2) == ["It's winter now.", "It's spring now."]
}

test "equal harvests are all named, and a picker with no plants is listed until the year ends" {
  var garden = fruiting_garden()
  expect play(edit garden, "bo", "prune 2 19").ends_with(", and 4 fruit fell.")
  expect play(edit garden, "bo", "prune 2 23").ends_with(", and 2 fruit fell.")
  for gardener in ["bo", "ann"] {
    expect play(edit garden, gardener, "harvest") == "You pick 19 fruit."
  }

  expect play(edit garden, "bo", "uproot 2") == "You pull up tree 2."
  expect play(edit garden, "cy", "gardeners").lines()[2].words().list()[..2] == ["bo", "0"]

  pass_hours(edit garden, 63)
  expect news_of(edit garden, "cy").last_items(2)[0]
    == "The best harvest of year 1 was 19 fruit, by ann, bo."
  expect standings(edit garden) == ["ann 0 19"]
}

test "equal harvests are ranked by recent light, but announced alphabetically" {
  var garden = new_garden()
  garden.add_gardener("di", "hash")
  ferns = [("cy", "j10", 12), ("ann", "f10", 12), ("bo", "n10", 12), ("di", "j17", 5)]
  for (gardener, spot, _) in ferns { _ = play(edit garden, gardener, "plant fern {spot}") }
  pass_hours(edit garden, 251)
  for (gardener, _, fruit) in ferns {
    expect play(edit garden, gardener, "harvest") == "You pick {fruit} fruit."
  }

  expect standings(edit garden) == ["cy 12 12", "ann 12 12", "bo 12 12", "di 5 5"]
  pass_hours(edit garden, 1)
  expect news_of(edit garden, "di").has("The best harvest of year 1 was 12 fruit, by ann, bo, cy.")
}

test "fruit counts for the year in which it's picked, however long it has hung" {
  var garden = fruiting_garden()
  pass_hours(edit garden, 62)
  expect play(edit garden, "ann", "harvest 1") == "You pick 12 fruit."
  pass_hours(edit garden, 1)
  expect news_of(edit garden, "cy").last_items(2)[0]
    == "The best harvest of year 1 was 12 fruit, by ann."

  expect play(edit garden, "ann", "harvest 3") == "You pick 18 fruit."
  expect counts(garden, "ann") == (18, 30)
  pass_hours(edit garden, 252)
  expect news_of(edit garden, "cy").last_items(2)[0]
    == "The best harvest of year 2 was 18 fruit, by ann."
}

// ## Old age

test "each kind dies on its last night, with its fruit uncounted, and leaves its spot free" {
  (id, owner, kind, spot, years) =
    each((1, "ann", "fern", "j7", 2), (3, "ann", "vine", "f9", 3), (2, "bo", "tree", "j12", 4))
  var garden = fruiting_garden()
  pass_hours(edit garden, years * 252 - 1 - garden.hour)
  expect play(edit garden, "cy", "show {id}").contains("fruit, and 1 night left.")

  pass_hours(edit garden, 1)
  expect play(edit garden, "cy", "show {id}") fails :no_such_plant
  expect news_of(edit garden, owner).last_items(2)
    == ["It's spring now.", "Your {kind} {id} has died of old age."]
  expect play(edit garden, "cy", "plant fern {spot}") succeeds
  expect ["ann", "bo"].all(name => counts(garden, name) == (0, 0))
}

test "a life is counted in nights from the sowing, whatever the hour and whatever a gardener does" {
  var garden = new_garden()
  pass_hours(edit garden, each(9, 17))
  _ = play(edit garden, "ann", "plant fern j10")
  pass_hours(edit garden, 400)
  for line in ["harvest", "prune 1 2", "stake 1 j10:2", "allow bo 1"] {
    _ = play(edit garden, "ann", line)
  }

  while garden.plants.has(PlantId(1)) { garden.pass_hour() }
  expect garden.hour == 57 * 9
}

// ## Gifts

// The fruiting garden, once ann has harvested fern 1 and given it to that gardener.
fn garden_after_gift(recipient: Name) -> State {
  var garden = fruiting_garden()
  expect play(edit garden, "ann", "give {recipient} 1") fails :has_fruit
  expect play(edit garden, "ann", "harvest 1") == "You pick 8 fruit."
  expect play(edit garden, "ann", "give {recipient} 1") == "You give fern 1 to {recipient}."
  garden
}

test "a plant that's given goes on as it was, among its new owner's, who is told" {
  var garden = garden_after_gift("cy")
  expect news_of(edit garden, "cy").last() == "ann gave you fern 1."
  expect play(edit garden, "bo", "plants cy").trim_end() == """
    plant   root  shoots  energy  recent light  all light  fruit  nights left
    fern 1  j7:0  12/12   15/36   50            439        0      35
    """
  expect play(edit garden, "bo", "plants ann").trim_end().lines()[1..].map(row => row[..6])
    == ["vine 3"]
  expect play(edit garden, "bo", "show 1").starts_with("cy's fern 1 has 12 of 12 shoots")
  expect ["ann", "bo", "cy"].map(name => play(edit garden, name, "map").lines()[8].has('F'))
    == [false, false, true]
}

test "the giver keeps her count, and has no more say over the plant or its shade" {
  var garden = garden_after_gift("cy")
  expect standings(edit garden) == ["ann 8 8", "bo 0 0", "cy 0 0"]
  rows = play(edit garden, "cy", "gardeners").trim_end().lines()[1..]
  expect rows.all(row => row.words().get(1) == "1")
  expect losses_in(play(edit garden, "cy", "shade 7")) == ["bo's tree 2 fern 1 228"]
  expect losses_in(play(edit garden, "ann", "shade 7")) == ["bo's tree 2 vine 3 38"]

  line = each("harvest 1", "uproot 1", "give bo 1", "give ann 1", "unstake 1", "allow bo 1")
  expect play(edit garden, "ann", line) fails :not_yours
}

test "a gift's later fruit, and the notice of its death, are its new owner's" {
  var garden = garden_after_gift("cy")
  pass_hours(edit garden, 62)
  expect play(edit garden, "cy", "harvest") == "You pick 5 fruit."
  pass_hours(edit garden, 1)
  expect news_of(edit garden, "cy").last_items(2)[0]
    == "The best harvest of year 1 was 8 fruit, by ann."

  pass_hours(edit garden, 252)
  expect news_of(edit garden, "cy").last() == "Your fern 1 has died of old age."
  expect not news_of(edit garden, "ann").any(line => line.contains("fern 1"))
}

test "a plant can be given back, and shade is between whoever owns the plants now" {
  var garden = garden_after_gift("bo")
  expect play(edit garden, "bo", "shade 7").contains("nobody's leaves will shade yours")
  expect play(edit garden, "bo", "give ann 1") == "You give fern 1 to ann."
  expect losses_in(play(edit garden, "ann", "shade 7"))
    == ["bo's tree 2 fern 1 228", "bo's tree 2 vine 3 38"]
}

test "a gift ends every permission to prune, even if the plant comes back" {
  var garden = garden_after_gift("cy")  // Ann had allowed bo.
  expect not play(edit garden, "cy", "show 1").contains("Allowed")
  expect play(edit garden, each("ann", "bo"), "prune 1 7") fails :no_permission("cy")

  _ = play(edit garden, "cy", "allow bo 1")
  expect play(edit garden, "bo", "prune 1 7") == "You cut 1 shoot from cy's fern 1."
  expect news_of(edit garden, "cy").last() == "bo cut 1 shoot from cy's fern 1."

  _ = play(edit garden, "cy", "give ann 1")
  expect play(edit garden, each("bo", "cy"), "prune 1 4") fails :no_permission("ann")
}

test "a gift is refused for the first reason that applies, and changes nothing" {
  var garden = fruiting_garden()
  for row in 1..=5 { _ = play(edit garden, "bo", "plant fern g{row}") }
  _ = play(edit garden, "ann", "harvest 3")
  (gardener, line, reason) = each(
    ("ann", "give zed 99", "there's no gardener of that name."),
    ("ann", "give bo 99", "there's no plant with that number."),
    ("bo", "give bo 1", "only that plant's owner can do that."),
    ("ann", "give ann 1", "that plant is already yours."),
    ("bo", "give bo 4", "that plant is already yours."),
    ("ann", "give bo 1", "harvest its fruit first."),
    ("ann", "give bo 3", "bo already has 6 plants."),
    ("ann", "give bo", "that goes: give NAME PLANT"),
    ("ann", "give 1 bo", "that goes: give NAME PLANT"),
  )
  before = (garden.all_plants(), garden.news.latest)
  expect refusal_of(edit garden, gardener, line) == reason
  expect (garden.all_plants(), garden.news.latest) == before
  expect play(edit garden, gardener, "help").contains("give NAME PLANT")
}

test "a gift is one of its new owner's six plants, and no longer one of the giver's" {
  var garden = new_garden()
  _ = play(edit garden, "ann", "plant fern j7")
  for row in 1..=6 { _ = play(edit garden, "bo", "plant fern g{row}") }
  expect play(edit garden, "ann", "give BO 1") fails :recipient_full("bo", 6)
  _ = play(edit garden, "bo", "uproot 2")
  expect play(edit garden, "ann", "give BO 1") == "You give fern 1 to bo."

  expect play(edit garden, "bo", "plant fern g1") fails :too_many_plants(6)
  for row in 1..=6 {
    expect play(edit garden, "ann", "plant fern k{row}") succeeds
  }
}

test "a staked vine that's given away grows just as if it had been kept" {
  var kept = new_garden()
  for line in ["plant vine f9", "stake 1 g9:4"] { _ = play(edit kept, "ann", line) }
  var given = copy kept
  _ = play(edit given, "ann", "give bo 1")
  pass_hours(edit kept, 63)
  pass_hours(edit given, 63)

  shown = play(edit given, "cy", "show 1")
  expect shown.lines()[..3] == [
    "bo's vine 1 has 30 of 30 shoots, and 49 energy. A shoot costs 5.",
    "It's staked to g9:4.",
    "It has 2 fruit, and 77 nights left.",
  ]
  expect shown == play(edit kept, "cy", "show 1").replace("ann's", "bo's")
}

test "gifts are on until a gardener turns her own off, and she keeps what she has" {
  var garden = garden_after_gift("cy")
  before = (garden.all_plants(), garden.news.latest)
  for (line, reply, accepts) in [
    ("gifts on", "You accept gifts.", true),
    ("GIFTS Off", "You no longer accept gifts.", false),
    ("gifts off", "You no longer accept gifts.", false),
    ("gifts on", "You accept gifts.", true),
  ] {
    expect play(edit garden, "cy", line) == reply
    expect garden.gardeners.all().values().map(it => it.accepts_gifts) == [true, true, accepts]
    expect (garden.all_plants(), garden.news.latest) == before
  }

  expect play(edit garden, "cy", each("gifts", "gifts maybe", "gifts off bo")) fails :usage(
    "gifts on|off"
  )
  expect play(edit garden, "cy", "help").contains("gifts on|off")
}

test "an unwanted gift is refused just after a gift to oneself would be" {
  var garden = fruiting_garden()
  _ = play(edit garden, "cy", "plant fern h1")
  for row in 1..=4 { _ = play(edit garden, "ann", "plant fern g{row}") }
  _ = play(edit garden, "ann", "gifts off")
  (gardener, line, reason) = each(
    ("bo", "give ann 99", "there's no plant with that number."),
    ("bo", "give ann 4", "only that plant's owner can do that."),
    ("ann", "give ann 1", "that plant is already yours."),
    ("bo", "give ann 2", "ann doesn't accept gifts."),  // It has fruit, and she has six plants.
  )
  expect refusal_of(edit garden, gardener, line) == reason
}
