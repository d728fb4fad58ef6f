// Plays the game on a plain State, with no server.
import ./commands
import ./names { Name }
import ./protocol
import ./queries
import ./state { State }

pub type Player = ann | bo | cy

// Each player has joined, and nothing has been sown.
pub fn new_garden() -> State {
  var garden = state.empty()
  for player in Player.all {
    garden.add_gardener(player.name, "hash") catch _ { panic("the names differ") }
  }

  garden
}

// Returns the reply, or fails with the refusal.
pub fn play(edit garden: State, gardener: Name, line: Str) -> Text {
  match protocol.parse(line) {
    :query(query) => queries.answer(garden, gardener, query)
    :command(command) => commands.run(edit garden, gardener, command)
    else => panic("only a connection can handle that")
  }
}

// The lines of a reply to `news`.
pub fn without_dates(news: Str) -> List<Text> {
  news.lines().filter_map(line => "{try line.cut_text(": ").1}")
}

// What `news` tells that gardener, without the dates.
pub fn news_of(edit garden: State, gardener: Name) -> List<Text> {
  without_dates(play(edit garden, gardener, "news"))
}

// Each row of a reply to `gardeners`, as the name, this year's fruit and all fruit.
pub fn fruit_in_standings(reply: Str) -> List<Text> {
  reply.trim_end().lines()[1..].map(row => {
    words = row.words().list()
    "{words[0]} {words[5]} {words[6]}"
  })
}

// The rows of a reply to `shade`, without the shoots.
pub fn losses_in(reply: Str) -> List<Text> {
  reply.trim_end().lines()[2..].map(row => row.words().list()[..6].join(" "))
}

pub fn pass_hours(edit garden: State, hours: Size) {
  for _ in 0..hours { garden.pass_hour() }
}

// Five grown plants that shade each other, at noon on summer 2. Two older ones were uprooted, so no
// plant's number is its place in the garden's list.
pub fn crowded_garden() -> State {
  var garden = new_garden()
  for (gardener, line) in [
    ("cy", "plant fern a10"),
    ("bo", "plant tree j9"),
    ("ann", "plant fern b10"),
    ("cy", "plant tree g10"),
    ("ann", "plant fern j12"),
    ("ann", "plant vine h12"),
    ("bo", "plant tree m11"),
    ("cy", "uproot 1"),
    ("ann", "uproot 3"),
  ] {
    _ = play(edit garden, gardener, line) catch _ { panic("each of these is allowed") }
  }

  pass_hours(edit garden, 8 * 9 + 4)
  garden
}

// Who sends what in the first hour of the fruiting garden.
pub const fruiting_lines: List<(Name, Text)> = [
  ("ann", "plant fern j7"),
  ("bo", "plant tree j12"),
  ("ann", "plant vine f9"),
  ("ann", "allow bo 1"),
]

// Ann's fern 1, bo's tree 2 and ann's vine 3 have 8, 25 and 11 fruit, at 8:00 on winter 1, year 1.
pub fn fruiting_garden() -> State {
  var garden = new_garden()
  for (gardener, line) in fruiting_lines {
    _ = play(edit garden, gardener, line) catch _ { panic("each of these is allowed") }
  }

  pass_hours(edit garden, 21 * 9)
  garden
}
