// Plays the game on a plain State, with no server.
import ./commands
import ./names { Name }
import ./protocol
import ./queries
import ./state { State }

pub fn new_garden() -> State {
  var garden = state.empty()
  for name in ["ann", "bo", "cy"] {
    garden.add_gardener(name, "hash") catch _ { panic("the names differ") }
  }

  garden
}

// Returns the reply, or fails with the refusal.
pub fn play(edit garden: State, gardener: Name, line: Str) -> Text {
  match protocol.parse(line) {
    :query(query) => queries.answer(garden, gardener, query)
    :command(command) => commands.run(edit garden, gardener, command)
    else => panic("only a connection can handle that")
  }
}

pub fn pass_hours(edit garden: State, hours: Size) {
  for _ in 0..hours { garden.pass_hour() }
}
