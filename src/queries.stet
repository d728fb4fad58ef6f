// The requests that only look at the garden.
import ./pictures
import ./protocol { Query }
import ./state { State }

// Returns the reply.
pub fn answer(garden: State, query: Query) -> Text {
  match query {
    :map(none) => pictures.from_above(garden)
    :map(some(level)) => pictures.slice(garden, level)
    :help => "A SPOT is a column and a row of the map, such as h8.\n{protocol.list_commands()}"
  }
}
