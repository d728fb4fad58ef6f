// The requests that only look at the garden.
import ./pictures
import ./protocol { Query }

// Returns the reply.
pub fn answer(query: Query) -> Text {
  match query {
    :map(none) => pictures.from_above()
    :map(some(level)) => pictures.slice(level)
    :help => "A SPOT is a column and a row of the map, such as h8.\n{protocol.list_commands()}"
  }
}
