// The requests that only look at the garden.
import ./names { Name }
import ./pictures
import ./protocol { Query }
import ./reports
import ./state { State }

// Returns the reply.
pub fn answer(garden: State, gardener: Name, query: Query) -> Text {
  match query {
    :map(none) => pictures.from_above(garden, gardener)
    :map(some(level)) => pictures.slice(garden, gardener, level)
    :plants(named) => {
      owner = named else gardener
      garden.check_gardener(owner)
      reports.plants_of(garden, owner)
    }
    :show(id) => reports.plant_in_full(id, garden.plant(id))
    :help => help()
  }
}

fn help() -> Text {
  """
    A SPOT is a column and a row of the map, such as h8. A PLANT is its number.
    {protocol.list_commands().trim_end()}
    {reports.kinds_of_plant()}
    """
}
