// The requests that change the garden. Each edits a draft, which is discarded if it's refused.
import ./names { Name }
import ./protocol { Command }
import ./state { State }

// Returns the reply.
pub fn run(edit garden: State, gardener: Name, command: Command) -> Text {
  match command {
    :plant(species, spot) => {
      id = garden.sow(gardener, species, spot)
      "You plant {species.name} {Int(id)} at {garden.plant(id).root.label()}."
    }
    :uproot(id) => {
      species = garden.plant(id).species
      garden.uproot(gardener, id)
      "You pull up {species.name} {Int(id)}."
    }
  }
}
