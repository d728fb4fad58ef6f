// The requests that change the garden. Each edits a draft, which is discarded if it's refused.
import ./names { Name }
import ./plants { PlantId }
import ./protocol { Command }
import ./state { State }

// Returns the reply.
pub fn run(edit garden: State, gardener: Name, command: Command) -> Text {
  // No command changes or removes another gardener's plant, except a pruning that they've allowed.
  claim every id: PlantId {
    if (old garden).plants.row(id) is some(plant) and plant.owner != gardener {
      identical(garden.plants.row(id), some(plant))
        or (command is :prune(chosen, _) and chosen == id and plant.pruners.has(gardener))
    }
  }

  match command {
    :plant(species, spot) => {
      id = garden.sow(gardener, species, spot)
      "You plant {species.name} {Int(id)} at {garden.plant(id).root.label()}."
    }
    :stake(id, top) => {
      var plant = garden.plant(id)
      plant.set_stake(gardener, top)
      garden.save_plant(id, plant)
      match top {
        some(cell) => "Now {plant.title(id)} will grow toward its stake, at {cell.label()}."
        none => "Now {plant.title(id)} will follow the light."
      }
    }
    :prune(id, branch) => {
      var plant = garden.plant(id)
      fallen = plant.prune(gardener, branch)
      garden.save_plant(id, plant)
      cut = "cut {fallen.with_noun("shoot", "shoots")} from {plant.title(id)}."
      if plant.owner != gardener { garden.tell(plant.owner, "{gardener} {cut}") }
      "You {cut}"
    }
    :allow(helper, id) => {
      garden.check_gardener(helper)
      var plant = garden.plant(id)
      plant.allow(gardener, helper)
      garden.save_plant(id, plant)
      garden.tell(helper, "Now you may prune {plant.title(id)}.")
      "Now {helper} may prune {plant.title(id)}."
    }
    :revoke(helper, id) => {
      var plant = garden.plant(id)
      plant.revoke(gardener, helper)
      garden.save_plant(id, plant)
      garden.tell(helper, "Now you may not prune {plant.title(id)}.")
      "Now {helper} may not prune {plant.title(id)}."
    }
    :say(speech) => {
      garden.announce(speech, gardener)
      "You say: {speech}"
    }
    :uproot(id) => {
      species = garden.plant(id).species
      garden.uproot(gardener, id)
      "You pull up {species.name} {Int(id)}."
    }
  }
}
