// The requests that change the garden. Each edits a draft, which is discarded if it's refused.
import ./names { Name }
import ./plants { Plant, PlantId }
import ./protocol { Command }
import ./state { State }

// Returns the reply.
pub fn run(edit garden: State, gardener: Name, command: Command) -> Text {
  // No command changes or removes another gardener's plant, except a pruning that they've allowed.
  claim every id: PlantId {
    if (old garden).plants.row(id) is some(plant) and plant.owner != gardener {
      identical(garden.plants.row(id), some(plant))
        or (command is :prune(chosen, _) and chosen == id and plant.pruners.has(gardener))
    }
  }

  // A command does just what it says to the plants that it names, even among the gardener's own.
  claim if succeeds {
    every id: PlantId {
      is_carried_out(command, gardener, id, (old garden).plants.row(id), garden.plants.row(id))
    }
  }

  claim if succeeds and command is :plant(_, _) {
    garden.plants.size() == (old garden).plants.size() + 1
  }

  claim if fails { identical(garden.plants, (old garden).plants) }
  claim garden.hour == (old garden).hour

  // Only `gifts` changes a gardener, and it changes just the sender's own choice.
  claim if succeeds and command is :accept_gifts(accepts_gifts) {
    garden.gardeners.differs_only_at((old garden).gardeners, gardener)
      and (old garden).gardeners.row(gardener) is some(was)
      and garden.gardeners.row(gardener) == state.Gardener { ..was, accepts_gifts }
  } else {
    identical(garden.gardeners, (old garden).gardeners)
  }

  claim if (old garden).is_valid() { garden.is_valid() }
  claim if (old garden).is_within_quota() { garden.is_within_quota() }
  claim state.keeps_plant_notices(old garden, garden)

  // Only a harvest changes a count, and it adds all that it picked to the gardener's own.
  claim state.counts_only_picked_fruit(old garden, garden)
  claim if succeeds and command is :harvest(_) {
    gained = garden.harvests.all_fruit(gardener) - (old garden).harvests.all_fruit(gardener)
    state.has_picked(old garden, garden, gardener, gained)
  } else {
    identical(garden.harvests, (old garden).harvests)
  }

  // A fair command is never refused.
  claim succeeds == is_fair(command, gardener, old garden)

  match command {
    :plant(species, spot) => {
      id = garden.sow(gardener, species, spot)
      plant = garden.plant(id)
      "You plant {plant.short_name(id)} at {plant.root.label()}."
    }
    :stake(id, top) => {
      var plant = garden.plant(id)
      plant.set_stake(gardener, top)
      garden.save_plant(id, plant)
      match top {
        some(cell) => "Now {plant.title(id)} will grow toward its stake, at {cell.label()}."
        none => "Now {plant.title(id)} will follow the light."
      }
    }
    :prune(id, branch) => {
      var plant = garden.plant(id)
      fallen = plant.prune(gardener, branch)
      garden.save_plant(id, plant)
      shoots = fallen.shoots.with_noun("shoot", "shoots")
      cut = "cut {shoots} from {plant.title(id)}{and_fruit_fell(fallen.fruit)}."
      if plant.owner != gardener { garden.post(:plant_loss(plant.owner), "{gardener} {cut}") }
      "You {cut}"
    }
    :allow(helper, id) => {
      garden.check_gardener(helper)
      var plant = garden.plant(id)
      is_new = not plant.pruners.has(helper)
      plant.allow(gardener, helper)
      garden.save_plant(id, plant)
      if is_new {
        garden.post(:permission_or_gift(helper), "Now you may prune {plant.title(id)}.")
      }

      "Now {helper} may prune {plant.title(id)}."
    }
    :revoke(helper, id) => {
      var plant = garden.plant(id)
      plant.revoke(gardener, helper)
      garden.save_plant(id, plant)
      garden.post(:permission_or_gift(helper), "Now you may not prune {plant.title(id)}.")
      "Now {helper} may not prune {plant.title(id)}."
    }
    :harvest(chosen) => "You pick {garden.harvest(gardener, chosen)} fruit."
    :say(speech) => {
      garden.post(:public, speech, speaker: gardener)
      "You say: {speech}"
    }
    :uproot(id) => {
      plant = garden.plant(id)
      garden.uproot(gardener, id)
      "You pull up {plant.short_name(id)}{and_fruit_fell(plant.fruit.size)}."
    }
    :give(recipient, id) => {
      garden.give(gardener, recipient, id)
      gift = garden.plant(id).short_name(id)
      garden.post(:permission_or_gift(recipient), "{gardener} gave you {gift}.")
      "You give {gift} to {recipient}."
    }
    :accept_gifts(accepts) => {
      garden.set_accepts_gifts(gardener, accepts)
      if accepts { "You accept gifts." } else { "You no longer accept gifts." }
    }
  }
}

fn and_fruit_fell(fruit: Size) -> Text {
  if fruit == 0 { "" } else { ", and {fruit} fruit fell" }
}

spec fn is_fair(command: Command, by: Name, garden: State) -> Bool {
  match command {
    :plant(_, spot) => garden.may_sow(by, spot)
    :stake(id, top) => garden.plants.row(id) is some(plant) and plants.may_stake(plant, by, top)
    :prune(id, branch) => {
      garden.plants.row(id) is some(plant) and plants.may_prune(plant, by, branch)
    }
    :allow(helper, id) => {
      garden.gardeners.has(helper)
        and garden.plants.row(id) is some(plant)
        and plants.may_allow(plant, by, helper)
    }
    :revoke(helper, id) => {
      garden.plants.row(id) is some(plant) and plant.owner == by and plant.pruners.has(helper)
    }
    :uproot(id) => garden.plants.row(id) is some(plant) and plant.owner == by
    :give(recipient, id) => garden.may_give(by, recipient, id)
    :harvest(chosen) => garden.may_harvest(by, chosen)
    :accept_gifts(_) => garden.gardeners.has(by)
    :say(_) => true
  }
}

// What a command that succeeds has done to the plant with this number.
spec fn is_carried_out(
  command: Command,
  by: Name,
  id: PlantId,
  before: Plant?,
  after: Plant?,
) -> Bool {
  match (command, before, after) {
    (:plant(species, spot), none, some(sown)) => {
      spot.ground() is some(root) and plants.is_seedling(sown, by, species, root)
    }
    (:stake(chosen, top), some(was), some(now)) if chosen == id => {
      was.owner == by and plants.is_staked(was, now, top)
    }
    (:prune(chosen, branch), some(was), some(now)) if chosen == id => {
      plants.may_prune(was, by, branch) and plants.is_pruned(was, now, branch)
    }
    (:allow(helper, chosen), some(was), some(now)) if chosen == id => {
      was.owner == by and plants.has_set_permission(was, now, helper, true)
    }
    (:revoke(helper, chosen), some(was), some(now)) if chosen == id => {
      was.owner == by and plants.has_set_permission(was, now, helper, false)
    }
    (:give(recipient, chosen), some(was), some(now)) if chosen == id => {
      was.owner == by and plants.is_given(was, now, recipient)
    }
    (:harvest(chosen), some(was), some(now)) if state.is_harvested(id, was, by, chosen) => {
      plants.is_picked(was, now)
    }
    (:uproot(chosen), some(was), none) if chosen == id => was.owner == by
    (
      :stake(chosen, _)
        | :prune(chosen, _)
        | :allow(_, chosen)
        | :revoke(_, chosen)
        | :give(_, chosen)
        | :uproot(chosen),
      _,
      _,
    ) => {
      chosen != id and identical(after, before)
    }
    else => identical(after, before)
  }
}
