// The saved garden's tables. The parts in state/ have the changes that can be made to them, and the
// rules that every change has to follow.
part state/gardeners, state/gifts, state/picking, state/planting, state/rules, state/time
part proofs/quota, proofs/secrets

import error
import server/rules
import server/saved_state
import server/store
import ./calendar { Hour }
import ./canopy
import ./daylight
import ./harvests { Harvests }
import ./hours
import ./names { Name }
import ./news { News, Notice }
import ./plants { Plant, PlantId }
import ./refusal { Refusal }
import ./shaft { Cell, Spot }
import ./species { Species }
import ./sun

pub data Gardener { password_hash: Text, accepts_gifts: Bool = true }

data PlantIndexes { owner: store.Index<Name>, cell: store.Index<Cell> }

PlantIndexes is store.Indexes<PlantId, Plant> {
  fn add_keys(edit self, _id: PlantId, plant: Plant) {
    claim every name: Name {
      @owner.has(name) == ((old @owner).has(name) or name == plant.owner)
    }

    claim every cell: Cell {
      @cell.has(cell)
        == ((old @cell).has(cell) or any _, shoot in plant.shoots { shoot.cell == cell })
    }

    @owner.add(plant.owner)

    // With this, the store refuses any change that puts two plants in one cell.
    for _, shoot in plant.shoots {
      invariant every cell: Cell {
        @cell.has(cell)
          == ((old @cell).has(cell)
            or any id, done in plant.shoots { not _rest.has(id) and done.cell == cell })
      }

      @cell.add_unique(shoot.cell)
    }
  }
}

type Plants = store.Table<PlantId, Plant, store.InMemory, PlantIndexes>

pub type State {
  pub readonly hour: Hour = 0,  // The hour whose light has yet to be absorbed.
  pub readonly gardeners: store.Table<Name, Gardener> = store.Table(),
  pub readonly plants: Plants = store.Table(),
  plants_sown: Size = 0,
  pub readonly news: News = News(),
  pub readonly harvests: Harvests = Harvests(),
}

pub State is store.Tables

pub const database = saved_state.Database<State>.new()

pub fn empty() -> State { State {} }

// Runs `apply` on a draft of the State, and waits until its edits are on disk. If it fails, they're
// discarded.
pub fn change<T: Copy + Owned>(apply: pure fn(edit State) -> T fails Refusal uses nothing) -> T
    fails Refusal {
  database.change(rules.no_caller(), (state, _) => apply(edit state)) catch error.Error(trouble) {
    fail refusal.for_trouble(trouble)
  }
}

// Adds a line to the news, dated this hour.
pub fn State.post(edit self, kind: news.Kind, text: Str, speaker: Name? = none) {
  @news.post(kind, Notice { hour: @hour, speaker, text })
}
