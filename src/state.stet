// The saved garden, and the rules that every change to it has to follow.
import error
import server/rules
import server/saved_state
import server/store
import ./calendar { Hour }
import ./names { Name }
import ./refusal { Refusal }

const max_gardeners = 100_000

pub data Gardener { password_hash: Text }

pub type State {
  pub readonly hour: Hour = 0,  // The hour whose light has yet to be absorbed.
  pub readonly gardeners: store.Table<Name, Gardener> = store.Table(),
}

pub State is store.Tables

pub const database = saved_state.Database<State>.new()

pub State is saved_state.Stored {
  fn rules(before: State, after: State, edit tx: saved_state.Tx) {
    gardeners_stay = after.gardeners.all_old_rows(before.gardeners, _ => false)
    tx.guard_rule("nobody takes over a gardener's name", gardeners_stay)
  }
}

// Runs `apply` on a draft of the State, and waits until its edits are on disk. If it fails, they're
// discarded.
pub fn change<T: Copy + Owned>(apply: pure fn(edit State) -> T fails Refusal uses nothing) -> T
    fails Refusal {
  database.change(rules.no_caller(), (state, _) => apply(edit state)) catch error.Error(trouble) {
    fail refusal.for_trouble(trouble)
  }
}

pub fn State.add_gardener(edit self, name: Name, password_hash: Str) {
  if @gardeners.has(name) { fail Refusal.name_taken }
  if @gardeners.size() >= max_gardeners { fail Refusal.too_many_gardeners }
  @gardeners.insert(name, Gardener { password_hash })
}

pub fn State.pass_hour(edit self) { @hour += 1 }
