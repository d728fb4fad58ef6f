// No reply depends on anyone's password hash. Nothing calls these: they're here to be proved.
part of state

import ../commands
import ../protocol
import ../queries

type Outcome = replied(Text) | refused(Refusal)

fn outcome(f: fn() -> Text fails Refusal) -> Outcome {
  :replied(f() catch refusal { return :refused(refusal) })
}

pub fn queries_hide_passwords(
  edit garden: State,
  asker: Name,
  query: protocol.Query,
  victim: Name,
  other_hash: Text,
) -> Bool fails nothing {
  claim result

  gardener = garden.gardeners.get(victim) else return true
  before = outcome(() => queries.answer(garden, asker, query))
  garden.gardeners.put(victim, Gardener { ..gardener, password_hash: other_hash })
  before == outcome(() => queries.answer(garden, asker, query))
}

// Nor does a command copy a hash to where a later query would show it.
pub fn commands_hide_passwords(
  edit garden: State,
  asker: Name,
  command: protocol.Command,
  victim: Name,
  other_hash: Text,
) -> ProofOnly<Bool> fails nothing {
  claim result

  gardener = garden.gardeners.get(victim) else return proof_only(true)
  var other = copy garden

  // allow(lost-edit): the copy is only for comparing.
  other.gardeners.put(victim, Gardener { ..gardener, password_hash: other_hash })
  reply = outcome(() => commands.run(edit garden, asker, command))
  other_reply = outcome(() => commands.run(edit other, asker, command))
  proof_only(
    reply == other_reply and identical(other, State { ..garden, gardeners: other.gardeners })
  )
}
