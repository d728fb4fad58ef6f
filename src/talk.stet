// Handles one connection. A reply is sent only once what it reports is on disk, and news may come
// between replies.
import cores
import net
import tasks
import server/account
import server/listener
import server/rate
import ./commands
import ./entrance
import ./feed
import ./gate
import ./names { Name }
import ./pace
import ./protocol
import ./queries
import ./refusal { Refusal }
import ./state { database }
import ./wire { apology, reply }

pub const options: listener.Options = listener.Options {
  idle_timeout: 5m,
  shutdown_timeout: 4s,
  close_wait: 250ms,  // After a goodbye, a flood is read and discarded for four times this long.
  files_per_connection: 0,
  limits: tasks.Limits { cpu: :per_slice(10s), memory: account.hash_memory_bytes + (8 << 20) },
}

pub fn handle_connection(edit connection: listener.Connection) {
  // A line is carried out for the gardener who signed in on this connection, and for nobody else.
  claim before commands.run(_, gardener, _) {
    (any gate.join returned joined { joined == gardener })
      or (any gate.log_in returned known { known == gardener })
  }

  reply(edit connection, entrance.greeting)
  name = entrance.admit(edit connection) else return
  connection.idle_timeout = 4h  // Gardeners spend most of their time waiting for things to grow.
  var seen = database.state().news.latest
  var tally = pace.Tally(Clock.monotonic())
  reply(
    edit connection,
    "Welcome, {name}. Type help for the commands, or news for what you missed.",
  )
  loop {
    seen = feed.send_news(edit connection, name, seen)
    line = feed.read_line_or_news(edit connection, seen) else continue
    response = respond(name, connection.source(), line) catch e {
      tally.add_line(refusal: e)
      if tally.is_flood(e, Clock.monotonic()) { return reply(edit connection, pace.goodbye) }
      reply(edit connection, apology(e))
      continue
    }

    tally.add_line(refusal: none)
    text = response else return reply(edit connection, "Goodbye.")
    if not text.is_empty() { reply(edit connection, text) }
  }
}

// Returns none if the gardener is leaving.
fn respond(gardener: Name, source: u64, line: Str) -> Text? {
  // It runs no command but the one on this line.
  claim before commands.run(_, by, command) {
    by == gardener
      and any protocol.parse(typed) returned :command(asked) { typed == line and asked == command }
  }

  // Every line but `quit` counts toward the gardener's pace.
  claim protocol.parse returned :quit or rate.spend(pace.lines_per_gardener, gardener, 1) called

  request = protocol.parse(line) catch mistake {
    pace.check_line(gardener, source, none)
    fail mistake
  }

  if request is not :quit { pace.check_line(gardener, source, request) }
  match request {
    // Other gardeners get their turns while a long forecast is worked out.
    :query(query) => {
      garden = database.state()
      cores.compute(() => queries.answer(garden, gardener, query)) else fail Refusal.down
    }
    :command(command) => state.change(garden => commands.run(edit garden, gardener, command))
    :blank => ""
    :quit => none
  }
}

pub fn send_goodbye(socket: net.Conn, reason: listener.EndReason) {
  message = match reason {
    :full => "Sorry, the garden is crowded. Come back later."
    :idle => "You've been quiet for a long time. Goodbye."
    :draining => "The garden is closing. Goodbye."
    :too_long => "Sorry, that line is too long. Goodbye."
    :stopped(_) | :closed | :aborted => return
  }

  _ = Net.write(socket, "{message}\n\n")
}
