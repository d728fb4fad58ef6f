// Handles one connection. Each reply ends with an empty line, and is sent only once what it reports
// is on disk. News may come between replies, in lines that begin with "* ".
import cores
import net
import tasks
import server/account
import server/listener
import server/rate
import ./commands
import ./gate
import ./names { Name }
import ./news { Notice, NoticeNumber }
import ./protocol
import ./queries
import ./refusal { Refusal }
import ./state { database }

const max_line_size = 400
const max_lines_to_sign_in = 20
const max_refused_in_a_row = 100  // This counts only refusals for pace.

// These are far above what anyone types, and keep one script from crowding out the other gardeners.
const lines_a_second = 10
const lines_in_a_burst = 200
const lines_per_gardener = rate.Rate { name: "lines", n: lines_a_second, burst: lines_in_a_burst }
const lines_per_address = rate.Rate { name: "lines from one address", n: 100, burst: 2000 }
const speeches = rate.Rate { name: "speeches", n: 20, per: 1m, burst: 20 }

pub const options: listener.Options = listener.Options {
  idle_timeout: 5m,
  shutdown_timeout: 4s,
  close_wait: 250ms,  // After a goodbye, a flood is read and discarded for four times this long.
  files_per_connection: 0,
  limits: tasks.Limits { cpu: :per_slice(10s), memory: account.hash_memory_bytes + (8 << 20) },
}

const how_to_enter = """
  New here?     join NAME PASSWORD
  Been before?  login NAME PASSWORD
  """

const greeting = """
  The Sinkhole Garden
  Far above you, one small opening lets in one beam of sun.
  {how_to_enter}
  """

const too_many_lines = "Sorry, that's too many lines. Goodbye."

pub fn handle_connection(edit connection: listener.Connection) {
  // A line is carried out for the gardener who signed in on this connection, and for nobody else.
  claim before commands.run(_, gardener, _) {
    (any gate.join returned joined { joined == gardener })
      or (any gate.log_in returned known { known == gardener })
  }

  reply(edit connection, greeting)
  name = admit(edit connection) else return
  connection.idle_timeout = 4h  // Gardeners spend most of their time waiting for things to grow.
  var seen = database.state().news.latest
  welcomed_at = Clock.monotonic()
  reply(
    edit connection,
    "Welcome, {name}. Type help for the commands, or news for what you missed.",
  )
  var lines_read = 0, refused_in_a_row = 0
  loop {
    seen = send_news(edit connection, name, seen)
    line = read_line_or_news(edit connection, seen) else continue
    lines_read += 1
    response = respond(name, connection.source(), line) catch e {
      refused_in_a_row = if e is :too_fast | :address_too_fast { refused_in_a_row + 1 } else { 0 }

      // Others can use up an address's pace, so only the gardener's own can end the connection.
      if e is :too_fast
          and refused_in_a_row >= max_refused_in_a_row
          and is_ahead_of_pace(lines_read, Clock.monotonic() - welcomed_at) {
        return reply(edit connection, too_many_lines)
      }

      reply(edit connection, apology(e))
      continue
    }

    refused_in_a_row = 0
    text = response else return reply(edit connection, "Goodbye.")
    if not text.is_empty() { reply(edit connection, text) }
  }
}

// Lines pile up while the server is slow, and are then read all at once. So refusals alone don't
// show a flood. It takes more lines than the pace would have let anyone send in that time.
fn is_ahead_of_pace(lines: Int, time: Duration) -> Bool {
  lines > lines_in_a_burst + time * lines_a_second / 1s
}

// Sends the news since `seen`, and returns how far it got. A client that has fallen behind what's
// kept is told so, and skips ahead.
fn send_news(edit connection: listener.Connection, name: Name, seen: NoticeNumber) -> NoticeNumber {
  (has_missed, notices, latest) = unseen_news(name, seen)
  if has_missed { connection.send("* You missed some news.\n") }
  for notice in notices {
    if notice.speaker != name { connection.send("* {notice.line()}\n") }
  }

  latest
}

fn unseen_news(name: Name, seen: NoticeNumber) -> (Bool, List<Notice>, NoticeNumber) {
  garden = database.state()
  (garden.news.has_dropped_since(seen, name), garden.news.since(seen, name), garden.news.latest)
}

// Returns none if there may be news before a line has arrived.
fn read_line_or_news(edit connection: listener.Connection, seen: NoticeNumber) -> Text? {
  watch = database.watch(garden => garden.news.latest != seen) catch trouble {
    Log.line("can't watch for news: {trouble}")
    fail listener.EndReason.aborted
  }

  connection.mark_idle()
  connection.read_line_or(max_line_size, watch.key, () => watch.is_due())?.utf8_lossy()
}

// Returns none if the gardener is leaving.
fn respond(gardener: Name, source: u64, line: Str) -> Text? {
  // It runs no command but the one on this line.
  claim before commands.run(_, by, command) {
    by == gardener
      and any protocol.parse(typed) returned :command(asked) { typed == line and asked == command }
  }

  // Every line but `quit` counts toward the gardener's pace.
  claim protocol.parse returned :quit or rate.spend(lines_per_gardener, gardener, 1) called

  request = protocol.parse(line) catch mistake {
    check_pace(gardener, source, none)
    fail mistake
  }

  if request is not :quit { check_pace(gardener, source, request) }
  match request {
    // Other gardeners get their turns while a long forecast is worked out.
    :query(query) => {
      garden = database.state()
      cores.compute(() => queries.answer(garden, gardener, query)) else fail Refusal.down
    }
    :command(command) => state.change(garden => commands.run(edit garden, gardener, command))
    :blank => ""
    :quit => none
  }
}

// `request` is none for a mistyped line.
fn check_pace(gardener: Name, source: u64, request: protocol.Request?) {
  if not rate.spend(lines_per_gardener, gardener, 1) { fail Refusal.too_fast }
  if not rate.spend(lines_per_address, "{source}", 1) { fail Refusal.address_too_fast }

  // A gift or a change of permission sends a notice, so it could flood someone just as speech can.
  is_speech = request is some(:command(:say(_) | :allow(_, _) | :revoke(_, _) | :give(_, _)))
  if is_speech and not rate.spend(speeches, gardener, 1) { fail Refusal.too_fast }
}

// Returns the gardener who signed in, or none if the connection should close. It closes at any line
// that isn't a command, since the client may be speaking some other protocol.
fn admit(edit connection: listener.Connection) -> Name? {
  // A stranger has 20 lines to sign in with, and nothing is read after the 21st.
  claim before sign_in(_, _, _) { read_line.calls.size <= 20 }
  claim read_line.calls.size <= 21

  for _ in 0..max_lines_to_sign_in {
    line = read_line(edit connection)
    words = line.words().list()
    verb = (words.first() else continue).lower_ascii()
    if verb == "help" {
      reply(edit connection, how_to_enter)
      continue
    }

    if verb != "join" and verb != "login" {
      reply(
        edit connection,
        if verb == "quit" { "Goodbye." } else { "Sorry, join or login first." },
      )
      return none
    }

    return sign_in(connection, verb, words[1..]) catch e {
      reply(edit connection, apology(e))
      if e is :wrong_password | :too_garbled_to_check { return none }
      continue
    }
  }

  _ = read_line(edit connection) catch :too_long {}
  reply(edit connection, too_many_lines)
  none
}

fn sign_in(connection: listener.Connection, verb: Str, arguments: [Str]) -> Name {
  [name, password] = arguments else fail Refusal.usage("{verb} NAME PASSWORD")
  if verb == "join" {
    if "login {name} {password}".size > max_line_size { fail Refusal.long_password }
    gate.join(connection, name, password)
  } else {
    gate.log_in(connection, name, password)
  }
}

fn read_line(edit connection: listener.Connection) -> Text {
  connection.mark_idle()  // A shutdown doesn't wait for a connection that is between requests.
  connection.read_line(max_line_size).utf8_lossy()
}

fn reply(edit connection: listener.Connection, text: Str) {
  connection.send("{text.trim_end()}\n\n")
}

fn apology(refusal: Refusal) -> Text { "Sorry, {refusal.message()}" }

pub fn send_goodbye(socket: net.Conn, reason: listener.EndReason) {
  message = match reason {
    :full => "Sorry, the garden is crowded. Come back later."
    :idle => "You've been quiet for a long time. Goodbye."
    :draining => "The garden is closing. Goodbye."
    :too_long => "Sorry, that line is too long. Goodbye."
    :stopped(_) | :closed | :aborted => return
  }

  _ = Net.write(socket, "{message}\n\n")
}
