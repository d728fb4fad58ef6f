// What the scenes share. A scene runs the real main on a simulated network, disk and clock.
import server/scenarios { power_loss, start, wait, write_bytes, write_bytes_until }
import ../helpers
import ../main

pub fn with_server(scene: fn()) {
  scenarios.run(main.main, settings: ["--listen", "127.0.0.1:8090", "--hour", "1m"], scene)
}

// What wasn't synced is lost, and every connection ends.
pub fn cut_power_and_restart() {
  power_loss()
  start([])
}

// ## Connections

pub const too_fast = "Sorry, that's too many too quickly. Try again in a while.\n\n"

pub type Ending = open | closed

// Sends just that text, all at once, and returns all that comes back, with any news.
pub fn exchange(connection: Str, lines: Str) -> (Text, Ending) {
  received = write_bytes(connection, lines, 1s)
  (received.bytes().utf8_lossy(), if received.is_closed() { :closed } else { :open })
}

// Sends a line on the named connection, which stays open, and returns the reply without any news.
pub fn send(connection: Str, line: Str) -> Text {
  received = write_bytes_until(connection, "{line}\n", 2s, it => it.bytes().ends_with("\n\n"))
  received.bytes().utf8_lossy().lines().filter(it => not it.starts_with("* ")).join("\n").trim_end()
}

// Returns the news that has come without being asked for.
pub fn hear(connection: Str) -> Text { exchange(connection, "").0 }

pub fn connect(connection: Str) { expect hear(connection).starts_with("The Sinkhole Garden") }

// Signs up a gardener on a connection of the same name.
pub fn join(name: Str) {
  connect(name)
  expect send(name, "join {name} moss-and-stone").starts_with("Welcome, {name}.")
}

pub fn log_in(connection: Str, name: Str) {
  connect(connection)
  expect send(connection, "login {name} moss-and-stone").starts_with("Welcome, {name}.")
}

// ## Gardens to start from

// Ann's fern 1 has seven shoots when this returns. Shoots 3 to 6 grow from shoot 2.
pub fn grow_fern() {
  join("ann")
  expect send("ann", "plant fern j7") == "You plant fern 1 at j7:0."
  wait(9m)
  expect shoots_of_fern("ann") == 7
}

// Sows the fruiting garden, and returns after that many of its hours, with ann and bo connected.
pub fn grow_fruit(hours: Size) {
  for name in ["ann", "bo"] { join(name) }
  for (gardener, line) in helpers.fruiting_lines { _ = send(gardener, line) }
  wait(1m * hours, jumps: 2 * hours)
}

// ## Reading replies

pub fn shoots_of_fern(connection: Str) -> Int? {
  send(connection, "show 1").words().get(4)?.to_int()
}

// The news without its dates, or the changes of season.
pub fn notices(connection: Str) -> List<Text> {
  helpers.without_dates(send(connection, "news")).filter(line => not line.starts_with("It's "))
}

pub fn standings(connection: Str) -> List<Text> {
  helpers.fruit_in_standings(send(connection, "gardeners"))
}
