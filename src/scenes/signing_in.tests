// Joining and logging in, and which passwords let a gardener in.
import tasks
import unicode
import server/account
import server/saved_state
import server/scenarios { count_writes_containing, write_bytes }
import ../main
import ../state { database }
import ./stage { connect, cut_power_and_restart, exchange, join, log_in, send, with_server }

with scenarios

// ## A stranger's lines

test "a mistake in joining is explained, and can be put right" {
  with_server(() => {
    join("ann")
    connect("new")
    expect send("new", "join bo") == "Sorry, that goes: join NAME PASSWORD"
    expect send("new", "join ANN moss-and-stone") == "Sorry, that name is taken."
    expect send("new", "join b* moss-and-stone").starts_with("Sorry, a name is")
    expect send("new", "join bo short").starts_with("Sorry, choose a password")
    expect send("new", "JOIN Bo moss-and-stone").starts_with("Welcome, bo.")
  })
}

test "a malformed name at login can be put right, and a stranger can quit" {
  with_server(() => {
    join("ann")
    connect("back")
    expect exchange("back", "login b* moss-and-stone\n")
      == (
        "Sorry, a name is 2 to 16 letters, digits or hyphens, and starts with a letter.\n\n",
        :open,
      )
    expect send("back", "LOGIN ANN moss-and-stone").starts_with("Welcome, ann.")

    connect("stranger")
    expect exchange("stranger", "quit\n") == ("Goodbye.\n\n", :closed)
  })
}

test "of several who ask for one name at once, just one gets it" {
  with_server(() => {
    for i in 0..3 { connect("client-{i}") }
    replies = simulate(only: [], () => {
      tasks.map_index(3, i => send("client-{i}", "join ann moss-and-stone"))
    })

    expect replies.count(reply => reply.starts_with("Welcome")) == 1
    expect replies.count(reply => reply == "Sorry, that name is taken.") == 2
  })
}

test "a stranger's bad line closes the connection, and a gardener's doesn't" {
  with_server(() => {
    connect("stranger")
    refused = write_bytes("stranger", "EHLO\njoin ann moss-and-stone\n", 2s)
    expect refused.bytes() == "Sorry, join or login first.\n\n" and refused.is_closed()

    join("ann")
    expect send("ann", "dance") == "Sorry, there's no such command. Try: help"
    expect send("ann", "quit") == "Goodbye."
  })
}

// ## Passwords

// Says whether a line signs its sender in, on a new connection.
fn is_welcomed(connection: Str, line: [u8]) -> Bool {
  connect(connection)
  write_bytes(connection, concat([line, "\n"]), 2s).bytes().starts_with("Welcome")
}

test "a gardener can come back after a power failure, and only with the right password" {
  with_server(() => {
    join("ann")
    cut_power_and_restart()
    log_in("back", "ann")
    expect count_writes_containing("moss-and-stone") == 0

    connect("thief")
    refused = write_bytes("thief", "login ann stone-and-moss\n", 2s)
    expect refused.bytes() == "Sorry, that name and password don't match.\n\n"
    expect refused.is_closed()
  })
}

test "a name can't be entered without its own password, or with no gardener behind it" {
  with_server(() => {
    join("ann")
    connect("bo")
    expect send("bo", "join bo fern-and-flint").starts_with("Welcome, bo.")
    connect("thief")
    line = each(
      "login ann fern-and-flint",
      "login ann MOSS-AND-STONE",
      "login cy moss-and-stone",
      "login ann moss",
    )
    refused = write_bytes("thief", "{line}\nplant fern j7\n", 2s)
    expect refused.bytes() == "Sorry, that name and password don't match.\n\n"
    expect refused.is_closed() and send("ann", "gardeners") == "Nothing is growing here yet."
  })
}

test "a gardener who joins with the longest line isn't locked out" {
  password = "moss-and-stone".pad_end(each(390, 391), 'x')
  with_server(() => {
    has_joined = is_welcomed("ann", "join ann {password}")
    expect has_joined == (password.size == 390)
    expect is_welcomed("back", "login ann {password}") == has_joined
  })
}

type FewBytes = List<u8> where it.size <= 2
type NameSize = Int where 2 <= it <= 16
type LineSize = Int where 30 <= it <= 400

test "whoever is welcomed can log in with the same name and password" (
  name_size: NameSize,
  middle: FewBytes,
  line_size: LineSize,
) {
  var typed = concat([" ", "a".repeat(name_size), " moss", middle])
  typed.grow_to(line_size - "join".size, 'x')
  with_server(() => {
    has_joined = is_welcomed("new", concat(["join", typed]))
    expect is_welcomed("back", concat(["login", typed])) == has_joined
  })
}

// ## Passwords that aren't UTF-8

test "a password from a terminal that doesn't send UTF-8 isn't matched by another of its length" {
  with_server(() => {
    fern_in_windows_1251: List<u8> = [0xef, 0xe0, 0xef, 0xee, 0xf0, 0xee, 0xf2, 0xed, 0xe8, 0xea]
    _ = is_welcomed("ann", concat(["join ann ", fern_in_windows_1251]))
    expect not is_welcomed("thief", concat(["login ann ", List.filled(10, u8(0xff))]))
  })
}

test "a password can be in any alphabet, and one that arrives garbled can be put right" {
  with_server(() => {
    connect("ann")
    refused = write_bytes("ann", concat(["join ann foug", [0xe8], "re-verte\n"]), 2s)
    expect refused.bytes().starts_with("Sorry, that password didn't arrive as UTF-8.")
    expect send("ann", "join ann папоротник").starts_with("Welcome, ann.")
    expect is_welcomed("back", "login ann папоротник")
  })
}

// Unicode has several spellings of some letters.
fn is_same_text(a: [u8], b: [u8]) -> Bool {
  a == b or (a.utf8() is some(x) and b.utf8() is some(y) and unicode.nfc(x) == unicode.nfc(y))
}

test "whatever bytes a password has, no other password lets anyone in" (
  middle: FewBytes,
  byte: u8,
  other_byte: u8,
) {
  chosen = concat(["moss", [byte], middle, "stone"])
  guess = concat(["moss", [other_byte], middle, "stone"])
  with_server(() => {
    has_joined = is_welcomed("ann", concat(["join ann ", chosen]))
    expect is_welcomed("guesser", concat(["login ann ", guess]))
      == (has_joined and is_same_text(chosen, guess))
  })
}

const too_garbled = "Sorry, too little of that password arrived as UTF-8.\n\n"

// Saves ann as an early build's `join` did, whatever bytes her password has, and then serves.
fn with_early_account(password: [u8], scene: fn()) {
  scenarios.run(
    () => {
      with saved_state.Store = database.open_in("data") {
        hash = account.hash(password.utf8_lossy())
        database.upkeep().run(() => state.change(garden => garden.add_gardener("ann", hash)))
      }

      main.main()
    },
    settings: ["--listen", "127.0.0.1:8090"],
    scene,
  )
}

// Each is one character of a password, or stands for one that was lost.
table Piece  | bytes: [u8]        | is_readable: Bool {
  plain      | "m"                | true
  cyrillic   | "п"                | true
  accented   | "e\u{301}"         | true
  emoji      | "🌿"               | true
  latin_1    | [0xe9]             | false
  never_utf8 | [0xff]             | false
  cut_short  | [0xf0, 0x9f, 0x8c] | false
  replaced   | "\u{fffd}"         | false
}

type Pieces = List<Piece> where 8 <= it.size <= 20

test "an early build's password logs in just when 8 of its characters can be checked" (
  pieces: Pieces,
) {
  password = pieces.flat_map(piece => copy piece.bytes)
  with_early_account(password, () => {
    if pieces.count(piece => piece.is_readable) >= 8 {
      expect not is_welcomed("guesser", concat(["login ann x", password]))
      expect is_welcomed("ann", concat(["login ann ", password]))
      return
    }

    for name in ["ann", "zed", "b*"] {
      connect(name)
      refused = write_bytes(name, concat(["login {name} ", password, "\nplants\n"]), 2s)
      expect refused.bytes() == too_garbled and refused.is_closed()
    }
  })
}
