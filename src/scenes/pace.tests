// How fast lines may be sent, and when a flood is cut off.
import tasks
import server/scenarios { main_host, set_disk_fault, wait, write_bytes }
import ./stage { Ending, connect, exchange, hear, join, log_in, send, too_fast, with_server }

with scenarios

const too_many_lines = "Sorry, that's too many lines. Goodbye.\n\n"
const no_such_command = "Sorry, there's no such command. Try: help\n\n"
const how_to_enter = "New here?     join NAME PASSWORD\nBeen before?  login NAME PASSWORD\n\n"

// One for each way that a gardener's line can go.
table Line    | line: Str    | answer: Str {
  blank       | ""           | ""
  unknown     | "xyzzy"      | no_such_command
  mistyped    | "quit now"   | "Sorry, that goes: quit\n\n"
  unprintable | "say \u{1b}" | "Sorry, that has a character which can't be shown to others.\n\n"
  query       | "plants"     | "Nothing of ann's is growing here.\n\n"
  bad_query   | "show 9"     | "Sorry, there's no plant with that number.\n\n"
  bad_command | "uproot 9"   | "Sorry, there's no plant with that number.\n\n"
}

// ## Before sign-in

test "a stranger can join on the 20th line, but not on the 21st" {
  with_server(() => {
    connect("cy")
    expect exchange("cy", "\n".repeat(10) + "help\n".repeat(9)) == (how_to_enter.repeat(9), :open)
    expect send("cy", "join cy moss-and-stone").starts_with("Welcome, cy.")

    connect("stranger")
    expect exchange("stranger", "\n".repeat(10) + "help\n".repeat(10) + "join di moss-and-stone\n")
      == (how_to_enter.repeat(10) + too_many_lines, :closed)
    join("di")
  })
}

// The lines that leave a stranger connected.
table Dawdle | line: Str                 | answer: Str {
  blank      | ""                        | ""
  spaces     | " \t"                     | ""
  help       | "help"                    | how_to_enter
  mistyped   | "login ann"               | "Sorry, that goes: login NAME PASSWORD\n\n"
  refused    | "join ann moss-and-stone" | "Sorry, that name is taken.\n\n"
}

test "whatever a stranger's 20 lines say they're answered, and whatever the 21st says it isn't" (
  dawdles: [Dawdle; 20],
) {
  lines = dawdles.map(it => "{it.line}\n").join("")
  answers = dawdles.map(it => it.answer).join("")
  too_long = "x".repeat(401)
  with_server(() => {
    join("ann")
    for i, last in ["", "help", "quit", "EHLO", "login ann moss-and-stone", too_long] {
      connect("stranger-{i}")
      expect exchange("stranger-{i}", "{lines}{last}\nhelp\n")
        == (answers + too_many_lines, :closed)
    }
  })
}

test "one address can sign up 100 gardeners in an hour, and no more" {
  with_server(() => {
    for i in 0..100 { join("gardener-{i}") }
    wait(55m)
    connect("early")
    expect send("early", "join late moss-and-stone").starts_with("Sorry, that's too many")
    wait(5m)
    join("late")
  })
}

// ## Refusals for pace

test "a gardener who floods the garden is refused for a while, and the others aren't" {
  with_server(() => {
    for name in ["ann", "bo"] { join(name) }
    _ = send("ann", "plant fern j7")
    wait(1s)
    (line, allowed) = each(("say hi", 20), ("allow bo 1", 20), ("plants", 200))
    replies = send("ann", "{line}\n".repeat(allowed + 5).trim_end()).lines()
    expect replies.count(it => it.starts_with("Sorry, that's too many too quickly.")) == 5
    expect send("bo", "say hi") == "You say: hi"
    wait(5s)
    expect not send("ann", line).starts_with("Sorry")
  })
}

test "whatever a gardener's lines say, ten a second are never refused for pace" (mix: [Line; 10]) {
  lines = mix.map(it => "{it.line}\n").join("")
  answers = mix.map(it => it.answer).join("")
  with_server(() => {
    join("ann")
    expect exchange("ann", lines.repeat(20)) == (answers.repeat(20), :open)
    for _ in 0..11 {
      wait(1s)
      expect exchange("ann", lines) == (answers, :open)
    }
  })
}

test "gifts and speech share one pace" {
  with_server(() => {
    for name in ["ann", "bo"] { join(name) }
    for spot in ["j7", "j8"] { _ = send("ann", "plant fern {spot}") }
    expect exchange("ann", "say hi\n".repeat(19) + "give bo 1\ngive bo 2\nsay hi\n")
      == ("You say: hi\n\n".repeat(19) + "You give fern 1 to bo.\n\n" + too_fast.repeat(2), :open)

    wait(3s)
    expect send("ann", "give bo 2") == "You give fern 2 to bo."
  })
}

test "turning gifts off has the ordinary pace, and not that of speech" {
  (before, reply) =
    each(("say hi\n".repeat(20), "You no longer accept gifts.\n\n"), ("\n".repeat(200), too_fast))
  with_server(() => {
    join("ann")
    expect exchange("ann", "{before}gifts off\n").0.ends_with(reply)
  })
}

test "one address can't get past its limit by sending as several gardeners" {
  with_server(() => {
    gardeners = List.filled_by(12, i => "gardener-{i}")
    for name in gardeners { join(name) }
    replies = tasks.map(gardeners, name => send(name, "plants\n".repeat(200).trim_end()))
    expect replies.sum(reply => reply.count("Nothing of")) == 2000
    expect replies.sum(reply => reply.count("Sorry, that's too many")) == 400
  })
}

// ## The goodbye

test "a flood of mistyped or blank lines closes that connection, and not the gardener's other one" {
  (line, answer) = each(("xyzzy\n", no_such_command), ("\n", ""))
  with_server(() => {
    join("ann")
    log_in("other", "ann")
    expect exchange("ann", line.repeat(2000))
      == (answer.repeat(200) + too_fast.repeat(99) + too_many_lines, :closed)

    wait(1s)
    expect send("other", "plants") == "Nothing of ann's is growing here."
    log_in("back", "ann")
  })
}

test "whatever a gardener's lines say, a burst is answered and the 100th after it is the last" (
  mix: [Line; 10],
) {
  lines = mix.map(it => "{it.line}\n").join("")
  answers = mix.map(it => it.answer).join("")
  with_server(() => {
    join("ann")
    expect exchange("ann", lines.repeat(31))
      == (answers.repeat(20) + too_fast.repeat(99) + too_many_lines, :closed)
  })
}

test "any line that's within the pace starts the count of refusals again" {
  between = each(Line.all)
  with_server(() => {
    join("ann")
    expect exchange("ann", "plants\n".repeat(260))
      == (Line.query.answer.repeat(200) + too_fast.repeat(60), :open)

    wait(1s)
    expect exchange("ann", "{between.line}\n".repeat(71))
      == (between.answer.repeat(11) + too_fast.repeat(60), :open)
  })
}

test "speech that's refused for pace counts too, and a gardener who's over the pace can still quit" {
  (last, goodbye) = each(("say hi", too_many_lines), ("quit", "Goodbye.\n\n"))

  // With 82 the last line is the first that's ahead of the pace, 100ms after her welcome. With 180,
  // her 20 speeches use up her burst of lines as well.
  blanks = each(82, 180)
  with_server(() => {
    join("ann")
    expect exchange("ann", "\n".repeat(blanks) + "say hi\n".repeat(119) + "{last}\n")
      == ("You say: hi\n\n".repeat(20) + too_fast.repeat(99) + goodbye, :closed)
  })
}

test "a connection's first 200 lines never get the goodbye, however many are refused" {
  with_server(() => {
    join("ann")
    expect exchange("ann", "say hi\n".repeat(200))
      == ("You say: hi\n\n".repeat(20) + too_fast.repeat(180), :open)
  })
}

test "a gardener's connections share one pace, but each has its own count of refusals" {
  with_server(() => {
    join("ann")
    for i in 0..3 { log_in("client-{i}", "ann") }
    replies = tasks.map_index(3, i => exchange("client-{i}", "plants\n".repeat(300)))
    expect replies.sum(reply => reply.0.count("Nothing of")) == 200
    for (answers, ending) in replies {
      expect answers.ends_with(too_fast.repeat(99) + too_many_lines) and ending == :closed
    }
  })
}

test "others at a gardener's address can have her lines refused, but can't have her cut off" {
  (size, due) = each(
    (200, (too_fast.repeat(200), Ending.open)),
    (2000, (too_fast.repeat(201) + too_many_lines, Ending.closed)),
  )
  with_server(() => {
    for i in 0..=10 { join("gardener-{i}") }
    replies = tasks.map_index(11, i => {
      if i < 10 { return exchange("gardener-{i}", "\n".repeat(200)) }
      _ = tasks.sleep(5ms)  // The others have used up the address's burst. It gains a line at 10ms.
      exchange("gardener-{i}", "plants\n".repeat(size))
    })

    expect replies[10] == due
  })
}

// Checks that the connection was closed, and counts its lines that were answered and refused.
fn count_until_goodbye(connection: Str, lines: Str) -> (Int, Int) {
  (replies, ending) = exchange(connection, lines)
  expect replies.ends_with(too_fast + too_many_lines) and ending == :closed
  (replies.count("Nothing of"), replies.count(too_fast))
}

test "a gardener who floods and logs straight back in is cut off at her 201st line" {
  lines = "plants\n".repeat(1000)
  with_server(() => {
    expect count_until_goodbye("ann", "join ann moss-and-stone\n{lines}") == (200, 99)
    expect count_until_goodbye("back", "login ann moss-and-stone\n{lines}") == (0, 200)
  })
}

test "a flood's goodbye comes a line later for each tenth of a second since the welcome" {
  (quiet, refused) = each((5s, 99), (10s, 100), (10.55s, 105), (60s, 600))
  with_server(() => {
    connect("bo")
    wait(30s)  // The time and the lines before the welcome don't count.
    _ = send("bo", "help\njoin bo moss-and-stone")
    wait(quiet - 100ms)  // `send` returns that long after the reply.
    expect count_until_goodbye("bo", "plants\n".repeat(1000)) == (200, refused)
  })
}

// ## A slow server

// Sends the lines that many times, evenly spaced, whether or not the replies keep up. Returns what
// has come back so far.
fn send_steadily(connection: Str, lines: Str, times: Size, gap: Duration) -> Text {
  var received = ""
  for _ in 0..times {
    next = Clock.monotonic() + gap
    received += write_bytes(connection, lines, 1ms).bytes().utf8_lossy()
    _ = tasks.sleep(next - Clock.monotonic())
  }

  received
}

test "a gardener who keeps to the pace stays connected through a pause of the server" {
  burst = each(0, 150)
  with_server(() => {
    join("ann")
    answer = Line.query.answer
    expect exchange("ann", "plants\n".repeat(burst)) == (answer.repeat(burst), :open)

    main_host().pause(40s)
    replies = send_steadily("ann", "plants\n", 9 * 45, 1s / 9) + hear("ann")
    expect not replies.contains(too_many_lines)
    expect replies.count(answer) + replies.count(too_fast) == 9 * 45

    wait(1s)
    expect exchange("ann", "plants\n") == (answer, :open)
  })
}

type Seconds = Int where 1 <= it <= 60
type Burst = Int where 0 <= it <= 200

// For that many seconds the server is paused, or takes a fifth of them over each save.
data Lag { is_paused: Bool, seconds: Seconds, line: Line }

test "however the server lags, a gardener who keeps to the pace isn't cut off" (
  burst: Burst,
  lags: [Lag; 2],
) {
  with_server(() => {
    join("ann")
    _ = send("ann", "plant fern j7")
    var replies = ""
    for i, Lag { is_paused, seconds, line } in lags {
      if is_paused {
        main_host().pause(1s * seconds)
      } else {
        set_disk_fault(:slow(200ms * seconds))
      }

      if i == 0 {
        replies += send_steadily("ann", "{line.line}\n".repeat(burst), 1, 1s)
      }

      replies += send_steadily("ann", "unstake 1\n" + "{line.line}\n".repeat(9), seconds, 1s)
      set_disk_fault(:ok)
    }

    wait(1m)
    replies += hear("ann")
    expect not replies.contains(too_many_lines)
    expect send("ann", "uproot 1") == "You pull up fern 1."
  })
}
