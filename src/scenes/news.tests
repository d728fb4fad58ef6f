// What a connection hears without asking, and what `news` keeps.
import tasks
import server/scenarios { wait, write_bytes }
import ../shaft
import ./stage {
  connect, cut_power_and_restart, exchange, grow_fern, hear, join, log_in, notices, send,
  with_server,
}

with scenarios

test "gardeners hear each other, and those concerned hear of a permission and a pruning" {
  with_server(() => {
    grow_fern()
    for name in ["bo", "cy"] { join(name) }
    expect send("bo", "say May I, Ann?") == "You say: May I, Ann?"
    expect hear("ann") == "* bo says: May I, Ann?\n" and hear("bo") == ""

    _ = send("ann", "allow bo 1")
    expect hear("bo") == "* Now you may prune ann's fern 1.\n"
    _ = send("ann", "quit")
    _ = send("bo", "prune 1 4")
    expect hear("cy") == "* bo says: May I, Ann?\n"

    log_in("back", "ann")
    expect send("back", "news") == """
      8:00 on spring 2, year 1: bo says: May I, Ann?
      8:00 on spring 2, year 1: bo cut 1 shoot from ann's fern 1.
      """
  })
}

test "each of a gardener's connections hears of a gift once, and none hears her own speech" {
  with_server(() => {
    for name in ["ann", "bo"] { join(name) }
    log_in("other", "ann")
    expect exchange("ann", "say hi\n") == ("You say: hi\n\n", :open)
    expect hear("bo") == "* ann says: hi\n" and hear("ann") == "" and hear("other") == ""
    expect notices("ann") == ["ann says: hi"]

    for line in ["plant fern j7", "give ann 1"] { _ = send("bo", line) }
    for connection in ["ann", "other"] { expect hear(connection) == "* bo gave you fern 1.\n" }
  })
}

test "a neighbor can't bury the news of his pruning under notices of permission" {
  with_server(() => {
    grow_fern()
    join("bo")
    _ = send("bo", "plant tree h9")
    _ = send("ann", "allow bo 1")
    _ = send("bo", "prune 1 2")
    for _ in 0..20 {
      expect send("bo", "allow ann 2") == "Now ann may prune bo's tree 2."
      expect send("bo", "revoke ann 2") == "Now ann may not prune bo's tree 2."
      wait(6s)
    }

    var due: List<Text> = ["bo cut 5 shoots from ann's fern 1."]
    for _ in 0..15 {
      due.append(["Now you may prune bo's tree 2.", "Now you may not prune bo's tree 2."])
    }

    expect notices("ann") == due
    cut_power_and_restart()
    log_in("back", "ann")
    expect notices("back") == due
  })
}

test "a gardener isn't told of a permission that they already have" {
  with_server(() => {
    for name in ["ann", "bo"] { join(name) }
    for line in ["plant fern j7", "allow bo 1"] { _ = send("ann", line) }
    _ = send("bo", "plant tree h9")
    for _ in 0..3 {
      expect send("bo", "allow ann 2") == "Now ann may prune bo's tree 2."
    }

    given = "Now you may prune bo's tree 2."
    expect hear("ann") == "* {given}\n" and notices("ann") == [given]

    for line in ["revoke ann 2", "allow ann 2"] { _ = send("bo", line) }
    expect notices("ann") == [given, "Now you may not prune bo's tree 2.", given]
  })
}

test "news doesn't lose a line that's half typed" {
  with_server(() => {
    for name in ["ann", "bo"] { join(name) }
    _ = write_bytes("ann", "plant fe", 1s)
    _ = send("bo", "say hello")
    expect hear("ann") == "* bo says: hello\n"
    expect send("ann", "rn j7") == "You plant fern 1 at j7:0."
  })
}

test "chat can't push the year's best harvest out of the news, and nor can a crash" {
  with_server(() => {
    join("bo")
    _ = send("bo", "plant tree j12")
    _ = send("bo", "quit")
    wait(251m, jumps: 502)
    log_in("picker", "bo")
    expect send("picker", "harvest") == "You pick 28 fruit."
    wait(1m)

    for name in ["ann", "cy"] { join(name) }
    for _ in 0..16 {
      for speaker in ["ann", "picker"] { _ = send(speaker, "say hi") }
    }

    date = "8:00 on spring 1, year 2"
    due = "{date}: The best harvest of year 1 was 28 fruit, by bo."
      + "\n{date}: ann says: hi\n{date}: bo says: hi".repeat(15)
    expect send("cy", "news") == due

    cut_power_and_restart()
    log_in("back", "cy")
    expect send("back", "news") == due
  })
}

// ## Falling behind the news

const missed_news = "* You missed some news."

test "when a crowd speaks at once, a listener hears it all or is told that she missed some" {
  crowd = List.filled_by(each(30, 60), i => "gardener-{i}")
  with_server(() => {
    for name in crowd + ["ann"] { join(name) }
    expect tasks.map(crowd, name => send(name, "say hi")).all(reply => reply == "You say: hi")

    heard = hear("ann").lines()
    greetings = heard.count(line => line.ends_with(" says: hi"))
    expect greetings >= 30 and heard.has(missed_news) == (greetings < crowd.size)
    expect not send("ann", "news").contains("missed")

    connect("late")
    expect exchange("late", "login ann moss-and-stone\n").0
      == "Welcome, ann. Type help for the commands, or news for what you missed.\n\n"
  })
}

type Stir = speech | permission_for_ann | permission_for_bo
type Split = Int where 0 <= it <= 60

// 60 connections each send a line at once. Those before the split send the first kind.
test "in any rush of news, a listener is warned just when a line for them was skipped" (
  first: Stir,
  second: Stir,
  split: Split,
) {
  stirs = List.filled_by(60, i => if i < split { first } else { second })
  with_server(() => {
    for name in ["ann", "bo"] { join(name) }
    for i in 0..60 {
      verb = if i % 6 == 0 { "join" } else { "login" }
      spot = "{shaft.column_letter(4 + i / 6)}{7 + i % 6}"
      _ = exchange("{i}", "{verb} gardener-{i / 6} moss-and-stone\nplant fern {spot}\n")
    }

    replies = tasks.map_index(60, i => send("{i}", match stirs[i] {
      :speech => "say {i}"
      :permission_for_ann => "allow ann {i + 1}"
      :permission_for_bo => "allow bo {i + 1}"
    }))

    expect replies.all(reply => reply.starts_with("You say") or reply.starts_with("Now "))

    for (listener, own) in [("ann", Stir.permission_for_ann), ("bo", Stir.permission_for_bo)] {
      due = stirs.count(stir => stir == :speech or stir == own)
      match hear(listener).cut_text("{missed_news}\n") {
        (all, none) => { expect all.lines().size == due }
        (before, some(after)) => {
          expect after.lines().size >= 30 and (before + after).lines().size < due
          expect not after.contains(missed_news)
        }
      }
    }
  })
}

test "a gardener who stops reading is warned once, just where the gap is" {
  with_server(() => {
    join("ann")

    // One speaker would take so long that she'd be dropped for not reading.
    speeches = List.filled_by(250, i => "{i}".pad_end(390, '.'))
    for i, speech in speeches {
      if i % 20 == 0 { join("bo-{i / 20}") }
      _ = send("bo-{i / 20}", "say {speech}")
    }

    heard = hear("ann")
    lines = List.filled_by(250, i => "* bo-{i / 20} says: {speeches[i]}\n")
    sent_first = heard.lines().size - 31
    expect sent_first < 220
    expect heard == "{lines[..sent_first].join("")}{missed_news}\n{lines[220..].join("")}"
    _ = send("bo-12", "say hi")
    expect hear("ann") == "* bo-12 says: hi\n"
  })
}
