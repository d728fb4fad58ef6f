// These tests run the real main on a simulated network, disk and clock.
import tasks
import server/scenarios { checkpoint, power_loss, send_sigterm, start, wait }
import ./scenes/stage {
  connect, cut_power_and_restart, exchange, grow_fern, grow_fruit, hear, join, log_in, send,
  shoots_of_fern, standings, with_server,
}

with scenarios

test "a shutdown doesn't wait for an idle gardener" {
  with_server(() => {
    join("ann")
    since = checkpoint()
    send_sigterm()
    expect since.exit_codes() == [0]
    expect checkpoint().at - since.at < 1000
  })
}

test "the map shows the ledges, and a level shows the rock" {
  with_server(() => {
    join("ann")
    expect send("ann", "help").contains("map [LEVEL]")
    expect send("ann", "map").lines()[2] == " 1              6 6 6 6 6 7 7"
    expect send("ann", "map 6").lines()[2] == " 1  ############. . . . . ################"
  })
}

test "the beam moves on each hour, and time stands still while the server is stopped" {
  with_server(() => {
    join("ann")
    wait(4m)
    noon = send("ann", "map")
    expect noon.starts_with("It's 12:00 on spring 1, year 1.")
    expect noon.lines()[8] == " 7  5 5 5 3 3 3 2 .*.*.*.*.*. 2 2 4 8 8 8"

    power_loss()
    wait(5m)
    start([])
    log_in("back", "ann")
    expect send("back", "map") == noon
  })
}

test "of two gardeners who plant one spot at once, just one gets it" {
  with_server(() => {
    gardeners = ["ann", "bo"]
    for name in gardeners { join(name) }
    replies = simulate(only: [], () => tasks.map(gardeners, name => send(name, "plant fern j10")))
    expect replies.count(reply => reply == "You plant fern 1 at j10:1.") == 1
    expect replies.count(reply => reply.ends_with("fern 1 is already growing there.")) == 1
  })
}

test "when a pruning races the end of its permission, the reply says which won" {
  with_server(() => {
    grow_fern()
    join("bo")
    _ = send("ann", "allow bo 1")
    (cut, _) = simulate(only: [], () => {
      tasks.all(() => send("bo", "prune 1 2"), () => send("ann", "revoke bo 1"))
    })

    refused = "Sorry, you need ann's permission to prune that plant."
    expect (cut, shoots_of_fern("bo")) == ("You cut 5 shoots from ann's fern 1.", some(2))
      or (cut, shoots_of_fern("bo")) == (refused, some(7))
    expect send("bo", "prune 1 7") == refused
  })
}

test "a gardener on several connections at once can't get past six plants" {
  with_server(() => {
    join("ann")
    for row in 1..=5 { _ = send("ann", "plant fern j{row}") }
    for i in 0..3 { log_in("client-{i}", "ann") }
    replies = simulate(only: [], () => {
      tasks.map_index(3, i => send("client-{i}", "plant fern k{7 + i}"))
    })

    expect replies.count(reply => reply.starts_with("You plant fern 6")) == 1
    expect replies.count(reply => reply.starts_with("Sorry, you can tend only 6")) == 2
  })
}

test "a line that's too long closes the connection" {
  with_server(() => {
    join("ann")
    expect exchange("ann", "say {"a".repeat(400)}\n")
      == ("Sorry, that line is too long. Goodbye.\n\n", :closed)
  })
}

test "a gardener who only listens stays connected for four hours" {
  with_server(() => {
    join("ann")
    for season in ["summer", "autumn", "winter"] {
      wait(65m)
      expect hear("ann") == "* It's {season} now.\n"
    }

    wait(46m)
    expect hear("ann") == "You've been quiet for a long time. Goodbye.\n\n"
  })
}

test "a stranger who says nothing is let go after five minutes" {
  with_server(() => {
    connect("stranger")
    wait(4m + 50s)
    expect hear("stranger") == ""
    wait(20s)
    expect hear("stranger") == "You've been quiet for a long time. Goodbye.\n\n"
  })
}

// ## Fruit

test "a harvest is still counted after a crash, and everyone hears of the year's best" {
  with_server(() => {
    grow_fruit(189)
    expect send("bo", "harvest 1") == "Sorry, only that plant's owner can do that."
    expect send("ann", "harvest 1") == "You pick 8 fruit."
    expect send("ann", "harvest 1") == "Sorry, there's no fruit to pick."
    expect send("ann", "harvest") == "You pick 11 fruit."
    expect send("bo", "harvest") == "You pick 25 fruit."
    expect standings("ann") == ["bo 25 25", "ann 19 19"]

    cut_power_and_restart()
    log_in("back", "ann")
    expect standings("back") == ["bo 25 25", "ann 19 19"]
    wait(63m + 30s)
    expect hear("back") == "* The best harvest of year 1 was 25 fruit, by bo.\n* It's spring now.\n"
    expect standings("back") == ["ann 0 19", "bo 0 25"]
  })
}

test "when two harvests race a pruning, each fruit is picked once or falls" {
  set_time_limit(120s)
  with_server(() => {
    grow_fruit(189)
    log_in("other", "ann")
    (first, second, cut) = simulate(only: [], () => {
      tasks.all(
        () => send("ann", "harvest 1"),
        () => send("other", "harvest 1"),
        () => send("bo", "prune 1 4"),
      )
    })

    picked = if cut == "You cut 2 shoots from ann's fern 1, and 2 fruit fell." { 6 } else { 8 }
    if picked == 8 { expect cut == "You cut 2 shoots from ann's fern 1." }
    expect [first, second].sorted()
      == ["Sorry, there's no fruit to pick.", "You pick {picked} fruit."]
    expect standings("bo") == ["ann {picked} {picked}", "bo 0 0"]
  })
}

// This scene is short, so that its race is run in many more orders.
test "a first fruit that's harvested twice and pruned at once is picked or falls, and not both" {
  with_server(() => {
    for name in ["ann", "bo"] { join(name) }
    for line in ["plant fern j10", "allow bo 1"] { _ = send("ann", line) }
    wait(30m)
    log_in("other", "ann")
    lines = [("ann", "harvest"), ("other", "harvest 1"), ("bo", "prune 1 5")]
    replies =
      simulate(only: [], () => tasks.map(lines, ((connection, line)) => send(connection, line)))

    picked = replies.count(reply => reply == "You pick 1 fruit.")
    expect picked + replies.count(reply => reply.ends_with(", and 1 fruit fell.")) == 1
    expect standings("bo") == ["ann {picked} {picked}"]
  })
}

// ## Gifts

test "a gift to a gardener who's away, and its notice, are still there after a crash" {
  with_server(() => {
    join("cy")
    _ = send("cy", "quit")
    grow_fruit(189)
    expect send("ann", "give cy 1") == "Sorry, harvest its fruit first."
    expect send("ann", "harvest 1") == "You pick 8 fruit."
    expect send("ann", "give cy 1") == "You give fern 1 to cy."
    kept = send("ann", "plants")

    cut_power_and_restart()
    log_in("back", "cy")
    expect send("back", "news").ends_with("8:00 on winter 1, year 1: ann gave you fern 1.")
    expect send("back", "plants").lines()[1..]
      == ["fern 1  j7:0  12/12   15/36   50            439        0      35"]
    expect send("back", "plants ann") == kept and not kept.contains("fern")
  })
}

test "when two gifts race a sowing for a gardener's sixth plant, just one gets it" {
  with_server(() => {
    for name in ["ann", "bo", "cy"] { join(name) }
    _ = send("ann", "plant fern j7")
    _ = send("bo", "plant fern j8")
    for row in 1..=5 { _ = send("cy", "plant fern g{row}") }
    lines = [("ann", "give cy 1"), ("bo", "give cy 2"), ("cy", "plant fern j9")]
    replies = simulate(only: [], () => tasks.map(lines, ((name, line)) => send(name, line)))

    expect replies.count(reply => reply.starts_with("You ")) == 1
    expect replies.count(reply => reply.starts_with("Sorry") and reply.contains(" 6 plants.")) == 2
    expect send("ann", "plants cy").count("fern") == 6
  })
}

test "a plant that's given to two gardeners at once goes to one, and only that one hears of it" {
  with_server(() => {
    for name in ["ann", "bo", "cy"] { join(name) }
    _ = send("ann", "plant fern j7")
    log_in("other", "ann")
    replies = simulate(only: [], () => {
      tasks.all(() => send("ann", "give bo 1"), () => send("other", "give cy 1"))
    })

    refused = "Sorry, only that plant's owner can do that."
    heard = "* ann gave you fern 1.\n"
    if send("ann", "show 1").starts_with("bo's") {
      expect replies == ("You give fern 1 to bo.", refused)
      expect hear("bo") == heard and hear("cy") == ""
    } else {
      expect replies == (refused, "You give fern 1 to cy.")
      expect hear("bo") == "" and hear("cy") == heard
    }
  })
}

test "a gardener who turns gifts off gets none, even after a crash, until she turns them on" {
  with_server(() => {
    for name in ["ann", "bo"] { join(name) }
    _ = send("ann", "plant fern j7")
    _ = send("bo", "plant fern g1")
    for _ in 0..2 {
      expect send("ann", "gifts off") == "You no longer accept gifts."
    }

    expect hear("bo") == ""
    expect send("bo", "give ann 2") == "Sorry, ann doesn't accept gifts."

    cut_power_and_restart()
    for name in ["ann", "bo"] { log_in("{name} again", name) }
    expect send("bo again", "give ann 2") == "Sorry, ann doesn't accept gifts."
    expect send("ann again", "news") == "There's no news."
    expect send("ann again", "give bo 1") == "You give fern 1 to bo."
    expect send("ann again", "gifts on") == "You accept gifts."
    expect send("bo again", "give ann 2") == "You give fern 2 to ann."
  })
}

test "when a gift races `gifts off`, it has either come by her reply or is refused" {
  with_server(() => {
    for name in ["ann", "bo"] { join(name) }
    _ = send("bo", "plant fern g1")
    (gift, seen) = simulate(only: [], () => {
      tasks.all(() => send("bo", "give ann 1"), () => send("ann", "gifts off\nplants"))
    })

    is_given = seen.contains("fern 1")
    expect gift
      == if is_given { "You give fern 1 to ann." } else { "Sorry, ann doesn't accept gifts." }
    expect send("ann", "plants").contains("fern 1") == is_given
  })
}
