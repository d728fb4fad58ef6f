// Sowing, pruning and picking, mostly on several connections at once.
import tasks
import server/scenarios { wait }
import ./stage {
  cut_power_and_restart, grow_fern, grow_fruit, hear, join, log_in, send, shoots_of_fern, standings,
  with_server,
}

with scenarios

// ## Sowing and pruning

test "of two gardeners who plant one spot at once, just one gets it" {
  with_server(() => {
    gardeners = ["ann", "bo"]
    for name in gardeners { join(name) }
    replies = simulate(only: [], () => tasks.map(gardeners, name => send(name, "plant fern j10")))
    expect replies.count(reply => reply == "You plant fern 1 at j10:1.") == 1
    expect replies.count(reply => reply.ends_with("fern 1 is already growing there.")) == 1
  })
}

test "a gardener on several connections at once can't get past six plants" {
  with_server(() => {
    join("ann")
    for row in 1..=5 { _ = send("ann", "plant fern j{row}") }
    for i in 0..3 { log_in("client-{i}", "ann") }
    replies = simulate(only: [], () => {
      tasks.map_index(3, i => send("client-{i}", "plant fern k{7 + i}"))
    })

    expect replies.count(reply => reply.starts_with("You plant fern 6")) == 1
    expect replies.count(reply => reply.starts_with("Sorry, you can tend only 6")) == 2
  })
}

test "when a pruning races the end of its permission, the reply says which won" {
  with_server(() => {
    grow_fern()
    join("bo")
    _ = send("ann", "allow bo 1")
    (cut, _) = simulate(only: [], () => {
      tasks.all(() => send("bo", "prune 1 2"), () => send("ann", "revoke bo 1"))
    })

    refused = "Sorry, you need ann's permission to prune that plant."
    expect (cut, shoots_of_fern("bo")) == ("You cut 5 shoots from ann's fern 1.", some(2))
      or (cut, shoots_of_fern("bo")) == (refused, some(7))
    expect send("bo", "prune 1 7") == refused
  })
}

// ## Fruit

test "a harvest is still counted after a crash, and everyone hears of the year's best" {
  with_server(() => {
    grow_fruit(189)
    expect send("bo", "harvest 1") == "Sorry, only that plant's owner can do that."
    expect send("ann", "harvest 1") == "You pick 8 fruit."
    expect send("ann", "harvest 1") == "Sorry, there's no fruit to pick."
    expect send("ann", "harvest") == "You pick 11 fruit."
    expect send("bo", "harvest") == "You pick 25 fruit."
    expect standings("ann") == ["bo 25 25", "ann 19 19"]

    cut_power_and_restart()
    log_in("back", "ann")
    expect standings("back") == ["bo 25 25", "ann 19 19"]
    wait(63m + 30s)
    expect hear("back") == "* The best harvest of year 1 was 25 fruit, by bo.\n* It's spring now.\n"
    expect standings("back") == ["ann 0 19", "bo 0 25"]
  })
}

test "when two harvests race a pruning, each fruit is picked once or falls" {
  set_time_limit(120s)
  with_server(() => {
    grow_fruit(189)
    log_in("other", "ann")
    (first, second, cut) = simulate(only: [], () => {
      tasks.all(
        () => send("ann", "harvest 1"),
        () => send("other", "harvest 1"),
        () => send("bo", "prune 1 4"),
      )
    })

    picked = if cut == "You cut 2 shoots from ann's fern 1, and 2 fruit fell." { 6 } else { 8 }
    if picked == 8 { expect cut == "You cut 2 shoots from ann's fern 1." }
    expect [first, second].sorted()
      == ["Sorry, there's no fruit to pick.", "You pick {picked} fruit."]
    expect standings("bo") == ["ann {picked} {picked}", "bo 0 0"]
  })
}

// This scene is short, so that its race is run in many more orders.
test "a first fruit that's harvested twice and pruned at once is picked or falls, and not both" {
  with_server(() => {
    for name in ["ann", "bo"] { join(name) }
    for line in ["plant fern j10", "allow bo 1"] { _ = send("ann", line) }
    wait(30m)
    log_in("other", "ann")
    lines = [("ann", "harvest"), ("other", "harvest 1"), ("bo", "prune 1 5")]
    replies =
      simulate(only: [], () => tasks.map(lines, ((connection, line)) => send(connection, line)))

    picked = replies.count(reply => reply == "You pick 1 fruit.")
    expect picked + replies.count(reply => reply.ends_with(", and 1 fruit fell.")) == 1
    expect standings("bo") == ["ann {picked} {picked}"]
  })
}
