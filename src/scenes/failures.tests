// What the garden has confirmed stays done. A scene that calls `simulate` runs many times, with a
// crash, a power loss, a full disk or a failed sync at each step.
import server/scenarios { set_disk_fault, wait }
import ../helpers
import ./stage {
  connect, cut_power_and_restart, grow_fern, grow_fruit, join, log_in, notices, send, standings,
  with_server,
}

with scenarios

// Returns the reply, if one came. Only what was safely on disk is left afterward.
fn send_amid_faults(connection: Str, line: Str) -> Text {
  reply = simulate(() => send(connection, line))
  cut_power_and_restart()
  reply
}

// With any other reply, or none, the line may have been carried out or not.
fn expect_true_reply(reply: Str, is_done: Bool) {
  if ["You ", "Now ", "Welcome"].any(word => reply.starts_with(word)) { expect is_done }
  if reply.ends_with("Nothing has changed.") { expect not is_done }
}

// ## Sign-ups and commands

test "whatever fails, a gardener who was welcomed can come back" {
  with_server(() => {
    connect("ann")
    reply = send_amid_faults("ann", "join ann moss-and-stone")

    connect("back")
    is_done = send("back", "login ann moss-and-stone").starts_with("Welcome, ann.")
    expect_true_reply(reply, is_done)
    if not is_done {
      connect("again")
      expect send("again", "join ann moss-and-stone").starts_with("Welcome, ann.")
    }
  })
}

// This one leaves the power on afterward, to see what a server that lived through the fault shows.
test "whatever fails, a pruning happens whole or not at all, and the reply is true" {
  with_server(() => {
    grow_fern()
    reply = simulate(() => send("ann", "prune 1 2"))

    log_in("back", "ann")
    shown = send("back", "show 1")
    left = [2, 3, 4, 5, 6].count(shoot => shown.contains("+-{shoot} "))
    expect left == 0 or left == 5
    expect_true_reply(reply, is_done: left == 0)
  })
}

test "whatever fails, a harvest is counted once or its fruit is still there, and the reply is true" {
  set_time_limit(120s)
  with_server(() => {
    grow_fruit(189)
    reply = send_amid_faults("ann", "harvest")

    log_in("back", "ann")
    again = send("back", "harvest")
    expect again == "You pick 19 fruit." or again == "Sorry, there's no fruit to pick."
    expect standings("back") == ["ann 19 19", "bo 0 0"]
    expect_true_reply(reply, is_done: again.starts_with("Sorry"))
  })
}

test "whatever fails, a gift and its notice are saved together or not at all, and the reply is true" {
  with_server(() => {
    for name in ["ann", "bo"] { join(name) }
    _ = send("ann", "plant fern j7")
    reply = send_amid_faults("ann", "give bo 1")

    log_in("back", "bo")
    is_done = send("back", "plants").contains("fern 1")
    expect send("back", "plants ann").contains("fern 1") != is_done
    expect notices("back").has("ann gave you fern 1.") == is_done
    expect_true_reply(reply, is_done)
  })
}

test "whatever fails, a gardener who was told that gifts are off gets none" {
  with_server(() => {
    for name in ["ann", "bo"] { join(name) }
    _ = send("bo", "plant fern g1")
    reply = send_amid_faults("ann", "gifts off")

    log_in("back", "bo")
    gift = send("back", "give ann 1")
    expect gift == "You give fern 1 to ann." or gift == "Sorry, ann doesn't accept gifts."
    expect_true_reply(reply, is_done: gift.starts_with("Sorry"))
  })
}

test "whatever fails, each other command's reply is still true after a power failure" {
  set_time_limit(120s)

  // Once the command is done, the question's answer has those words.
  (command, question, words) = each(
    ("plant vine k7", "plants", "vine 2"),
    ("stake 1 j9:2", "show 1", "staked to j9:2"),
    ("allow cy 1", "show 1", "bo, cy"),
    ("revoke bo 1", "show 1", "costs 3.\nIt has 0 fruit"),
    ("uproot 1", "plants", "Nothing of ann's"),
    ("say hello", "news", "ann says: hello"),
  )
  with_server(() => {
    for name in ["ann", "bo", "cy"] { join(name) }
    for line in ["plant fern j7", "allow bo 1"] { _ = send("ann", line) }
    expect not send("ann", question).contains(words)
    reply = send_amid_faults("ann", command)

    log_in("back", "ann")
    expect_true_reply(reply, is_done: send("back", question).contains(words))
  })
}

// ## Time

// The hours of the first day that have passed, by the map's clock.
fn hours_passed(connection: Str) -> Int? {
  (try (try send(connection, "map").words().get(1)).cut(':').0.to_int()) - 8
}

test "whatever fails, an hour passes whole or not at all" {
  with_server(() => {
    join("ann")
    _ = send("ann", "plant fern j7")
    wait(4m + 55s)
    expect hours_passed("ann") == 4
    simulate(() => wait(10s))

    // The fern is as it would be at this hour in a garden where nothing had failed.
    cut_power_and_restart()
    log_in("back", "ann")
    hours = hours_passed("back") else panic("the map has a clock")
    var plain = helpers.new_garden()
    _ = helpers.play(edit plain, "ann", "plant fern j7")
    helpers.pass_hours(edit plain, hours)
    expect hours >= 4
    expect send("back", "show 1") == helpers.play(edit plain, "ann", "show 1").trim_end()
  })
}

test "while the disk is full, time stands still and a command is refused" {
  with_server(() => {
    join("ann")
    set_disk_fault(:full)
    wait(3m)
    expect hours_passed("ann") == 0
    expect send("ann", "plant fern j7")
      == "Sorry, the garden can't do that just now. Nothing has changed."

    set_disk_fault(:ok)
    wait(1m)
    expect hours_passed("ann") == 1
    expect send("ann", "plant fern j7") == "You plant fern 1 at j7:0."
  })
}
