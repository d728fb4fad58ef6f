// Giving plants, and turning gifts away.
import tasks
import server/scenarios
import ./stage { cut_power_and_restart, grow_fruit, hear, join, log_in, send, with_server }

with scenarios

test "a gift to a gardener who's away, and its notice, are still there after a crash" {
  with_server(() => {
    join("cy")
    _ = send("cy", "quit")
    grow_fruit(189)
    expect send("ann", "give cy 1") == "Sorry, harvest its fruit first."
    expect send("ann", "harvest 1") == "You pick 8 fruit."
    expect send("ann", "give cy 1") == "You give fern 1 to cy."
    kept = send("ann", "plants")

    cut_power_and_restart()
    log_in("back", "cy")
    expect send("back", "news").ends_with("8:00 on winter 1, year 1: ann gave you fern 1.")
    expect send("back", "plants").lines()[1..]
      == ["fern 1  j7:0  12/12   15/36   50            439        0      35"]
    expect send("back", "plants ann") == kept and not kept.contains("fern")
  })
}

test "when two gifts race a sowing for a gardener's sixth plant, just one gets it" {
  with_server(() => {
    for name in ["ann", "bo", "cy"] { join(name) }
    _ = send("ann", "plant fern j7")
    _ = send("bo", "plant fern j8")
    for row in 1..=5 { _ = send("cy", "plant fern g{row}") }
    lines = [("ann", "give cy 1"), ("bo", "give cy 2"), ("cy", "plant fern j9")]
    replies = simulate(only: [], () => tasks.map(lines, ((name, line)) => send(name, line)))

    expect replies.count(reply => reply.starts_with("You ")) == 1
    expect replies.count(reply => reply.starts_with("Sorry") and reply.contains(" 6 plants.")) == 2
    expect send("ann", "plants cy").count("fern") == 6
  })
}

test "a plant that's given to two gardeners at once goes to one, and only that one hears of it" {
  with_server(() => {
    for name in ["ann", "bo", "cy"] { join(name) }
    _ = send("ann", "plant fern j7")
    log_in("other", "ann")
    replies = simulate(only: [], () => {
      tasks.all(() => send("ann", "give bo 1"), () => send("other", "give cy 1"))
    })

    refused = "Sorry, only that plant's owner can do that."
    heard = "* ann gave you fern 1.\n"
    if send("ann", "show 1").starts_with("bo's") {
      expect replies == ("You give fern 1 to bo.", refused)
      expect hear("bo") == heard and hear("cy") == ""
    } else {
      expect replies == (refused, "You give fern 1 to cy.")
      expect hear("bo") == "" and hear("cy") == heard
    }
  })
}

test "a gardener who turns gifts off gets none, even after a crash, until she turns them on" {
  with_server(() => {
    for name in ["ann", "bo"] { join(name) }
    _ = send("ann", "plant fern j7")
    _ = send("bo", "plant fern g1")
    for _ in 0..2 {
      expect send("ann", "gifts off") == "You no longer accept gifts."
    }

    expect hear("bo") == ""
    expect send("bo", "give ann 2") == "Sorry, ann doesn't accept gifts."

    cut_power_and_restart()
    for name in ["ann", "bo"] { log_in("{name} again", name) }
    expect send("bo again", "give ann 2") == "Sorry, ann doesn't accept gifts."
    expect send("ann again", "news") == "There's no news."
    expect send("ann again", "give bo 1") == "You give fern 1 to bo."
    expect send("ann again", "gifts on") == "You accept gifts."
    expect send("bo again", "give ann 2") == "You give fern 2 to ann."
  })
}

test "when a gift races `gifts off`, it has either come by her reply or is refused" {
  with_server(() => {
    for name in ["ann", "bo"] { join(name) }
    _ = send("bo", "plant fern g1")
    (gift, seen) = simulate(only: [], () => {
      tasks.all(() => send("bo", "give ann 1"), () => send("ann", "gifts off\nplants"))
    })

    is_given = seen.contains("fern 1")
    expect gift
      == if is_given { "You give fern 1 to ann." } else { "Sorry, ann doesn't accept gifts." }
    expect send("ann", "plants").contains("fern 1") == is_given
  })
}
