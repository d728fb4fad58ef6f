// Scenes of the server as a whole. Those on one subject, such as pace or gifts, are in scenes/.
import server/scenarios { checkpoint, power_loss, send_sigterm, start, wait }
import ./scenes/stage { connect, exchange, hear, join, log_in, send, with_server }

with scenarios

// ## The garden and its clock

test "the map shows the ledges, and a level shows the rock" {
  with_server(() => {
    join("ann")
    expect send("ann", "help").contains("map [LEVEL]")
    expect send("ann", "map").lines()[2] == " 1              6 6 6 6 6 7 7"
    expect send("ann", "map 6").lines()[2] == " 1  ############. . . . . ################"
  })
}

test "the beam moves on each hour, and time stands still while the server is stopped" {
  with_server(() => {
    join("ann")
    wait(4m)
    noon = send("ann", "map")
    expect noon.starts_with("It's 12:00 on spring 1, year 1.")
    expect noon.lines()[8] == " 7  5 5 5 3 3 3 2 .*.*.*.*.*. 2 2 4 8 8 8"

    power_loss()
    wait(5m)
    start([])
    log_in("back", "ann")
    expect send("back", "map") == noon
  })
}

// ## How a connection ends

test "a line that's too long closes the connection" {
  with_server(() => {
    join("ann")
    expect exchange("ann", "say {"a".repeat(400)}\n")
      == ("Sorry, that line is too long. Goodbye.\n\n", :closed)
  })
}

test "a gardener who only listens stays connected for four hours" {
  with_server(() => {
    join("ann")
    for season in ["summer", "autumn", "winter"] {
      wait(65m)
      expect hear("ann") == "* It's {season} now.\n"
    }

    wait(46m)
    expect hear("ann") == "You've been quiet for a long time. Goodbye.\n\n"
  })
}

test "a stranger who says nothing is let go after five minutes" {
  with_server(() => {
    connect("stranger")
    wait(4m + 50s)
    expect hear("stranger") == ""
    wait(20s)
    expect hear("stranger") == "You've been quiet for a long time. Goodbye.\n\n"
  })
}

test "a shutdown doesn't wait for an idle gardener or stranger, and says goodbye to both" {
  with_server(() => {
    join("ann")
    connect("stranger")
    since = checkpoint()
    send_sigterm()
    expect since.exit_codes() == [0]
    expect checkpoint().at - since.at < 1000
    for connection in ["ann", "stranger"] {
      expect exchange(connection, "") == ("The garden is closing. Goodbye.\n\n", :closed)
    }
  })
}
